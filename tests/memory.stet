// Counts and draws under a limit on memory, for the scripts in test/.

import random
import tasks
import walks { Rules, Sampler }

pub data Outcome { chance: F64, path: List<Int> }

pub fn count_within(megabytes: Int, rules: Rules) -> Outcome {
  tasks.isolated(limits: tasks.Limits { memory: megabytes << 20 }, () => {
    sampler = Sampler(rules)
    var rng = random.new(1)
    Outcome { chance: sampler.chance().to_float(), path: sampler.draw(edit rng) }
  })
}
