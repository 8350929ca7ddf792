// Keeps the moves at each step.

import ./listing { moves_at }
import ./moves { Move, exact, listed }
import ./rules { Rules }

// The moves at the first few steps. It grows only as walks get further, since they may die out long
// before their length.
pub type Schedule { steps: List<Frozen<List<Move>>> }

// Whether it has the right moves for this many steps.
pub spec fn Schedule.follows(self, rules: Rules, count: Int) -> Bool {
  @steps.size == count and every time, moves in @steps { exact(moves) == moves_at(rules, time + 1) }
}

pub fn Schedule.new() -> Schedule { Schedule { steps: [] } }

// Works out the moves at the next step.
pub fn Schedule.add_step(edit self, rules: Rules) {
  proved require @follows(rules, @steps.size)
  claim @follows(rules, old @steps.size + 1)

  @steps.push(if @steps.last() is some(same) { same } else { Frozen.of(listed(rules.steps)) })
}

// Returns the moves at a step. The first is step 1.
pub fn Schedule.at(self, step: Int) -> [Move] {
  proved require 1 <= step <= @steps.size

  @steps[step - 1]
}
