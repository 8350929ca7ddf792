// Counts long walks in which nearly every reachable position is too high for the end, or too low
// for a checkpoint. Counting those positions too would take gigabytes.

import random
import tasks
import walks { Checkpoint, DiedOut, Period, Rules, Sampler, Step }

data Outcome { chance: F64, path: List<Int> }

fn count_within(megabytes: Int, rules: Rules) -> Outcome {
  tasks.isolated(limits: tasks.Limits { memory: megabytes << 20 }, () => {
    sampler = Sampler(rules)
    var rng = random.new(1)
    Outcome { chance: sampler.chance().to_float(), path: sampler.draw(edit rng) }
  })
}

fn is_about(chance: F64, expected: F64) -> Bool { (chance / expected - 1.0).abs() < 1e-5 }

fn rare_moves(direction: Int) -> List<Step> {
  [Step { size: 0, weight: 98 }, Step { size: direction }, Step { size: 5 * direction }]
}

fn check_strict_end(length: Int, megabytes: Int, chance: F64) {
  rules = Rules { steps: rare_moves(1), length, end: :exactly(10) }
  limited = count_within(megabytes, Rules { ..rules, upper: :fixed(10) })
  if not is_about(limited.chance, chance) { panic("the end's chance is wrong") }
  if count_within(megabytes, rules) != limited { panic("a limit that rules out no path matters") }
}

fn check_falling_checkpoint() {
  rules = Rules {
    steps: rare_moves(-1),
    periods: [Period { kind: :instead, steps: [Step { size: 0 }], first: 7, stride: 7 }],
    start: 20,
    length: 3650,
    checkpoints: [Checkpoint { step: 3600, target: :at_least(10) }],
  }

  if not is_about(count_within(300, rules).chance, 3.22373e-19) {
    panic("the checkpoint's chance is wrong")
  }
}

fn check_impossible_end() {
  _ = Sampler(Rules { steps: rare_moves(1), length: 3650, end: :exactly(-1) }) catch DiedOut(died) {
    if died.step != 3650 { panic("the walks die out at the wrong step") }
    return
  }

  panic("an impossible end is met")
}

// Its few steps each try millions of moves, but lead to only thousands of positions. So nothing
// should be spent on the steps that it never takes.
fn check_early_death() {
  steps = List.filled_by(5000, at => Step { size: -5000 - at })
  rules = Rules { steps, length: 20_000_000, start: 16_000, lower: :fixed(0), end: :exactly(0) }
  _ = count_within(50, rules) catch DiedOut(died) {
    if died.step != 4 { panic("the stock runs out at the wrong step") }
    return
  }

  panic("a stock that runs out has a path")
}

fn main() {
  check_strict_end(3650, 100, 1.34137e-23)
  check_strict_end(7300, 350, 1.28620e-52)
  check_falling_checkpoint()
  check_impossible_end()
  check_early_death()
}
