// Counts long walks in which nearly every reachable position is too high for the end, or too low
// for a checkpoint. Counting those positions too would take gigabytes. If every position is too
// high, the walks still have to die out at the right step.

import walks { Checkpoint, DiedOut, Period, Rules, Sampler, Step }

import ../tests/memory { count_within }

fn is_about(chance: F64, expected: F64) -> Bool { (chance / expected - 1.0).abs() < 1e-5 }

fn rare_moves(direction: Int) -> List<Step> {
  [Step { size: 0, weight: 98 }, Step { size: direction }, Step { size: 5 * direction }]
}

fn check_strict_end(length: Int, megabytes: Int, chance: F64) {
  rules = Rules { steps: rare_moves(1), length, end: :exactly(10) }
  limited = count_within(megabytes, Rules { ..rules, upper: :fixed(10) })
  if not is_about(limited.chance, chance) { panic("the end's chance is wrong") }
  if count_within(megabytes, rules) != limited { panic("a limit that rules out no path matters") }
}

fn check_falling_checkpoint() {
  rules = Rules {
    steps: rare_moves(-1),
    periods: [Period { kind: :instead, steps: [Step { size: 0 }], first: 7, stride: 7 }],
    start: 20,
    length: 3650,
    checkpoints: [Checkpoint { step: 3600, target: :at_least(10) }],
  }

  if not is_about(count_within(300, rules).chance, 3.22373e-19) {
    panic("the checkpoint's chance is wrong")
  }
}

fn check_impossible_end() {
  _ = Sampler(Rules { steps: rare_moves(1), length: 3650, end: :exactly(-1) }) catch DiedOut(died) {
    if died.step != 3650 { panic("the walks die out at the wrong step") }
    return
  }

  panic("an impossible end is met")
}

fn main() {
  check_strict_end(3650, 100, 1.34137e-23)
  check_strict_end(7300, 350, 1.28620e-52)
  check_falling_checkpoint()
  check_impossible_end()
}
