// Short ways to write numbers and sizes, and rules that several tests use. The scripts in test/ use
// these too, so this can't be a .tests file.

import big { Nat }
import walks { Period, Rules, Step }

pub fn nat(number: Int) -> Nat { Nat.from_u64(u64(number)) }

// Sizes that each have a weight of 1.
pub fn plain(sizes: [Int]) -> List<Step> { sizes.map(size => Step { size }) }

// Sizes, each with its weight.
pub fn weighted(pairs: [(Int, Int)]) -> List<Step> {
  pairs.map(((size, weight)) => Step { size, weight })
}

// A period that adds these sizes at every step.
pub fn on_top(steps: [Step]) -> Period { Period { kind: :on_top, steps, first: 1 } }

pub fn coin(length: Int) -> Rules { Rules { steps: plain([-1, 1]), length } }

pub fn returning_coin(length: Int) -> Rules { Rules { ..coin(length), end: :exactly(0) } }

// A short game in which two sides take turns, and the first wins after two lead changes.
pub fn turns() -> Rules {
  Rules {
    steps: plain([0, 2]),
    periods: [Period { kind: :instead, steps: weighted([(0, 2), (-3, 1)]), first: 2, stride: 2 }],
    length: 5,
    lead_changes: 2,
    end: :at_least(1),
  }
}

// The README's shop, which gets a delivery on Mondays and is shut on Sundays.
pub fn shop() -> Rules {
  Rules {
    steps: weighted([(-2, 1), (-1, 3)]),
    periods: [
      Period { kind: :on_top, steps: plain([6, 8]), first: 1, stride: 7 },
      Period { kind: :instead, steps: plain([0]), first: 7, stride: 7 },
    ],
    length: 14,
    start: 2,
    lower: :fixed(0),
  }
}
