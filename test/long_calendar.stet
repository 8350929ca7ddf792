// Counts and draws 20,000 steps of a calendar that has 40 periods on top at every odd step, and
// takes them back at every even one. Working out each step's moves afresh would take many times as
// long as counting them.

import big { Nat }
import random
import walks { Period, Rules, Sampler, Step }

const pairs = 10_000

fn main() {
  steps: List<Step> = [Step { size: 0 }, Step { size: 1 }]
  suppliers = List.filled(40, Period { kind: :on_top, steps, first: 1 })
  sale = Period { kind: :instead, steps: [Step { size: -39 }], first: 2, stride: 2 }
  sampler = Sampler(Rules {
    steps: [Step { size: 0 }],
    periods: suppliers + [sale],
    length: 2 * pairs,
    lower: :fixed(0),
    upper: :fixed(39),
  })

  // Each delivery has to be 39, which 40 of the 2^40 combinations make.
  if sampler.total_weight() != Nat.from_u64(40).pow(pairs) { panic("the total is wrong") }

  chance = sampler.chance()
  if chance.numerator != Nat.from_u64(5).pow(pairs) { panic("the numerator is wrong") }
  if chance.denominator != Nat.from_u64(1).shl(37 * pairs) { panic("the denominator is wrong") }

  var rng = random.new(1)
  sawtooth = List.filled_by(2 * pairs + 1, time => 39 * (time % 2))
  if sampler.draw(edit rng) != sawtooth { panic("the path is wrong") }
}
