// Counts and draws a walk of 200,000 steps that has just one path. The proofs allow for running out
// of stack, so this shows that nothing recurses once for each step.

import big { Nat }
import random
import walks { Rules, Sampler, Step }

const length = 200_000

fn main() {
  steps: List<Step> = [Step { size: -1 }, Step { size: 1 }]
  sampler = Sampler(Rules { steps, length, lower: :fixed(0), upper: :fixed(1) })

  one = Nat.from_u64(1)
  chance = sampler.chance()
  if chance.numerator != one or chance.denominator != one.shl(length) {
    panic("the chance is wrong")
  }

  var rng = random.new(1)
  zigzag = List.filled_by(length + 1, time => time % 2)
  if sampler.draw(edit rng) != zigzag { panic("the path is wrong") }
  if sampler.draw_from(zigzag[..length / 2], edit rng) != zigzag { panic("the rest is wrong") }
}
