// Counts and draws a walk of 2,000 steps, which has half a million states and counts of thousands
// of bits, and compares the total with a formula.

import big { Nat }
import random
import walks { Rules, Sampler, Step }

import ../tests/samples { nat }

const pairs = 1000

fn catalan(n: Int) -> Nat {
  var number = nat(1)
  for k in 0..n {
    division = number.mul(nat(4 * k + 2)).div_rem(nat(k + 2)) else panic("k isn't negative")
    number = division.quotient
  }

  number
}

fn is_excursion(path: [Int]) -> Bool {
  path.size == 2 * pairs + 1
    and path[0] == 0
    and path[2 * pairs] == 0
    and every time in 1..path.size { path[time] >= 0 and (path[time] - path[time - 1]).abs() == 1 }
}

fn main() {
  steps: List<Step> = [Step { size: -1, weight: 2 }, Step { size: 1, weight: 3 }]
  sampler = Sampler(Rules { steps, length: 2 * pairs, lower: :fixed(0), end: :exactly(0) })

  // Every path has as many steps up as down, so all have the same weight.
  expected = catalan(pairs).mul(nat(2 * 3).pow(pairs))
  if sampler.total_weight() != expected { panic("the total is wrong") }

  var rng = random.new(1)
  for _ in 0..20 {
    if not is_excursion(sampler.draw(edit rng)) { panic("a path breaks the rules") }
  }
}
