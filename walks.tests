import random

import ./tests/answers { chance_of, paths_of, total_of }
import ./tests/samples { coin, plain, weighted }

fn stock_level(length: Int) -> Rules {
  steps: List<Step> = [Step { size: -1, weight: 3 }, Step { size: 2, weight: 1 }]
  Rules { steps, length, start: 3, lower: :fixed(0) }
}

test "walks that stay above 0 and return to it are counted by the Catalan numbers" {
  excursion = Rules { ..coin(10), lower: :fixed(0), end: :exactly(0) }
  expect total_of(excursion) == "42" and chance_of(excursion) == "21/512"
  expect total_of(Rules { ..excursion, length: 200 })
    == "896519947090131496687170070074100632420837521538745909320"
}

test "a path counts as the product of its weights" {
  steps: List<Step> = [Step { size: -1, weight: 2 }, Step { size: 1, weight: 3 }]
  rules = Rules { steps, length: 3, end: :exactly(1) }
  expect total_of(rules) == "54" and chance_of(rules) == "54/125"
  expect Sampler(rules).chance().to_float() == 0.432
}

test "an unconstrained walk is sure to qualify, even one of no steps" {
  expect chance_of(coin(each(0, 1, 70))) == "1/1"
}

test "the weights of a size that's listed twice add up, even past an Int" {
  heavy = Step { size: 1, weight: Int.max_value() }
  rules = Rules { steps: [heavy, Step { size: 0 }, heavy], length: 1, end: :exactly(1) }
  expect chance_of(rules) == "18446744073709551614/18446744073709551615"
}

test "a chance that's too small for a float is still exact" {
  tiny =
    Sampler(Rules { ..coin(1200), lower: :moving(List.filled_by(1201, time => time)) }).chance()
  expect tiny.numerator == Nat.from_u64(1) and tiny.denominator == Nat.from_u64(2).pow(1200)
  expect tiny.to_float() == 0.0
}

test "a chance that's too small for a float has a logarithm" {
  steps = weighted([(-3, 10), (-2, 20), (-1, 30), (0, 25), (10, 15)])
  chance =
    Sampler(Rules { steps, length: 3650, start: 2, lower: :fixed(0), upper: :fixed(5) }).chance()
  expect chance.to_float() == 0.0 and chance.log10().to_fixed(7) == "-2190.5368386"
  expect Sampler(Rules { ..coin(4000), end: :exactly(4000) }).chance().log10().to_fixed(7)
    == "-1204.1199827"
}

test "a certainty's logarithm is 0, with no sign" {
  expect Sampler(coin(10)).chance().log10().bits() == 0
}

test "positions may be far apart, and at the ends of an Int" {
  steps: List<Step> = [Step { size: Int.min_value() }, Step { size: Int.max_value() }]
  expect chance_of(Rules { steps, length: 1, upper: :fixed(0) }) == "1/2"
}

test "bad rules and impossible rules fail differently" {
  expect Sampler(coin(-1)) fails BadRules.bad_length(-1)
  expect Sampler(Rules { ..coin(4), end: :exactly(1) }) fails DiedOut { step: 4, hopeless_at: none }
}

test "limits that cross aren't bad rules, and the walks die out there" {
  rules = Rules {
    steps: plain([-1, 0, 1]),
    length: 4,
    lower: :moving([0, 0, 1, 2, 0]),
    upper: :moving([3, 3, 3, 1, 3]),
  }

  expect Sampler(rules) fails DiedOut { step: 3, hopeless_at: none }
}

test "a stock that soon runs out is told so, however long it was asked to last" {
  steps: List<Step> = [Step { size: -1 }, Step { size: -2 }]
  length = each(1_000_000_000_000, Size.max_items() - 1)
  expect Sampler(Rules { steps, length, start: 5, lower: :fixed(0) }) fails DiedOut { step: 6, .. }
}

test "with weights of 1, the tickets list the paths in the order of the steps" {
  sampler = Sampler(Rules { ..coin(4), lower: :fixed(0), end: :exactly(0) })
  expect sampler.path_for(Nat.zero()) == [0, 1, 0, 1, 0]
  expect sampler.path_for(Nat.from_u64(1)) == [0, 1, 2, 1, 0]
  expect sampler.path_for(Nat.from_u64(2)) is none
}

test "one ticket among 2^600 is enough for a rare path" {
  steps: List<Step> = [Step { size: 0 }, Step { size: 1, weight: (1 << 60) - 1 }]
  sampler = Sampler(Rules { steps, length: 10 })
  expect sampler.total_weight() == Nat.from_u64(2).pow(600)
  expect sampler.path_for(Nat.zero()) == List.filled(11, 0)
  expect sampler.path_for(Nat.from_u64(1)) == List.filled(10, 0) + [1]
}

test "paths are drawn in proportion to their weights" {
  steps: List<Step> = [Step { size: -1 }, Step { size: 0, weight: 2 }, Step { size: 1, weight: 3 }]
  sampler = Sampler(Rules { steps, length: 2, lower: :fixed(0), end: :at_most(1) })
  var rng = random.new(3), drawn = Map<List<Int>, Int>()
  for _ in 0..19_000 { drawn.increment(sampler.draw(edit rng)) }

  // The margin is about four standard deviations.
  weights: List<(List<Int>, Int)> = [([0, 0, 0], 4), ([0, 0, 1], 6), ([0, 1, 0], 3), ([0, 1, 1], 6)]
  expect drawn.size == weights.size
  for (path, weight) in weights { expect (drawn[path] - 1000 * weight).abs() <= 250 }
}

// Any order of the same steps has the same weight, so each step is as likely to go up as any other.
// The total weight has about 700 bits, whose highest decide the first steps and lowest the last.
test "every step of a long walk is drawn with its exact chance" {
  steps: List<Step> = [Step { size: 0, weight: 2 }, Step { size: 1, weight: 3 }]
  sampler = Sampler(Rules { steps, length: 320, end: :exactly(80) })
  var rng = random.new(4), rises = List.filled(320, 0)
  for _ in 0..800 {
    path = sampler.draw(edit rng)
    for time, edit count in rises { count += path[time + 1] - path[time] }
  }

  // The margin is about four and a half standard deviations.
  expect rises.all(count => (count - 800 / 4).abs() <= 55)
}

test "a seed repeats its paths" (seed: u64) {
  sampler = Sampler(coin(80))
  var one = random.new(seed), other = random.new(seed)
  first = sampler.draw(edit one)
  expect first == sampler.draw(edit other)
  expect first != sampler.draw(edit one)
}

// This is the limit that the README gives.
test "only a seed's low 64 bits choose the path" (seed: u64) {
  sampler = Sampler(coin(65))
  var one = random.new(seed), other = random.new(i128(seed) + (1 << 64))
  expect sampler.draw(edit one) == sampler.draw(edit other)
}

test "the README's example gives what it says" {
  sampler = Sampler(Rules {
    ..stock_level(12),
    checkpoints: [Checkpoint { step: 6, target: :exactly(0) }],
    end: :at_least(3),
  })

  var rng = random.new(1)
  expect sampler.draw(edit rng) == [3, 2, 1, 3, 2, 1, 0, 2, 4, 3, 5, 4, 3]
  expect "{sampler.chance()}" == "84807/4194304"
  expect sampler.chance().log10().to_fixed(7) == "-1.6942282"
}

// These were worked out separately, in Python.
test "a seed keeps its paths from one version to the next, even in a long walk" {
  sampler = Sampler(Rules { ..stock_level(365), upper: :fixed(20) })
  var rng = random.new(1)
  first = sampler.draw(edit rng)
  second = sampler.draw(edit rng)
  expect first.chunks(30).map(month => month[0]) == [3, 9, 6, 9, 3, 9, 15, 3, 6, 6, 12, 6, 3]
  expect first.sum() == 2703 and second.sum() == 2913
}

test "a seed keeps its path to a strict end" {
  steps = weighted([(0, 98), (1, 1), (5, 1)])
  sampler = Sampler(Rules { steps, length: 3650, end: :exactly(10) })
  rises = [1265, 1534, 1777, 2247, 2532, 2630, 2847, 3382, 3445, 3605]
  var rng = random.new(1)
  expect sampler.draw(edit rng) == List.filled_by(3651, step => rises.count(rise => rise <= step))
}

test "neither a tie nor the first lead is a lead change" {
  expect paths_of(Rules { ..coin(3), lead_changes: 1 }) == [[0, -1, 0, 1], [0, 1, 0, -1]]
  expect paths_of(Rules { ..coin(3), lead_changes: 0 }).has([0, 1, 0, 1])
}

test "a start off 0 is a lead, and a step may jump over the tie" {
  steps: List<Step> = [Step { size: -2 }, Step { size: 2 }]
  expect paths_of(Rules { steps, length: 2, start: 1, lead_changes: 2 }) == [[1, -1, 1]]
}

test "a walk dies at the lead change too many, or at the end with too few" {
  falling = Rules { steps: [Step { size: -1 }], length: 9, start: 2 }
  expect Sampler(Rules { ..falling, lead_changes: 0 }) fails DiedOut { step: 3, .. }
  expect Sampler(Rules { ..falling, lead_changes: 2 }) fails DiedOut { step: 9, .. }
}

// This is theorem 1 in section III.5 of Feller's An Introduction to Probability Theory.
test "a coin changes sign r times in 2n + 1 tosses on 2 * choose(2n + 1, n - r) paths" {
  (changes, choices) = each((0, 352_716), (1, 293_930), (5, 20_349), (10, 1))
  expect total_of(Rules { ..coin(21), lead_changes: changes }) == "{2 * choices}"
}

test "a path touches its peak, and never passes it" {
  expect paths_of(Rules { ..coin(3), peak: 1 }) == [[0, -1, 0, 1], [0, 1, 0, -1], [0, 1, 0, 1]]
}

test "the start may be the peak" {
  expect paths_of(Rules { ..coin(2), peak: 0 }) == [[0, -1, -2], [0, -1, 0]]
  expect paths_of(Rules { ..coin(0), peak: 0 }) == [[0]]
}

test "a walk dies as it passes the peak, or at the end if it never got there" {
  climbing = Rules { steps: [Step { size: 2 }], length: 5 }
  expect Sampler(Rules { ..climbing, peak: -1 }) fails DiedOut { step: 0, .. }
  expect Sampler(Rules { ..climbing, peak: 3 }) fails DiedOut { step: 2, .. }
  expect Sampler(Rules { ..climbing, peak: 11 }) fails DiedOut { step: 5, .. }
}
