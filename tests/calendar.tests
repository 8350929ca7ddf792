// Rules with periods, as a caller sees them.

import random
import walks { DiedOut, Period, Rules, Sampler }

import ./answers { chance_of, paths_of, total_of }
import ./samples { nat, on_top, plain, returning_coin, shop, turns, weighted }

// Returns each different path with how often it's listed, in the order that they first turn up.
fn tally(paths: [List<Int>]) -> List<(List<Int>, Int)> {
  var counts = Map<List<Int>, Int>()
  for path in paths { counts.increment(path) }
  counts.map((path, count) => (path, count))
}

test "two sides take turns" {
  expect tally(paths_of(turns())) == [
    ([0, 0, 0, 2, -1, 1], 2),
    ([0, 2, 2, 2, -1, 1], 2),
    ([0, 2, -1, -1, -1, 1], 2),
    ([0, 2, -1, 1, 1, 1], 2),
    ([0, 2, -1, 1, 1, 3], 2),
  ]

  expect chance_of(turns()) == "5/36"
}

test "multiplying a period's weights by ten changes no chance" {
  var scaled = turns()
  for edit step in scaled.periods[0].steps { step.weight *= 10 }
  expect total_of(scaled) == "1000" and chance_of(scaled) == "5/36"
}

test "a period may end, or even begin, after the walk does" {
  late = Rules {
    ..returning_coin(4),
    periods: [Period { kind: :instead, steps: plain([9]), first: 5, last: 9 }],
  }

  expect total_of(late) == "6" and chance_of(late) == "3/8"

  partial = Rules {
    ..returning_coin(4),
    periods: [Period { kind: :instead, steps: plain([1]), first: 4, last: 9 }],
  }

  expect total_of(partial) == "3" and chance_of(partial) == "3/8"
}

test "a bad period is named, even if it covers no step" {
  periods: List<Period> = [
    Period { kind: :instead, steps: plain([1]), first: 4, last: 9 },
    Period { kind: :instead, steps: plain([1]), first: 50, stride: 0 },
  ]

  expect Sampler(Rules { ..returning_coin(4), periods }) fails :bad_period(1, :bad_stride(0))
}

test "a period's numbers may be as large as an Int" {
  most = Int.max_value()
  once = Period { kind: :instead, steps: plain([1]), first: 2, last: most, stride: most }
  unreached = Period { ..once, first: most }
  rules = Rules { steps: plain([0]), periods: [once, unreached], length: 3 }
  expect paths_of(rules) == [[0, 0, 1, 1]]
  expect chance_of(Rules { ..rules, length: 0 }) == "1/1"
}

test "a repeated size has its tickets at the first place where it has weight" {
  steps = weighted([(1, 0), (-1, 1), (1, 1), (-1, 1)])
  sampler = Sampler(
    each(
      Rules { steps, length: 1 },
      Rules { steps: plain([7]), length: 1, periods: [Period { kind: :instead, steps, first: 1 }] },
      Rules { steps: plain([0]), length: 1, periods: [on_top(steps)] },
    )
  )

  for ticket, position in [-1, -1, 1] { expect sampler.path_for(nat(ticket)) == [0, position] }
}

test "sizes may be repeated both in the usual list and on top" {
  extras = weighted([(0, 0), (1, 1), (0, 1), (1, 1)])
  rules = Rules { steps: plain([1, 0, 1]), periods: [on_top(extras)], length: 1 }
  expect paths_of(rules) == [[0, 2], [0, 2], [0, 2], [0, 2], [0, 1], [0, 1], [0, 1], [0, 1], [0, 0]]
}

test "a day's sales and a delivery are one move, and the limits see only where it ends" {
  rules = Rules {
    steps: weighted([(-2, 1), (-1, 3)]),
    periods: [Period { ..on_top(weighted([(3, 2), (4, 1)])), last: 1 }],
    length: 2,
    lower: :fixed(0),
    upper: :fixed(2),
  }

  expect tally(paths_of(rules)) == [([0, 1, 0], 6), ([0, 2, 0], 7), ([0, 2, 1], 21)]
  expect total_of(rules) == "34" and chance_of(rules) == "17/24"
}

test "the peak and the lead changes see only where a whole move ends" {
  periods: List<Period> = [on_top(plain([9])), on_top(plain([-5]))]
  rules = Rules { steps: plain([-4]), periods, length: 2, start: 1, peak: 1, lead_changes: 0 }
  expect paths_of(rules) == [[1, 1, 1]]
}

test "a holiday cancels a delivery only if it's listed after it" {
  delivery = Period { ..on_top(plain([5])), stride: 3 }
  holiday = Period { kind: :instead, steps: plain([0]), first: 4, last: 5 }
  rules = Rules { steps: plain([-1]), length: 7 }
  expect paths_of(Rules { ..rules, periods: [delivery, holiday] }) == [[0, 4, 3, 2, 2, 2, 1, 5]]
  expect paths_of(Rules { ..rules, periods: [holiday, delivery] }) == [[0, 4, 3, 2, 7, 7, 6, 10]]
}

test "sums get their tickets in the order that they first turn up" {
  rules = Rules { steps: plain([1, 0]), periods: [on_top(plain([10, 0, 11]))], length: 1 }
  expect tally(paths_of(rules))
    == [([0, 11], 2), ([0, 10], 1), ([0, 1], 1), ([0, 0], 1), ([0, 12], 1)]
}

test "a shop that's sent too little is told so at once" {
  rules = Rules {
    steps: plain([-2, -1]),
    periods: [Period { kind: :on_top, steps: plain([4]), first: 3, stride: 7 }],
    length: 1_000_000_000_000,
    start: 5,
    lower: :fixed(0),
  }

  expect Sampler(rules) fails DiedOut { step: 14, .. }
}

test "weights stay exact, however large they get" {
  steps = weighted([(0, 1 << 62), (1, 1 << 62)])
  rules = Rules { steps, periods: [on_top(steps)], length: 1, end: :exactly(1) }
  expect Sampler(rules).total_weight() == nat(1).shl(125) and chance_of(rules) == "1/2"
}

test "forty suppliers make 41 moves, and not 2^40" {
  periods = List.filled(40, on_top(plain([0, 1])))
  expect total_of(Rules { steps: plain([0]), periods, length: 1, end: :exactly(20) })
    == "137846528820"
}

// Together, these have 2^40 different sums.
fn costly_periods(first: Int, weight: Int = 1) -> List<Period> {
  List.filled_by(40, bit => Period { ..on_top(weighted([(0, 1), (1 << bit, weight)])), first })
}

test "sums that no walk can use are never worked out" {
  falling = Rules { steps: plain([-1]), length: 3 }
  holiday = Period { kind: :instead, steps: plain([0]), first: 1 }
  expect total_of(Rules { ..falling, periods: costly_periods(1) + [holiday] }) == "1"
  expect total_of(Rules { ..falling, periods: costly_periods(1, weight: 0) }) == "1"
  expect chance_of(Rules { ..falling, periods: costly_periods(4) }) == "1/1"
  expect Sampler(Rules { ..falling, periods: costly_periods(3), lower: :fixed(-1) }) fails DiedOut {
    step: 2,
    ..,
  }
}

test "a shop's year keeps to its calendar" {
  sampler = Sampler(Rules {
    steps: weighted([(-3, 2), (-2, 3), (-1, 3), (0, 2)]),
    periods: [
      Period { kind: :instead, steps: weighted([(-4, 1), (-3, 2), (-2, 1)]), first: 335 },
      Period { kind: :instead, steps: plain([0]), first: 7, stride: 7 },
      Period { kind: :on_top, steps: weighted([(0, 1), (10, 8), (20, 1)]), first: 1, stride: 7 },
      Period { kind: :instead, steps: plain([0]), first: 358, last: 359 },
    ],
    length: 365,
    start: 30,
    lower: :fixed(0),
    upper: :fixed(80),
    end: :at_least(10),
  })

  expect sampler.chance().to_float().to_fixed(6) == "0.180232"

  var rng = random.new(1)
  for _ in 0..200 {
    stock = sampler.draw(edit rng)
    for day in 1..=365 {
      if day % 7 == 0 or day == 358 or day == 359 { expect stock[day] == stock[day - 1] }
      if day % 7 != 1 { expect stock[day] <= stock[day - 1] }
    }
  }
}

test "a move may be too large for an Int, if the positions aren't" {
  (least, most) = (Int.min_value(), Int.max_value())
  periods: List<Period> = [on_top(plain([most])), on_top(plain([1]))]
  rules = Rules { steps: plain([most]), periods, length: 1, start: least }
  expect paths_of(rules) == [[least, most]]
  expect Sampler(Rules { ..rules, start: least + 1 }) fails :period_overflow(1)
}

test "one huge delivery doesn't make a long walk overflow" {
  delivery = Period { ..on_top(plain([1 << 62])), first: 9, last: 9 }
  rules = Rules { steps: plain([-1]), periods: [delivery], length: 1 << 40, lower: :fixed(-5) }
  expect Sampler(rules) fails DiedOut { step: 6, .. }
}

// The chance was worked out separately, in Python.
test "the README's shop gives what it says" {
  sampler = Sampler(shop())

  var rng = random.new(1)
  expect sampler.draw(edit rng) == [2, 6, 5, 4, 3, 2, 1, 1, 8, 7, 6, 4, 3, 1, 1]
  expect "{sampler.chance()}" == "50037831/67108864"
}
