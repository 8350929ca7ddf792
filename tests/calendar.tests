// Rules with periods, as a caller sees them.

import big { Nat }
import random
import walks { DiedOut, Period, Rules, Sampler, Step }

// Sizes that each have a weight of 1.
fn plain(sizes: [Int]) -> List<Step> { sizes.map(size => Step { size }) }

// Sizes, each with its weight.
fn weighted(pairs: [(Int, Int)]) -> List<Step> {
  pairs.map(((size, weight)) => Step { size, weight })
}

fn total_of(rules: Rules) -> Text { "{Sampler(rules).total_weight()}" }
fn chance_of(rules: Rules) -> Text { "{Sampler(rules).chance()}" }

// Returns each path with how many tickets it holds, in the order of their first tickets.
fn tickets_of(rules: Rules) -> List<(List<Int>, Int)> {
  sampler = Sampler(rules)
  var held = Map<List<Int>, Int>(), ticket: u64 = 0
  while sampler.path_for(Nat.from_u64(ticket)) is some(path) {
    held.increment(path)
    ticket += 1
  }

  held.map((path, count) => (path, count))
}

fn turns(scale: Int) -> Rules {
  steps = weighted([(0, 2 * scale), (-3, scale)])
  Rules {
    steps: plain([0, 2]),
    periods: [Period { kind: :instead, steps, first: 2, stride: 2 }],
    length: 5,
    lead_changes: 2,
    end: :at_least(1),
  }
}

test "two sides take turns" {
  expect tickets_of(turns(1)) == [
    ([0, 0, 0, 2, -1, 1], 2),
    ([0, 2, 2, 2, -1, 1], 2),
    ([0, 2, -1, -1, -1, 1], 2),
    ([0, 2, -1, 1, 1, 1], 2),
    ([0, 2, -1, 1, 1, 3], 2),
  ]

  expect chance_of(turns(1)) == "5/36"
}

test "multiplying a period's weights by ten changes no chance" {
  expect total_of(turns(10)) == "1000" and chance_of(turns(10)) == "5/36"
}

fn returning_coin(periods: [Period]) -> Rules {
  Rules { steps: plain([-1, 1]), periods, length: 4, end: :exactly(0) }
}

test "a period may end, or even begin, after the walk does" {
  late = returning_coin([Period { kind: :instead, steps: plain([9]), first: 5, last: 9 }])
  expect total_of(late) == "6" and chance_of(late) == "3/8"

  partial = returning_coin([Period { kind: :instead, steps: plain([1]), first: 4, last: 9 }])
  expect total_of(partial) == "3" and chance_of(partial) == "3/8"
}

test "a bad period is named, even if it covers no step" {
  rules = returning_coin([
    Period { kind: :instead, steps: plain([1]), first: 4, last: 9 },
    Period { kind: :instead, steps: plain([1]), first: 50, stride: 0 },
  ])

  expect Sampler(rules) fails :bad_period(1, :bad_stride(0))
}

test "a period's numbers may be as large as an Int" {
  most = Int.max_value()
  once = Period { kind: :instead, steps: plain([1]), first: 2, last: most, stride: most }
  unreached = Period { ..once, first: most }
  rules = Rules { steps: plain([0]), periods: [once, unreached], length: 3 }
  expect tickets_of(rules) == [([0, 0, 1, 1], 1)]
  expect chance_of(Rules { ..rules, length: 0 }) == "1/1"
}

// The order is what seeds rely on. Joining the two 1s would give [0, 1] the first two tickets.
test "a size that's listed twice keeps both of its places among the tickets" {
  steps = plain([1, 0, 1])
  sampler = Sampler(
    each(
      Rules { steps, length: 1 },
      Rules { steps: plain([7]), length: 1, periods: [Period { kind: :instead, steps, first: 1 }] },
    )
  )

  for ticket, step in steps {
    expect sampler.path_for(Nat.from_u64(u64(ticket))) == [0, step.size]
  }
}
