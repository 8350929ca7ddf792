// Going on from the positions so far, as a caller sees it.

import random
import walks { Checkpoint, DiedOut, Rules, Sampler, Step }

import ./answers { chance_of, paths_of, total_of }
import ./samples { coin, on_top, plain, returning_coin, shop, turns }

// Whether just these rests are drawn, each about as often as its weight says. The margin is at
// least four standard deviations.
fn draws_rests(rules: Rules, so_far: [Int], rests: [(List<Int>, Int)]) -> Bool {
  sampler = Sampler(rules)
  var rng = random.new(1), drawn = Map<List<Int>, Int>()
  for _ in 0..1000 * rests.sum(((_, weight)) => weight) {
    drawn.increment(sampler.draw_from(so_far, edit rng))
  }

  drawn.size == rests.size
    and rests.all(
      ((rest, weight)) => ((drawn.get(so_far + rest) else 0) - 1000 * weight).abs() <= 140
    )
}

test "a coin's ways to finish are equally likely" {
  expect draws_rests(returning_coin(4), [0, 1], [([0, -1, 0], 1), ([0, 1, 0], 1), ([2, 1, 0], 1)])
}

test "the ways to finish are drawn in proportion to their weights" {
  steps: List<Step> = [Step { size: -2 }, Step { size: -1, weight: 3 }]
  rules = Rules { steps, length: 3, start: 5, lower: :fixed(0) }
  expect draws_rests(rules, [5, 3], [([1, 0], 1), ([2, 0], 1), ([2, 1], 3)])
}

test "the steps keep their numbers, and the lead changes so far count" {
  expect draws_rests(turns(), [0, 2, 2], [([2, -1, 1], 1)])
  expect draws_rests(turns(), [0, 2, -1, 1], [([1, 1], 1), ([1, 3], 1)])
}

test "a peak is still owed only if it hasn't been touched" {
  rules = Rules { ..returning_coin(6), peak: 2 }
  expect draws_rests(rules, [0, -1, 0, 1], [([2, 1, 0], 1)])
  expect draws_rests(rules, [0, 1, 2, 1], [([0, -1, 0], 1), ([0, 1, 0], 1), ([2, 1, 0], 1)])
}

const two_weeks: List<Int> = [2, 6, 5, 4, 3, 2, 1, 1, 8, 7, 6, 4, 3, 1, 1]

test "no positions, or the start alone, give a plain draw" {
  var rng = random.new(1)
  expect Sampler(shop()).draw_from(two_weeks[..each(0, 1)], edit rng) == two_weeks
}

test "a finished path is given back" (seed: u64) {
  var rng = random.new(seed)
  expect Sampler(shop()).draw_from(two_weeks, edit rng) == two_weeks
}

// This also checks that failing leaves the generator as it was.
fn failure_of(rules: Rules, so_far: [Int]) -> DiedOut? {
  sampler = Sampler(rules)
  var rng = random.new(1), unused = random.new(1)
  _ = sampler.draw_from(so_far, edit rng) catch DiedOut(died) {
    expect rng.next() == unused.next()
    return died
  }

  none
}

fn step_of_death(rules: Rules, so_far: [Int]) -> Int? { failure_of(rules, so_far)?.step }

test "positions that break a rule die out where they break it" {
  checkpoints: List<Checkpoint> = [Checkpoint { step: 3, target: :at_least(0) }]
  rules = Rules { ..returning_coin(6), lower: :fixed(-1), checkpoints, peak: 2, lead_changes: 1 }
  expect step_of_death(rules, [0, -1, 0, 1, 2]) is none
  expect step_of_death(rules, [0, -1, -2, -1]) == 2
  expect step_of_death(rules, [0, -1, 0, -1, 0]) == 3
  expect step_of_death(rules, [0, 1, 2, 3, 2]) == 3
  expect step_of_death(rules, [0, -1, 0, 1, 0, -1, 0]) == 5
  expect step_of_death(rules, [0, 1, 2, 1, 0, 1, 0]) == 6
}

test "a wrong start, or a move that its step doesn't have, dies out there" {
  expect step_of_death(returning_coin(4), [1]) == 0
  expect step_of_death(returning_coin(4), [2, 1, 0]) == 0

  // Other walks do reach these positions at these steps.
  expect step_of_death(returning_coin(4), [0, -1, 2, 1]) == 2
  expect step_of_death(turns(), [0, 0, 2]) == 2

  steps: List<Step> = [Step { size: 0 }, Step { size: 1, weight: 0 }]
  expect step_of_death(Rules { steps, length: 2 }, [0, 1]) == 1
}

test "positions that are doomed die out where the last walk from them does" {
  expect step_of_death(returning_coin(4), [0, 1, 2, 3]) == 4

  checkpoints: List<Checkpoint> = [Checkpoint { step: 5, target: :at_least(3) }]
  expect step_of_death(Rules { ..returning_coin(10), checkpoints }, [0, -1, -2]) == 5

  // A stock of 3 may run out sooner, but it can last three more steps.
  stock = Rules { steps: plain([-2, -1]), length: 5, start: 5, lower: :fixed(0) }
  expect step_of_death(stock, [5, 3]) == 5
}

test "more positions than a path has die out after its last step" {
  expect step_of_death(returning_coin(2), [0, 1, 0, 1, 0]) == 3
  expect step_of_death(returning_coin(0), [0, 0]) == 1
  expect step_of_death(returning_coin(2), [0, 1, 2, 1]) == 2
}

test "positions so far may be at the ends of an Int" {
  (least, most) = (Int.min_value(), Int.max_value())
  periods = [most, 1].map(size => on_top(plain([size])))
  leap = Rules { steps: plain([most]), periods, length: 1, start: least }
  expect draws_rests(leap, [least, most], [([], 1)])

  // The gap between these positions is too large for an Int.
  falling = Rules { steps: plain([-2]), length: 1, start: least + 2 }
  expect step_of_death(falling, [least + 2, most]) == 1
}

test "the shop goes on from its first days" {
  sampler = Sampler(shop())
  var rng = random.new(1)
  expect sampler.draw_from([2, 9, 7, 6, 5], edit rng)
    == [2, 9, 7, 6, 5, 4, 3, 3, 8, 7, 5, 4, 3, 2, 2]
  expect sampler.draw_from([2, 9, 7, 8], edit rng) fails DiedOut { step: 3, hopeless_at: 3 }
}

test "positions may be hopeless before their walks die out" {
  rules = returning_coin(4)
  expect failure_of(rules, [1]) == DiedOut { step: 0, hopeless_at: 0 }
  expect failure_of(rules, [0, 1, 5]) == DiedOut { step: 2, hopeless_at: 2 }
  expect failure_of(rules, [0, 1, 2, 3]) == DiedOut { step: 4, hopeless_at: 3 }
  expect failure_of(rules, [0, 1, 2, 3, 7]) == DiedOut { step: 4, hopeless_at: 3 }
  expect failure_of(rules, [0, 1, 0, 1, 0, 1]) == DiedOut { step: 5, hopeless_at: 5 }
}

test "too many positions may be hopeless before the last step" {
  expect failure_of(returning_coin(4), [0, 1, 2, 3, 2, 1]) == DiedOut { step: 4, hopeless_at: 3 }
}

test "positions are hopeless once the lead changes are out of reach" (seed: u64) {
  rules = Rules { ..coin(7), lead_changes: 2 }
  expect total_of(rules) == "14" and chance_of(rules) == "7/64"
  expect failure_of(rules, [0, 1, 2, 3, 4]) == DiedOut { step: 7, hopeless_at: 3 }

  var rng = random.new(seed)
  expect Sampler(rules).draw_from([0, 1, 2, 1, 0, -1], edit rng) == [0, 1, 2, 1, 0, -1, 0, 1]
}

test "positions are hopeless once the peak is out of reach" (seed: u64) {
  rules = Rules { ..coin(8), peak: 3, end: :at_most(0) }
  expect chance_of(rules) == "1/32"
  expect failure_of(rules, [0, 1, 2, 1, 0, 1]) == DiedOut { step: 8, hopeless_at: 4 }

  var rng = random.new(seed)
  expect Sampler(rules).draw_from([0, 1, 0, 1], edit rng) == [0, 1, 0, 1, 2, 3, 2, 1, 0]
}

test "the shop's stock is hopeless once it can't last until Sunday" {
  expect failure_of(shop(), [2, 6, 4, 2, 1]) == DiedOut { step: 6, hopeless_at: 3 }
}

test "positions are hopeless once a later limit is out of reach" {
  rules = Rules { steps: plain([0, 1, 2]), length: 4, lower: :moving([0, 0, 0, 0, 7]) }
  expect chance_of(rules) == "5/81"
  expect paths_of(rules)
    == [[0, 1, 3, 5, 7], [0, 2, 3, 5, 7], [0, 2, 4, 5, 7], [0, 2, 4, 6, 7], [0, 2, 4, 6, 8]]
  expect failure_of(rules, [0, 0, 2]) == DiedOut { step: 4, hopeless_at: 1 }
}

fn spending(days: Int) -> List<Int> { List.filled_by(days + 1, day => 3 * day) }

test "the message says where a budget was spent" {
  sampler = Sampler(Rules { steps: plain([0, 1, 2, 3]), length: 365, end: :at_most(100) })
  var rng = random.new(1), message = ""
  _ = sampler.draw_from(spending(40), edit rng) catch DiedOut(died) { message = "{died}" }
  expect message
    == "no path meets the rules: all possibilities die out at step 365, "
      + "and the positions so far were hopeless at step 34"
  expect sampler.draw_from(spending(33), edit rng).starts_with(spending(33))
}

test "the README's budget goes on as it says" {
  rules = Rules { steps: plain([0, 1, 2, 3]), length: 7, end: :at_most(10) }
  var rng = random.new(1)
  expect Sampler(rules).draw_from([0, 3, 4], edit rng) == [0, 3, 4, 5, 6, 6, 6, 9]
  expect failure_of(rules, [0, 3, 6, 9, 12, 13]) == DiedOut { step: 7, hopeless_at: 4 }
}
