import random

import ../tests/drawn { targeted_rules }
import ../tests/samples { coin, plain }
import ./rules { Checkpoint, Rules, Step }

fn positions(rules: Rules) -> List<List<Int>> {
  explore(Course(rules)).states.map(states => states.map(state => state.position).sorted())
}

test "a free walk spreads out" { expect positions(coin(2)) == [[0], [-1, 1], [-2, 0, 2]] }

test "a walk may stand on a limit, but not beyond it" {
  rules = Rules { ..coin(3), lower: :fixed(0), upper: :moving([0, 1, 1, 5]) }
  expect positions(rules) == [[0], [1], [0], [1]]
}

test "all the checkpoints at one step apply, and so does the end" {
  checkpoints: List<Checkpoint> = [
    Checkpoint { step: 3, target: :at_most(2) },
    Checkpoint { step: 2, target: :between(0, 2) },
    Checkpoint { step: 3, target: :at_least(0) },
  ]

  rules = Rules { ..coin(4), checkpoints, end: :exactly(2) }
  expect positions(rules) == [[0], [-1, 1], [0, 2], [1], [2]]
}

test "a start that breaks a rule dies at step 0" {
  expect positions(Rules { ..coin(3), lower: :fixed(1) }) fails DiedOut { step: 0, .. }
  expect positions(Rules { ..coin(0), end: :exactly(1) }) fails DiedOut { step: 0, .. }
}

test "walks die where a limit overtakes them, and not where they were doomed" {
  rules = Rules { ..coin(4), lower: :moving([0, 0, 0, 4, 0]) }
  expect positions(rules) fails DiedOut { step: 3, .. }
  expect "{DiedOut { step: 3 }}" == "no path meets the rules: all possibilities die out at step 3"
}

test "walks that can't reach the end still die only where they break a rule" {
  steps: List<Step> = [Step { size: 1 }, Step { size: 2 }]
  rules = Rules { steps, length: 10, upper: :fixed(5), end: :exactly(30) }
  expect positions(rules) fails DiedOut { step: 6, .. }

  // The one walk that could end this low changes the lead at step 6. Others last to the end.
  falling = Rules { ..coin(9), start: 5, end: :exactly(-4), lead_changes: 0 }
  expect positions(falling) fails DiedOut { step: 9, .. }
}

// Each has more states than steps, so that a corridor is made.
test "a corridor may reach the ends of an Int" {
  (least, most) = (Int.min_value(), Int.max_value())
  rules = Rules { steps: plain([least, 0, most]), length: 1 }
  expect positions(Rules { ..rules, end: :at_most(0) }) == [[0], [least, 0]]
  expect positions(Rules { ..rules, end: :at_least(0) }) == [[0], [0, most]]

  rises = plain([1, 2, most / 2])
  expect positions(Rules { steps: rises, length: 2, end: :exactly(least) }) fails DiedOut {
    step: 2,
    ..,
  }
}

test "an end of the wrong parity, or an empty range, can't be met" {
  expect positions(Rules { ..coin(5), end: :exactly(0) }) fails DiedOut { step: 5, .. }
  expect positions(Rules { ..coin(5), end: :between(1, -1) }) fails DiedOut { step: 5, .. }
}

test "a step of weight 0 keeps no walk alive" {
  steps: List<Step> = [Step { size: -1 }, Step { size: 1, weight: 0 }]
  expect positions(Rules { steps, length: 9, start: 2, lower: :fixed(0) }) fails DiedOut {
    step: 3,
    ..,
  }
}

// A sampler keeps a count for each state, so this is what the README's costs rest on.
fn most_states_at_a_position(rules: Rules) -> Int? {
  var tallies = Map<(Int, Int), Int>()
  for time, states in explore(Course(rules)).states {
    for state in states { tallies.increment((time, state.position)) }
  }

  tallies.values().max()
}

test "only a peak or lead changes multiply the states" {
  free = Rules { steps: [Step { size: -1 }, Step { size: 0 }, Step { size: 1 }], length: 30 }
  expect most_states_at_a_position(free) == 1
  expect most_states_at_a_position(Rules { ..free, peak: 3 }) == 2

  // At 0, either side may have led after each number of changes, or neither has led yet.
  changes = each(0, 1, 4)
  expect most_states_at_a_position(Rules { ..free, lead_changes: changes }) == 2 * changes + 3
}

// Whether a position is too low for a later target even after the largest move at every step, or
// too high even after the smallest.
fn plainly_misses(point: Checkpoint, schedule: Schedule, time: Int, position: Int) -> Bool {
  if point.step <= time { return false }

  var lowest = i128(position), highest = i128(position)
  for step in time + 1..=point.step {
    sizes = schedule.at(step).map(move => move.size).sorted()
    lowest += sizes[0]
    highest += sizes[sizes.size - 1]
  }

  match point.target {
    :anywhere => false
    :exactly(wanted) => highest < wanted or lowest > wanted
    :at_least(low) => highest < low
    :at_most(high) => lowest > high
    :between(low, high) => highest < low or lowest > high
  }
}

fn wasted_states(rules: Rules) -> Int {
  points = rules.checkpoints + [Checkpoint { step: rules.length, target: rules.end }]
  reach = explore(Course(rules))
  var wasted = 0
  for time, states in reach.states {
    wasted += states.count(state => {
      points.any(point => plainly_misses(point, reach.schedule, time, state.position))
    })
  }

  wasted
}

// A sampler pays for each step anyway, so a state or two more for each is next to nothing.
test "positions that plainly miss a later target are next to never counted" (seed: u64) {
  var rng = random.new(seed)
  for _ in 0..5 {
    rules = targeted_rules(edit rng)
    expect wasted_states(rules) <= 2 * rules.length
  }
}
