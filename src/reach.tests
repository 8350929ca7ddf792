import ./rules { Checkpoint, Rules, Step }

fn coin(length: Int) -> Rules {
  Rules { steps: [Step { size: -1 }, Step { size: 1 }], length }
}

fn positions(rules: Rules) -> List<List<Int>> {
  explore(Course(rules)).states.map(states => states.map(state => state.position).sorted())
}

test "a free walk spreads out" { expect positions(coin(2)) == [[0], [-1, 1], [-2, 0, 2]] }

test "a walk may stand on a limit, but not beyond it" {
  rules = Rules { ..coin(3), lower: :fixed(0), upper: :moving([0, 1, 1, 5]) }
  expect positions(rules) == [[0], [1], [0], [1]]
}

test "all the checkpoints at one step apply, and so does the end" {
  checkpoints: List<Checkpoint> = [
    Checkpoint { step: 3, target: :at_most(2) },
    Checkpoint { step: 2, target: :between(0, 2) },
    Checkpoint { step: 3, target: :at_least(0) },
  ]

  rules = Rules { ..coin(4), checkpoints, end: :exactly(2) }
  expect positions(rules) == [[0], [-1, 1], [0, 2], [1], [2]]
}

test "a start that breaks a rule dies at step 0" {
  expect positions(Rules { ..coin(3), lower: :fixed(1) }) fails DiedOut { step: 0 }
  expect positions(Rules { ..coin(0), end: :exactly(1) }) fails DiedOut { step: 0 }
}

test "walks die where a limit overtakes them, and not where they were doomed" {
  rules = Rules { ..coin(4), lower: :moving([0, 0, 0, 4, 0]) }
  expect positions(rules) fails DiedOut { step: 3 }
  expect "{DiedOut { step: 3 }}" == "no path meets the rules: all possibilities die out at step 3"
}

test "an end of the wrong parity, or an empty range, can't be met" {
  expect positions(Rules { ..coin(5), end: :exactly(0) }) fails DiedOut { step: 5 }
  expect positions(Rules { ..coin(5), end: :between(1, -1) }) fails DiedOut { step: 5 }
}

test "a step of weight 0 keeps no walk alive" {
  steps: List<Step> = [Step { size: -1 }, Step { size: 1, weight: 0 }]
  expect positions(Rules { steps, length: 9, start: 2, lower: :fixed(0) }) fails DiedOut { step: 3 }
}

// A sampler keeps a count for each state, so this is what the README's costs rest on.
fn most_states_at_a_position(rules: Rules) -> Int? {
  var tallies = Map<(Int, Int), Int>()
  for time, states in explore(Course(rules)).states {
    for state in states { tallies.increment((time, state.position)) }
  }

  tallies.values().max()
}

test "only a peak or lead changes multiply the states" {
  free = Rules { steps: [Step { size: -1 }, Step { size: 0 }, Step { size: 1 }], length: 30 }
  expect most_states_at_a_position(free) == 1
  expect most_states_at_a_position(Rules { ..free, peak: 3 }) == 2

  // At 0, either side may have led after each number of changes, or neither has led yet.
  changes = each(0, 1, 4)
  expect most_states_at_a_position(Rules { ..free, lead_changes: changes }) == 2 * changes + 3
}
