// Draws rules, and positions so far, for the tests that try many of them.

import random
import walks { Checkpoint, Limit, Period, Rules, Step, Target }

import ./model { all_walks, choices, hits, survivors }

// Returns rules that are small enough for the model. Half of them have no periods.
pub fn small_calendar(edit rng: random.Rng) -> Rules {
  var rules = small_rules(edit rng)
  if rng.below(2) == 0 {
    rules.periods = List.filled_by(rng.between(1, 4), _ => some_period(edit rng, rules.length))
  }

  while is_too_heavy(rules) { _ = rules.periods.pop() }
  rules
}

// Rules are made from a seed, with every number near the others. Rules with independent numbers
// would nearly all die at the start.
fn small_rules(edit rng: random.Rng) -> Rules {
  length = rng.between(0, 6)
  steps = some_steps(edit rng, 1)
  checkpoints = List.filled_by(rng.below(3), _ => {
    Checkpoint { step: rng.between(0, length), target: some_target(edit rng) }
  })

  Rules {
    steps,
    length,
    start: rng.between(-1, 1),
    lower: some_limit(edit rng, length, -4, 0),
    upper: some_limit(edit rng, length, 0, 5),
    checkpoints,
    end: some_target(edit rng),
    lead_changes: if rng.below(3) == 0 { rng.between(0, 2) } else { none },
    peak: if rng.below(3) == 0 { rng.between(0, 3) } else { none },
  }
}

// The tests try every ticket, so a calendar may have no more than the heaviest rules without one.
fn is_too_heavy(rules: Rules) -> Bool {
  var whole = 1
  for step in 1..=rules.length {
    whole *= choices(rules, step).sum(choice => choice.weight)
    if whole > 6.pow(6) { return true }
  }

  false
}

// Returns longer rules, whose end and checkpoints lie on one walk, so that they have a path.
pub fn targeted_rules(edit rng: random.Rng) -> Rules {
  length = rng.between(20, 40)
  periods = List.filled_by(rng.below(4), _ => some_period(edit rng, length, drift: 4))
  var rules = Rules { steps: some_steps(edit rng, 1, drift: 4), periods, length }

  var position = 0
  for step in 1..=length {
    moves = choices(rules, step)
    position += moves[rng.below(moves.size)].size
    if rng.below(15) == 0 {
      rules.checkpoints.push(Checkpoint { step, target: target_hit_by(position, edit rng) })
    }
  }

  rules.end = target_hit_by(position, edit rng)
  rules
}

fn target_hit_by(position: Int, edit rng: random.Rng) -> Target {
  loop {
    target = some_target(edit rng, near: position)
    if hits(target, position) { return target }
  }
}

// Returns a size that has weight, from `fewest` to 2 others near it, and at times a far one that
// has no weight. The near ones are moved together by up to `drift`, so all may rise, or all fall.
fn some_steps(edit rng: random.Rng, fewest: Int, drift: Int = 0) -> List<Step> {
  middle = rng.between(-drift, drift)
  var steps: List<Step> = [Step { size: middle + rng.between(0, 2), weight: rng.between(1, 2) }]
  for _ in 0..rng.between(fewest, 2) {
    steps.push(Step { size: middle + rng.between(-2, 1), weight: rng.between(0, 2) })
  }

  if rng.below(2) == 0 { steps.push(Step { size: rng.between(-9, 9), weight: 0 }) }
  rng.shuffle(edit steps)
  steps
}

// Early starts and short strides are likelier, so that periods often meet.
fn some_period(edit rng: random.Rng, length: Int, drift: Int = 0) -> Period {
  first = min(rng.between(1, length + 2), rng.between(1, length + 2))
  Period {
    kind: if rng.below(3) == 0 { :instead } else { :on_top },
    steps: some_steps(edit rng, 0, drift),
    first,
    last: if rng.below(2) == 0 { first + rng.between(0, max(4, length - 1)) } else { none },
    stride: min(rng.between(1, 3), rng.between(1, 3)),
  }
}

fn some_limit(edit rng: random.Rng, length: Int, low: Int, high: Int) -> Limit {
  match rng.below(4) {
    0 => :fixed(rng.between(low, high))
    1 => :moving(List.filled_by(length + 1, _ => rng.between(low, high)))
    else => :unlimited
  }
}

pub fn some_target(edit rng: random.Rng, near: Int = 0) -> Target {
  match rng.below(7) {
    0 => :exactly(near + rng.between(-2, 2))
    1 => :at_least(near + rng.between(-3, 1))
    2 => :at_most(near + rng.between(-1, 3))
    3 => :between(near + rng.between(-3, 1), near + rng.between(0, 3))
    else => :anywhere
  }
}

// Returns the beginning of some walk, which may break the rules. Now and then one position is
// moved, or there are too many.
pub fn some_so_far(rules: Rules, edit rng: random.Rng) -> List<Int> {
  size = rng.between(0, rules.length + 1)
  walks = match rng.below(3) {
    0 => all_walks(rules, rules.length)
    1 => survivors(rules, max(size - 1, 0))
    else => survivors(rules, rules.length)
  }

  var so_far = copy walks.keys()[rng.below(walks.size)][..size]
  if size > 0 and rng.below(5) == 0 { so_far[rng.below(size)] += rng.between(-2, 2) }
  if size > rules.length and rng.below(3) == 0 { so_far.push(so_far[size - 1]) }
  so_far
}
