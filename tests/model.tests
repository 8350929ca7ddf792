// Compares the package with a model that lists every walk, and reads the rules off each whole path.
// The model calls nothing of the package's.

import random
import walks { Checkpoint, DiedOut, Limit, Period, PeriodKind, Rules, Sampler, Step, Target }

import ./samples { nat }

// The paths of some length, each with the product of its moves' weights.
type Paths = Map<List<Int>, Int>

fn covers(period: Period, step: Int) -> Bool {
  var covered = period.first
  while covered < step { covered += period.stride }
  covered == step and step <= (period.last else step)
}

// Lists every combination, without joining those that have the same sum.
fn choices(rules: Rules, step: Int) -> List<Step> {
  var found = copy rules.steps
  for period in rules.periods.filter(period => covers(period, step)) {
    found = match period.kind {
      :instead => period.steps
      :on_top => found.flat_map(base => {
        period.steps.map(top => Step {
          size: base.size + top.size,
          weight: base.weight * top.weight,
        })
      })
    }
  }

  found.filter(choice => choice.weight > 0)
}

fn all_walks(rules: Rules, length: Int) -> Paths {
  var paths = Paths()
  if length == 0 {
    paths[[rules.start]] = 1
    return paths
  }

  for path, weight in all_walks(rules, length - 1) {
    for step in choices(rules, length) {
      paths.get_or_insert(path + [path[length - 1] + step.size], 0) += weight * step.weight
    }
  }

  paths
}

fn hits(target: Target, position: Int) -> Bool {
  match target {
    :anywhere => true
    :exactly(wanted) => position == wanted
    :at_least(low) => position >= low
    :at_most(high) => position <= high
    :between(low, high) => position >= low and position <= high
  }
}

fn lead_changes(path: [Int]) -> Int {
  var leaders = path.filter(position => position != 0).map(position => position > 0)
  leaders.dedup()
  max(leaders.size - 1, 0)
}

fn breaks_a_rule(rules: Rules, path: [Int]) -> Bool {
  for time, position in path {
    if rules.lower is :fixed(low) and position < low { return true }
    if rules.upper is :fixed(high) and position > high { return true }
    if rules.lower is :moving(lows) and position < lows[time] { return true }
    if rules.upper is :moving(highs) and position > highs[time] { return true }
  }

  for point in rules.checkpoints {
    if path.get(point.step) is some(position) and not hits(point.target, position) { return true }
  }

  is_complete = path.size == rules.length + 1
  if rules.lead_changes is some(wanted) {
    if lead_changes(path) > wanted or (is_complete and lead_changes(path) < wanted) { return true }
  }

  if rules.peak is some(peak) {
    if path.any(position => position > peak) or (is_complete and path.max() != peak) { return true }
  }

  is_complete and not hits(rules.end, path[rules.length])
}

fn survivors(rules: Rules, length: Int) -> Paths {
  all_walks(rules, length).filter((path, _) => not breaks_a_rule(rules, path))
}

fn first_empty_step(rules: Rules) -> Int? {
  for time in 0..=rules.length {
    if survivors(rules, time).is_empty() { return time }
  }

  none
}

// Rules are made from a seed, with every number near the others. Rules with independent numbers
// would nearly all die at the start.
fn small_rules(edit rng: random.Rng) -> Rules {
  length = rng.between(0, 6)
  steps = small_steps(edit rng, 1)
  checkpoints = List.filled_by(rng.below(3), _ => {
    Checkpoint { step: rng.between(0, length), target: small_target(edit rng) }
  })

  Rules {
    steps,
    length,
    start: rng.between(-1, 1),
    lower: small_limit(edit rng, length, -4, 0),
    upper: small_limit(edit rng, length, 0, 5),
    checkpoints,
    end: small_target(edit rng),
    lead_changes: if rng.below(3) == 0 { rng.between(0, 2) } else { none },
    peak: if rng.below(3) == 0 { rng.between(0, 3) } else { none },
  }
}

// Returns a size that has weight, and from `fewest` to 2 others.
fn small_steps(edit rng: random.Rng, fewest: Int) -> List<Step> {
  var steps: List<Step> = [Step { size: rng.between(0, 2), weight: rng.between(1, 2) }]
  for _ in 0..rng.between(fewest, 2) {
    steps.push(Step { size: rng.between(-2, 1), weight: rng.between(0, 2) })
  }

  rng.shuffle(edit steps)
  steps
}

// Early starts and short strides are likelier, so that periods often meet.
fn small_period(edit rng: random.Rng, length: Int) -> Period {
  first = min(rng.between(1, length + 2), rng.between(1, length + 2))
  Period {
    kind: if rng.below(3) == 0 { :instead } else { :on_top },
    steps: small_steps(edit rng, 0),
    first,
    last: if rng.below(2) == 0 { first + rng.between(0, 4) } else { none },
    stride: min(rng.between(1, 3), rng.between(1, 3)),
  }
}

// Half of these have no periods.
fn small_calendar(edit rng: random.Rng) -> Rules {
  var rules = small_rules(edit rng)
  if rng.below(2) == 0 {
    rules.periods = List.filled_by(rng.between(1, 4), _ => small_period(edit rng, rules.length))
  }

  while is_too_heavy(rules) { _ = rules.periods.pop() }
  rules
}

// The tests try every ticket, so a calendar may have no more than the heaviest rules without one.
fn is_too_heavy(rules: Rules) -> Bool {
  var whole = 1
  for step in 1..=rules.length {
    whole *= choices(rules, step).sum(choice => choice.weight)
    if whole > 6.pow(6) { return true }
  }

  false
}

fn small_limit(edit rng: random.Rng, length: Int, low: Int, high: Int) -> Limit {
  match rng.below(4) {
    0 => :fixed(rng.between(low, high))
    1 => :moving(List.filled_by(length + 1, _ => rng.between(low, high)))
    else => :unlimited
  }
}

fn small_target(edit rng: random.Rng) -> Target {
  match rng.below(7) {
    0 => :exactly(rng.between(-2, 2))
    1 => :at_least(rng.between(-3, 1))
    2 => :at_most(rng.between(-1, 3))
    3 => :between(rng.between(-3, 1), rng.between(0, 3))
    else => :anywhere
  }
}

test "the count, the chance and the step of dying out are the model's" (seed: u64) {
  var rng = random.new(seed)
  for _ in 0..20 {
    rules = small_calendar(edit rng)
    if first_empty_step(rules) is some(step) {
      expect Sampler(rules) fails DiedOut { step, hopeless_at: none }
      continue
    }

    sampler = Sampler(rules)
    part = survivors(rules, rules.length).values().sum()
    whole = all_walks(rules, rules.length).values().sum()
    expect sampler.total_weight() == nat(part)
    expect sampler.chance().numerator == nat(part / part.gcd(whole))
    expect sampler.chance().denominator == nat(whole / part.gcd(whole))
  }
}

test "each path that qualifies holds as many tickets as its weight" (seed: u64) {
  var rng = random.new(seed)
  for _ in 0..8 {
    rules = small_calendar(edit rng)
    expected = survivors(rules, rules.length)
    if expected.is_empty() { continue }

    sampler = Sampler(rules)
    total = expected.values().sum()
    var held = Paths()
    for ticket in 0..total { held.increment(sampler.path_for(nat(ticket)) else []) }
    expect held == expected
    expect sampler.path_for(nat(total)) is none
  }
}

// Lists each size once, at the first place where it has some weight.
fn joined(steps: [Step]) -> List<Step> {
  var found = List<Step>()
  for step in steps.filter(step => step.weight > 0) {
    if found.any(earlier => earlier.size == step.size) { continue }
    weight = steps.filter(same => same.size == step.size).sum(same => same.weight)
    found.push(Step { size: step.size, weight })
  }

  found
}

test "a repeated size is just like one that's listed once, ticket for ticket" (seed: u64) {
  var rng = random.new(seed)
  for _ in 0..20 {
    rules = small_calendar(edit rng)
    if first_empty_step(rules) is not none { continue }

    periods = rules.periods.map(period => Period { ..period, steps: joined(period.steps) })
    (repeated, once) =
      (Sampler(rules), Sampler(Rules { ..rules, steps: joined(rules.steps), periods }))
    total = survivors(rules, rules.length).values().sum()
    for _ in 0..30 {
      ticket = nat(rng.below(total))
      expect repeated.path_for(ticket) == once.path_for(ticket)
    }

    var twin = copy rng
    expect repeated.draw(edit rng) == once.draw(edit twin)
  }
}

// Returns the beginning of some walk, which may break the rules. Now and then one position is
// moved, or there are too many.
fn small_so_far(rules: Rules, edit rng: random.Rng) -> List<Int> {
  size = rng.between(0, rules.length + 1)
  walks = match rng.below(3) {
    0 => all_walks(rules, rules.length)
    1 => survivors(rules, max(size - 1, 0))
    else => survivors(rules, rules.length)
  }

  var so_far = copy walks.keys()[rng.below(walks.size)][..size]
  if size > 0 and rng.below(5) == 0 { so_far[rng.below(size)] += rng.between(-2, 2) }
  if size > rules.length and rng.below(3) == 0 { so_far.push(so_far[size - 1]) }
  so_far
}

fn first_empty_step_from(rules: Rules, so_far: [Int]) -> Int? {
  for time in 0..=rules.length {
    if not survivors(rules, time).any((path, _) => path.starts_with(so_far.first_items(time + 1))) {
      return time
    }
  }

  if so_far.size > rules.length + 1 { rules.length + 1 } else { none }
}

fn first_hopeless_step(rules: Rules, so_far: [Int]) -> Int? {
  paths = survivors(rules, rules.length)
  for step in 0..so_far.size {
    if not paths.any((path, _) => path.starts_with(so_far[..step + 1])) { return step }
  }

  none
}

// The same rules, on a calendar that forces the moves so far. Its paths are the ways to finish, and
// have their weights, so the tests above show that a plain draw from it is exact.
fn forced(rules: Rules, so_far: [Int]) -> Rules {
  var pinned = copy rules
  for step in 1..so_far.size {
    steps: List<Step> = [Step { size: so_far[step] - so_far[step - 1] }]
    pinned.periods.push(Period { kind: :instead, steps, first: step, last: step })
  }

  pinned
}

test "one sampler goes on from any positions, or dies out at the model's step" (seed: u64) {
  var rng = random.new(seed)
  for _ in 0..10 {
    rules = small_calendar(edit rng)
    if first_empty_step(rules) is not none { continue }

    sampler = Sampler(rules)
    for _ in 0..8 {
      so_far = small_so_far(rules, edit rng)
      if first_empty_step_from(rules, so_far) is some(step) {
        hopeless_at = first_hopeless_step(rules, so_far)
        expect sampler.draw_from(so_far, edit rng) fails DiedOut { step, hopeless_at }
        continue
      }

      var twin = copy rng
      path = sampler.draw_from(so_far, edit rng)
      expect path.starts_with(so_far) and survivors(rules, rules.length).has(path)
      expect path == Sampler(forced(rules, so_far)).draw(edit twin)
      expect rng.next() == twin.next()
    }
  }
}

type Fate = finishes | wrong_start | breaks_midway | doomed | too_long

// Without this, the test above could pass on positions that all have the same fate.
test "the drawn positions so far often meet each fate" {
  var rng = random.new(1), met = Map<Fate, Int>()
  for _ in 0..3000 {
    rules = small_calendar(edit rng)
    if first_empty_step(rules) is not none { continue }

    so_far = small_so_far(rules, edit rng)
    met.increment(match first_empty_step_from(rules, so_far) {
      none => :finishes
      some(0) => :wrong_start
      some(step) if step > rules.length => :too_long
      some(step) if step >= so_far.size => :doomed
      some(_) => :breaks_midway
    })
  }

  expect met.size == Fate.all.size and met.values().all(count => count >= 25)
}

// No machine has the memory or the time to do something for each step of a walk this long.
type HugeLength = Int where 1 << 40 <= it < 1 << 48

test "steps that no walk reaches cost nothing, whatever they ask" (seed: u64, length: HugeLength) {
  var rng = random.new(seed)
  for _ in 0..20 {
    // A moving limit would have to be as long as the walk.
    var rules = small_calendar(edit rng)
    if rules.lower is :moving(_) { rules.lower = :fixed(rng.between(-4, 0)) }
    if rules.upper is :moving(_) { rules.upper = :fixed(rng.between(0, 5)) }

    // What's owed at the last step would move with it.
    step = first_empty_step(rules) else continue
    if step == rules.length { continue }

    rules.length = length
    rules.checkpoints.push(Checkpoint {
      step: rng.between(step, length),
      target: small_target(edit rng),
    })

    expect Sampler(rules) fails DiedOut { step, hopeless_at: none }
  }
}

test "multiplying one period's weights by ten changes no chance" (seed: u64) {
  var rng = random.new(seed)
  for _ in 0..20 {
    rules = small_calendar(edit rng)
    if rules.periods.is_empty() or first_empty_step(rules) is not none { continue }

    var scaled = copy rules
    for edit step in scaled.periods[rng.below(rules.periods.size)].steps { step.weight *= 10 }
    expect Sampler(scaled).chance() == Sampler(rules).chance()
  }
}

// Without this, the tests above could pass on calendars that do nothing.
test "the drawn calendars often have paths, and periods that meet at a step" {
  var rng = random.new(1), met = Map<(PeriodKind, PeriodKind), Int>()
  for _ in 0..2000 {
    rules = small_calendar(edit rng)
    if first_empty_step(rules) is not none { continue }

    for step in 1..=rules.length {
      covering = rules.periods.filter(period => covers(period, step))
      if covering is [one, other, ..] { met.increment((one.kind, other.kind)) }
    }
  }

  expect met.size == 4 and met.values().all(count => count >= 25)
}
