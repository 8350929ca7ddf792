// Compares the package with the model, on drawn rules.

import random
import walks { Checkpoint, DiedOut, Period, PeriodKind, Rules, Sampler, Step }

import ./drawn { small_calendar, some_so_far, some_target }
import ./model {
  Paths, all_walks, covers, first_empty_step, first_empty_step_from, first_hopeless_step, survivors,
}
import ./samples { nat }

test "the count, the chance and the step of dying out are the model's" (seed: u64) {
  var rng = random.new(seed)
  for _ in 0..20 {
    rules = small_calendar(edit rng)
    if first_empty_step(rules) is some(step) {
      expect Sampler(rules) fails DiedOut { step, hopeless_at: none }
      continue
    }

    sampler = Sampler(rules)
    part = survivors(rules, rules.length).values().sum()
    whole = all_walks(rules, rules.length).values().sum()
    expect sampler.total_weight() == nat(part)
    expect sampler.chance().numerator == nat(part / part.gcd(whole))
    expect sampler.chance().denominator == nat(whole / part.gcd(whole))
  }
}

test "each path that qualifies holds as many tickets as its weight" (seed: u64) {
  var rng = random.new(seed)
  for _ in 0..8 {
    rules = small_calendar(edit rng)
    expected = survivors(rules, rules.length)
    if expected.is_empty() { continue }

    sampler = Sampler(rules)
    total = expected.values().sum()
    var held = Paths()
    for ticket in 0..total { held.increment(sampler.path_for(nat(ticket)) else []) }
    expect held == expected
    expect sampler.path_for(nat(total)) is none
  }
}

// Lists each size once, at the first place where it has some weight.
fn joined(steps: [Step]) -> List<Step> {
  var found = List<Step>()
  for step in steps.filter(step => step.weight > 0) {
    if found.any(earlier => earlier.size == step.size) { continue }
    weight = steps.filter(same => same.size == step.size).sum(same => same.weight)
    found.push(Step { size: step.size, weight })
  }

  found
}

test "a repeated size is just like one that's listed once, ticket for ticket" (seed: u64) {
  var rng = random.new(seed)
  for _ in 0..20 {
    rules = small_calendar(edit rng)
    if first_empty_step(rules) is not none { continue }

    periods = rules.periods.map(period => Period { ..period, steps: joined(period.steps) })
    (repeated, once) =
      (Sampler(rules), Sampler(Rules { ..rules, steps: joined(rules.steps), periods }))
    total = survivors(rules, rules.length).values().sum()
    for _ in 0..30 {
      ticket = nat(rng.below(total))
      expect repeated.path_for(ticket) == once.path_for(ticket)
    }

    var twin = copy rng
    expect repeated.draw(edit rng) == once.draw(edit twin)
  }
}

// The same rules, on a calendar that forces the moves so far. Its paths are the ways to finish, and
// have their weights, so the tests above show that a plain draw from it is exact.
fn forced(rules: Rules, so_far: [Int]) -> Rules {
  var pinned = copy rules
  for step in 1..so_far.size {
    steps: List<Step> = [Step { size: so_far[step] - so_far[step - 1] }]
    pinned.periods.push(Period { kind: :instead, steps, first: step, last: step })
  }

  pinned
}

test "one sampler goes on from any positions, or dies out at the model's step" (seed: u64) {
  var rng = random.new(seed)
  for _ in 0..10 {
    rules = small_calendar(edit rng)
    if first_empty_step(rules) is not none { continue }

    sampler = Sampler(rules)
    for _ in 0..8 {
      so_far = some_so_far(rules, edit rng)
      if first_empty_step_from(rules, so_far) is some(step) {
        hopeless_at = first_hopeless_step(rules, so_far)
        expect sampler.draw_from(so_far, edit rng) fails DiedOut { step, hopeless_at }
        continue
      }

      var twin = copy rng
      path = sampler.draw_from(so_far, edit rng)
      expect path.starts_with(so_far) and survivors(rules, rules.length).has(path)
      expect path == Sampler(forced(rules, so_far)).draw(edit twin)
      expect rng.next() == twin.next()
    }
  }
}

type Fate = finishes | wrong_start | breaks_midway | doomed | too_long

// Without this, the test above could pass on positions that all have the same fate.
test "the drawn positions so far often meet each fate" {
  var rng = random.new(1), met = Map<Fate, Int>()
  for _ in 0..3000 {
    rules = small_calendar(edit rng)
    if first_empty_step(rules) is not none { continue }

    so_far = some_so_far(rules, edit rng)
    met.increment(match first_empty_step_from(rules, so_far) {
      none => :finishes
      some(0) => :wrong_start
      some(step) if step > rules.length => :too_long
      some(step) if step >= so_far.size => :doomed
      some(_) => :breaks_midway
    })
  }

  expect met.size == Fate.all.size and met.values().all(count => count >= 25)
}

// No machine has the memory or the time to do something for each step of a walk this long.
type HugeLength = Int where 1 << 40 <= it < 1 << 48

test "walks that soon die out pay nothing for the later steps" (seed: u64, length: HugeLength) {
  var rng = random.new(seed)
  for _ in 0..20 {
    // A moving limit would have to be as long as the walk.
    var rules = small_calendar(edit rng)
    if rules.lower is :moving(_) { rules.lower = :fixed(rng.between(-4, 0)) }
    if rules.upper is :moving(_) { rules.upper = :fixed(rng.between(0, 5)) }

    // What's owed at the last step would move with it.
    step = first_empty_step(rules) else continue
    if step == rules.length { continue }

    rules.length = length
    rules.checkpoints.push(Checkpoint {
      step: rng.between(step, length),
      target: some_target(edit rng),
    })

    expect Sampler(rules) fails DiedOut { step, hopeless_at: none }
  }
}

test "multiplying one period's weights by ten changes no chance" (seed: u64) {
  var rng = random.new(seed)
  for _ in 0..20 {
    rules = small_calendar(edit rng)
    if rules.periods.is_empty() or first_empty_step(rules) is not none { continue }

    var scaled = copy rules
    for edit step in scaled.periods[rng.below(rules.periods.size)].steps { step.weight *= 10 }
    expect Sampler(scaled).chance() == Sampler(rules).chance()
  }
}

// Without this, the tests above could pass on calendars that do nothing.
test "the drawn calendars often have paths, and periods that meet at a step" {
  var rng = random.new(1), met = Map<(PeriodKind, PeriodKind), Int>()
  for _ in 0..2000 {
    rules = small_calendar(edit rng)
    if first_empty_step(rules) is not none { continue }

    for step in 1..=rules.length {
      covering = rules.periods.filter(period => covers(period, step))
      if covering is [one, other, ..] { met.increment((one.kind, other.kind)) }
    }
  }

  expect met.size == 4 and met.values().all(count => count >= 25)
}
