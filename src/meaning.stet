// What the rules mean, said of whole paths. The package's claims are written in these terms. None
// of this is compiled, and none of it calls the code that it judges.

import ./listing { SpecMove, moves_at }
import ./rules { BadRules, Limit, Period, PeriodFault, Rules, Step, Target }

// Whether the rules make sense, though they may be impossible to meet.
pub spec fn is_valid(rules: Rules) -> Bool {
  0 <= rules.length < Size.max_items()
    and (any step in rules.steps { step.weight > 0 })
    and (every step in rules.steps { step.weight >= 0 })
    and (every step in rules.steps {
      if step.weight > 0 { fits_int(rules.start + rules.length * step.size) }
    })
    and (if rules.lower is :moving(values) { values.size == rules.length + 1 })
    and (if rules.upper is :moving(values) { values.size == rules.length + 1 })
    and (every checkpoint in rules.checkpoints { 0 <= checkpoint.step <= rules.length })
    and (if rules.lead_changes is some(count) { count >= 0 })
    and (every period in rules.periods { is_valid_period(period) })
    and is_within_int(rules, rules.periods)
}

pub spec fn is_valid_period(period: Period) -> Bool {
  period.first >= 1
    and period.stride >= 1
    and (if period.last is some(last) { last >= period.first })
    and (any step in period.steps { step.weight > 0 })
    and (every step in period.steps { step.weight >= 0 })
}

// Whether the rules really have this fault. They may have others too.
pub spec fn has_fault(rules: Rules, fault: BadRules) -> Bool {
  match fault {
    :bad_length(length) => length == rules.length and not 0 <= length < Size.max_items()
    :no_steps => every step in rules.steps { step.weight <= 0 }
    :negative_weight(step) => rules.steps.has(step) and step.weight < 0
    :position_overflow(step) => rules.steps.has(step)
      and step.weight > 0
      and not fits_int(rules.start + rules.length * step.size)
    :wrong_limit_size(size) =>
      size != rules.length + 1 and (has_size(rules.lower, size) or has_size(rules.upper, size))
    :checkpoint_outside_walk(step) => not 0 <= step <= rules.length
      and any checkpoint in rules.checkpoints { checkpoint.step == step }
    :negative_lead_changes(count) => rules.lead_changes == some(count) and count < 0
    :bad_period(index, period_fault) =>
      rules.periods.get(index) is some(period) and has_period_fault(period, period_fault)
    :period_overflow(index) => 0 <= index < rules.periods.size
      and is_within_int(rules, rules.periods[..index])
      and not is_within_int(rules, rules.periods[..index + 1])
  }
}

pub spec fn has_period_fault(period: Period, fault: PeriodFault) -> Bool {
  match fault {
    :bad_first(first) => first == period.first and first < 1
    :bad_stride(stride) => stride == period.stride and stride < 1
    :last_before_first(last) => period.last == some(last) and last < period.first
    :no_steps => every step in period.steps { step.weight <= 0 }
    :negative_weight(step) => period.steps.has(step) and step.weight < 0
  }
}

spec fn has_size(limit: Limit, size: Int) -> Bool {
  limit is :moving(values) and values.size == size
}

pub spec fn fits_int(number: Int) -> Bool { Int.min_value() <= number <= Int.max_value() }

// README's cautious rule for overflow, for a calendar of these periods.
pub spec fn is_within_int(rules: Rules, periods: [Period]) -> Bool {
  fits_int(rules.start + farthest(rules.steps, periods, rules.length, 1))
    and fits_int(rules.start - farthest(rules.steps, periods, rules.length, -1))
}

// How far a walk would go in one direction, which is 1 or -1, if at each of `time` steps it took
// the longest usual size and also the longest size of every period that covers the step.
pub spec fn farthest(usual: [Step], periods: [Period], time: Int, direction: Int) -> Int {
  time * longest(usual, direction)
    + periods.sum(period => times_covered(period, time) * longest(period.steps, direction))
}

// It's 0 if no size that has weight goes that way.
pub spec fn longest(steps: [Step], direction: Int) -> Int {
  claim result >= 0
  claim if direction == 1 or direction == -1 { result <= 1 << 63 }
  claim every step in steps {
    if step.weight > 0 { direction * step.size <= result }
  }

  step = steps.last() else return 0
  others = longest(steps[..steps.size - 1], direction)
  if step.weight > 0 { max(others, direction * step.size) } else { others }
}

// How many of the first `time` steps a period covers.
pub spec fn times_covered(period: Period, time: Int) -> Int {
  claim 0 <= result <= max(time, 0)

  if time <= 0 { return 0 }
  times_covered(period, time - 1) + if covers(period, time) { 1 } else { 0 }
}

// Whether a path meets all of the rules.
pub spec fn qualifies(rules: Rules, path: [Int]) -> Bool {
  path.size == rules.length + 1 and survives(rules, path)
}

// Whether a path, which may be unfinished, has broken no rule so far.
pub spec fn survives(rules: Rules, path: [Int]) -> Bool {
  is_walk(rules, path)
    and (every time, position in path { allows(rules, time, position) })
    and (if rules.lead_changes is some(count) {
      lead_changes(path) <= count and if path.size > rules.length { lead_changes(path) == count }
    })
    and (if rules.peak is some(peak) {
      (every position in path { position <= peak })
        and if path.size > rules.length { path.has(peak) }
    })
}

// Whether some walk takes this many steps without breaking a rule.
pub spec fn can_last(rules: Rules, steps: Int) -> Bool { can_last_from(rules, [], steps) }

// The same, of the walks that keep to the positions so far.
pub spec fn can_last_from(rules: Rules, so_far: [Int], steps: Int) -> Bool {
  any walk: Walk { lasts(rules, so_far, steps, walk.positions) }
}

pub spec fn lasts(rules: Rules, so_far: [Int], steps: Int, path: [Int]) -> Bool {
  path.size == steps + 1 and survives(rules, path) and keeps_to(path, so_far)
}

// Whether a path has the positions so far, for as long as both go on.
pub spec fn keeps_to(path: [Int], so_far: [Int]) -> Bool {
  every time in 0..min(path.size, so_far.size) { path[time] == so_far[time] }
}

// Whether some path that qualifies begins with the positions so far.
pub spec fn can_finish(rules: Rules, so_far: [Int]) -> Bool {
  any walk: Walk { finishes(rules, so_far, walk.positions) }
}

// Whether a path qualifies, and begins with exactly the positions so far.
pub spec fn finishes(rules: Rules, so_far: [Int], path: [Int]) -> Bool {
  qualifies(rules, path) and so_far.size <= path.size and path[..so_far.size] == so_far
}

// Whether some path that qualifies is at this position after `time` steps.
pub spec fn can_pass(rules: Rules, time: Int, position: Int) -> Bool {
  0 <= time <= rules.length and any walk: Walk {
    qualifies(rules, walk.positions) and walk.positions[time] == position
  }
}

// This lets `any` range over paths of every size, and not just those that fit in memory.
pub spec data Walk { positions: List<Int> }

// Whether `step` is the first at which all possibilities have died out.
pub spec fn dies_out_at(rules: Rules, step: Int) -> Bool {
  step <= rules.length and dies_out_from(rules, [], step)
}

// The same, of the walks that keep to the positions so far. If there are too many of those, the
// step may be the one after the last.
pub spec fn dies_out_from(rules: Rules, so_far: [Int], step: Int) -> Bool {
  0 <= step <= max(rules.length, so_far.size - 1)
    and not can_last_from(rules, so_far, step)
    and every earlier in 0..step { can_last_from(rules, so_far, earlier) }
}

// Whether `step` is the least n for which no qualifying path begins with positions 0 to n.
pub spec fn is_hopeless_at(rules: Rules, so_far: [Int], step: Int) -> Bool {
  0 <= step < so_far.size
    and not can_finish(rules, so_far[..step + 1])
    and every size in 0..=step { can_finish(rules, so_far[..size]) }
}

// Whether an unconstrained walk could begin with these positions.
pub spec fn is_walk(rules: Rules, path: [Int]) -> Bool {
  1 <= path.size <= rules.length + 1
    and path[0] == rules.start
    and every time in 1..path.size { is_move(rules, time, path[time] - path[time - 1]) }
}

pub spec fn is_move(rules: Rules, step: Int, size: Int) -> Bool {
  move_weight(rules, step, size) > 0
}

// The weight of a move of this size, at a step.
pub spec fn move_weight(rules: Rules, step: Int, size: Int) -> Int {
  weight_under(rules.steps, rules.periods, step, size)
}

// The same, once these periods have applied to the usual sizes.
pub spec fn weight_under(usual: [Step], periods: [Period], step: Int, size: Int) -> Int {
  period = periods.last() else return size_weight(usual, size)
  earlier = periods[..periods.size - 1]
  if not covers(period, step) { return weight_under(usual, earlier, step, size) }

  match period.kind {
    :instead => size_weight(period.steps, size)
    :on_top => period.steps.sum(
      extra => extra.weight * weight_under(usual, earlier, step, size - extra.size)
    )
  }
}

pub spec fn covers(period: Period, step: Int) -> Bool {
  period.stride >= 1
    and step >= period.first
    and (if period.last is some(last) { step <= last })
    and (step - period.first) % period.stride == 0
}

// Whether the limits, the checkpoints and the end let a walk be here after `time` steps.
pub spec fn allows(rules: Rules, time: Int, position: Int) -> Bool {
  is_within_limits(rules, time, position)
    and (every checkpoint in rules.checkpoints {
      if checkpoint.step == time { hits(checkpoint.target, position) }
    })
    and (if time == rules.length { hits(rules.end, position) })
}

pub spec fn is_within_limits(rules: Rules, time: Int, position: Int) -> Bool {
  (if rules.lower is :fixed(low) { position >= low })
    and (if rules.upper is :fixed(high) { position <= high })
    and (if rules.lower is :moving(lows) { 0 <= time < lows.size and position >= lows[time] })
    and (if rules.upper is :moving(highs) { 0 <= time < highs.size and position <= highs[time] })
}

pub spec fn hits(target: Target, position: Int) -> Bool {
  match target {
    :anywhere => true
    :exactly(wanted) => position == wanted
    :at_least(low) => position >= low
    :at_most(high) => position <= high
    :between(low, high) => low <= position <= high
  }
}

// The side that was last ahead, as 1 or -1, or 0 if neither has been.
pub spec fn leader(path: [Int]) -> Int {
  claim -1 <= result <= 1

  last = path.last() else return 0
  if last > 0 { 1 } else if last < 0 { -1 } else { leader(path[..path.size - 1]) }
}

pub spec fn lead_changes(path: [Int]) -> Int {
  claim result >= 0

  if path.size == 0 { return 0 }
  before = path[..path.size - 1]
  lead_changes(before) + if leader(before) != 0 and leader(path) != leader(before) { 1 } else { 0 }
}

// The product of the weights of a path's moves, each at its own step.
pub spec fn path_weight(rules: Rules, path: [Int]) -> Int { weight_from(rules, path, 1) }

// That product, for the moves from this step on.
pub spec fn weight_from(rules: Rules, path: [Int], step: Int) -> Int {
  decreases max(path.size - step, 0)

  if not 1 <= step < path.size { return 1 }
  move_weight(rules, step, path[step] - path[step - 1]) * weight_from(rules, path, step + 1)
}

// The weight of a step of this size, which may be listed more than once.
pub spec fn size_weight(steps: [Step], size: Int) -> Int {
  steps.sum(step => if step.size == size { step.weight } else { 0 })
}

// The total weight of the paths that qualify.
pub spec fn qualifying_weight(rules: Rules) -> Int { weight_after(rules, [rules.start]) }

// Tries every way to finish a path, and adds up the products of the remaining moves' weights for
// those that qualify.
pub spec fn weight_after(rules: Rules, path: [Int]) -> Int {
  decreases (max(rules.length + 1 - path.size, 0), 1, 0)

  if path.size > rules.length {
    return if qualifies(rules, path) { 1 } else { 0 }
  }

  weight_through(rules, path, moves_at(rules, path.size))
}

// The part of that weight whose next move is one of these.
pub spec fn weight_through(rules: Rules, path: [Int], moves: [SpecMove]) -> Int {
  decreases (max(rules.length + 1 - path.size, 0), 0, moves.size)

  if moves.size == 0 or path.size > rules.length { return 0 }
  moves[0].weight * weight_after(rules, extended(path, moves[0]))
    + weight_through(rules, path, moves[1..])
}

// The total weight of all walks, whether or not they qualify.
pub spec fn overall_weight(rules: Rules) -> Int { weight_between(rules, 0, rules.length) }

// The product of each step's total weight, for the steps after `from`, up to and including `to`.
pub spec fn weight_between(rules: Rules, from: Int, to: Int) -> Int {
  decreases max(to - from, 0)

  if from >= to { return 1 }
  moves_at(rules, from + 1).sum(move => move.weight) * weight_between(rules, from + 1, to)
}

// A path with one more move.
pub spec fn extended(path: [Int], move: SpecMove) -> [Int] {
  path + [(path.last() else 0) + move.size]
}
