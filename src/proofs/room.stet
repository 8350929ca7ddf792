// Why the cautious rule for overflow keeps every walk within an Int.

import ../listing {
  are_between, distinct_moves, distinct_moves_are_between, moves_are_listed, moves_under,
  sums_are_between,
}
import ../meaning { covers, farthest, fits_int, is_valid, is_walk, longest }
import ../rules { Period, Rules, Step }

// How much one step adds to `farthest`.
spec fn gain(usual: [Step], periods: [Period], step: Int, direction: Int) -> Int {
  claim result >= 0

  period = periods.last() else return longest(usual, direction)
  gain(usual, periods[..periods.size - 1], step, direction)
    + if covers(period, step) { longest(period.steps, direction) } else { 0 }
}

proof fn step_adds_gain(usual: [Step], periods: [Period], step: Int, direction: Int) {
  require step >= 1
  decreases periods.size
  claim farthest(usual, periods, step, direction)
    == farthest(usual, periods, step - 1, direction) + gain(usual, periods, step, direction)

  if periods.size > 0 {
    step_adds_gain(usual, periods[..periods.size - 1], step, direction)
  }
}

proof fn farthest_grows(usual: [Step], periods: [Period], time: Int, later: Int, direction: Int) {
  require 0 <= time <= later
  decreases later - time
  claim farthest(usual, periods, time, direction) <= farthest(usual, periods, later, direction)

  if time < later { farthest_grows(usual, periods, time, later - 1, direction) }
}

proof fn moves_are_within_gain(usual: [Step], periods: [Period], step: Int) {
  decreases periods.size
  claim are_between(
    moves_under(usual, periods, step),
    -gain(usual, periods, step, -1),
    gain(usual, periods, step, 1),
  )

  distinct_moves_are_between(usual, -longest(usual, -1), longest(usual, 1))
  if periods.last() is some(period) {
    earlier = periods[..periods.size - 1]
    moves_are_within_gain(usual, earlier, step)
    (low, high) = (-gain(usual, earlier, step, -1), gain(usual, earlier, step, 1))
    (least, most) = (-longest(period.steps, -1), longest(period.steps, 1))
    sums_are_between(
      moves_under(usual, earlier, step),
      distinct_moves(period.steps),
      low,
      high,
      least,
      most,
    )
  }
}

proof fn walk_is_within_farthest(rules: Rules, path: [Int], time: Int) {
  require is_valid(rules), is_walk(rules, path), 0 <= time < path.size
  decreases time
  claim path[time] <= rules.start + farthest(rules.steps, rules.periods, time, 1)
  claim path[time] >= rules.start - farthest(rules.steps, rules.periods, time, -1)

  if time > 0 {
    walk_is_within_farthest(rules, path, time - 1)
    moves_are_listed(rules, time, path[time] - path[time - 1])
    moves_are_within_gain(rules.steps, rules.periods, time)

    // The bound above grows by at least the move.
    step_adds_gain(rules.steps, rules.periods, time, 1)

    // So does the one below.
    step_adds_gain(rules.steps, rules.periods, time, -1)
  }
}

// Rules that are accepted have no walk that leaves an Int, so none is missing from the count.
pub proof fn walk_fits(rules: Rules, path: [Int]) {
  require is_valid(rules), is_walk(rules, path)
  claim fits_int(path[path.size - 1])

  walk_is_within_farthest(rules, path, path.size - 1)
  farthest_grows(rules.steps, rules.periods, path.size - 1, rules.length, 1)
  farthest_grows(rules.steps, rules.periods, path.size - 1, rules.length, -1)
}
