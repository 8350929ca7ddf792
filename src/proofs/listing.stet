// Why the list has the weights that the calendar gives, and how long its moves can be.

part of listing

proof fn distinct_moves_have_weights(steps: [Step], size: Int) {
  require every step in steps { step.weight >= 0 }
  decreases steps.size
  claim listed_weight(distinct_moves(steps), size) == size_weight(steps, size)

  if steps.size > 0 { distinct_moves_have_weights(steps[..steps.size - 1], size) }
}

proof fn with_sums_adds(found: [SpecMove], moves: [SpecMove], extra: SpecMove, size: Int) {
  decreases moves.size
  claim listed_weight(with_sums(found, moves, extra), size)
    == listed_weight(found, size) + extra.weight * listed_weight(moves, size - extra.size)

  if moves.last() is some(move) {
    before = moves[..moves.size - 1]
    with_sums_adds(found, before, extra, size)
  }
}

proof fn sums_have_weights(moves: [SpecMove], extras: [SpecMove], size: Int) {
  decreases extras.size
  claim listed_weight(sums(moves, extras), size)
    == extras.sum(extra => extra.weight * listed_weight(moves, size - extra.size))

  if extras.last() is some(extra) {
    before = extras[..extras.size - 1]
    sums_have_weights(moves, before, size)
    with_sums_adds(sums(moves, before), moves, extra, size)
  }
}

// Joining the extra sizes first changes no sum's weight.
proof fn joining_keeps_sums(moves: [SpecMove], extras: [Step], size: Int) {
  require every extra in extras { extra.weight >= 0 }
  decreases extras.size
  claim distinct_moves(extras).sum(extra => extra.weight * listed_weight(moves, size - extra.size))
    == extras.sum(extra => extra.weight * listed_weight(moves, size - extra.size))

  if extras.size > 0 { joining_keeps_sums(moves, extras[..extras.size - 1], size) }
}

proof fn periods_give_weights(usual: [Step], periods: [Period], step: Int, size: Int) {
  require every each in usual { each.weight >= 0 }
  require every period in periods { is_valid_period(period) }
  decreases periods.size
  claim listed_weight(moves_under(usual, periods, step), size)
    == weight_under(usual, periods, step, size)

  if periods.last() is some(period) {
    earlier = periods[..periods.size - 1]
    before = moves_under(usual, earlier, step)
    periods_give_weights(usual, earlier, step, size)
    distinct_moves_have_weights(period.steps, size)
    sums_have_weights(before, distinct_moves(period.steps), size)
    joining_keeps_sums(before, period.steps, size)
    prove every extra in period.steps {
      listed_weight(before, size - extra.size)
        == weight_under(usual, earlier, step, size - extra.size)
    } by {
      periods_give_weights(usual, earlier, step, size - extra.size)
    }
  }
}

pub spec fn are_between(moves: [SpecMove], low: Int, high: Int) -> Bool {
  every move in moves { low <= move.size <= high }
}

pub proof fn distinct_moves_are_between(steps: [Step], low: Int, high: Int) {
  require every step in steps {
    if step.weight > 0 { low <= step.size <= high }
  }

  decreases steps.size
  claim are_between(distinct_moves(steps), low, high)

  if steps.size > 0 {
    distinct_moves_are_between(steps[..steps.size - 1], low, high)
  }
}

proof fn with_sums_is_between(
  found: [SpecMove],
  moves: [SpecMove],
  extra: SpecMove,
  low: Int,
  high: Int,
) {
  require are_between(found, low, high), are_between(moves, low - extra.size, high - extra.size)
  decreases moves.size
  claim are_between(with_sums(found, moves, extra), low, high)

  if moves.size > 0 {
    with_sums_is_between(found, moves[..moves.size - 1], extra, low, high)
  }
}

pub proof fn sums_are_between(
  moves: [SpecMove],
  extras: [SpecMove],
  low: Int,
  high: Int,
  least: Int,
  most: Int,
) {
  require are_between(moves, low, high), are_between(extras, least, most)
  decreases extras.size
  claim are_between(sums(moves, extras), low + least, high + most)

  if extras.last() is some(extra) {
    before = extras[..extras.size - 1]
    sums_are_between(moves, before, low, high, least, most)
    with_sums_is_between(sums(moves, before), moves, extra, low + least, high + most)
  }
}
