// Lists the moves at a step, in the order that tickets go to them. None of this is compiled.

part proofs/listing

import ./meaning {
  covers, is_move, is_valid, is_valid_period, longest, move_weight, size_weight, weight_under,
}
import ./rules { Period, Rules, Step }

// A move, with no limit on its size or its weight.
pub spec data SpecMove { size: Int, weight: Int }

pub spec fn moves_at(rules: Rules, step: Int) -> [SpecMove] {
  claim have_weights(result)

  moves_under(rules.steps, rules.periods, step)
}

// No size is among a step's moves twice, so a step costs only as much as its different sizes.
pub proof fn moves_all_differ(rules: Rules, step: Int) { claim all_differ(moves_at(rules, step)) }

// The list has just the moves that the calendar allows at that step, with the weights that it
// gives.
pub proof fn moves_are_listed(rules: Rules, step: Int, size: Int) {
  require is_valid(rules)
  claim listed_weight(moves_at(rules, step), size) == move_weight(rules, step, size)
  claim is_move(rules, step, size) == any move in moves_at(rules, step) { move.size == size }

  periods_give_weights(rules.steps, rules.periods, step, size)
}

pub spec fn moves_under(usual: [Step], periods: [Period], step: Int) -> [SpecMove] {
  claim have_weights(result) and all_differ(result)

  period = periods.last() else return distinct_moves(usual)
  before = moves_under(usual, periods[..periods.size - 1], step)
  if covers(period, step) { changed_by(period, before) } else { before }
}

pub spec fn changed_by(period: Period, moves: [SpecMove]) -> [SpecMove] {
  match period.kind {
    :instead => distinct_moves(period.steps)
    :on_top => sums(moves, distinct_moves(period.steps))
  }
}

// Each different sum of a move and an extra one, in the order that they first turn up.
pub spec fn sums(moves: [SpecMove], extras: [SpecMove]) -> [SpecMove] {
  claim all_differ(result)
  claim if have_weights(moves) and have_weights(extras) { have_weights(result) }

  extra = extras.last() else return []
  with_sums(sums(moves, extras[..extras.size - 1]), moves, extra)
}

pub spec fn with_sums(found: [SpecMove], moves: [SpecMove], extra: SpecMove) -> [SpecMove] {
  claim if all_differ(found) { all_differ(result) }
  claim if have_weights(found) and have_weights(moves) and extra.weight > 0 { have_weights(result) }

  move = moves.last() else return found
  with_move(with_sums(found, moves[..moves.size - 1], extra), sum_of(move, extra))
}

pub spec fn sum_of(move: SpecMove, extra: SpecMove) -> SpecMove {
  SpecMove { size: move.size + extra.size, weight: move.weight * extra.weight }
}

pub spec fn with_move(found: [SpecMove], move: SpecMove) -> [SpecMove] {
  at = found.find_where(each => each.size == move.size) else return found + [move]
  found.with_item_at(at, SpecMove { size: move.size, weight: found[at].weight + move.weight })
}

// Each different size, at the first place where it has some weight, with its weights added up.
pub spec fn distinct_moves(steps: [Step]) -> [SpecMove] {
  claim have_weights(result) and all_differ(result)

  last = steps.last() else return []
  before = distinct_moves(steps[..steps.size - 1])
  if last.weight > 0 {
    with_move(before, SpecMove { size: last.size, weight: last.weight })
  } else {
    before
  }
}

pub spec fn have_weights(moves: [SpecMove]) -> Bool {
  every move in moves { move.weight > 0 }
}

pub spec fn all_differ(moves: [SpecMove]) -> Bool {
  every at, move in moves {
    every earlier in 0..at { moves[earlier].size != move.size }
  }
}

// The weight of a move of this size, or 0 if there's none.
pub spec fn listed_weight(moves: [SpecMove], size: Int) -> Int {
  moves.sum(move => if move.size == size { move.weight } else { 0 })
}
