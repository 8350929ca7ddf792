// The moves that a walk can choose from at one step.

import big { Nat }

import ./listing {
  SpecMove, are_between, distinct_moves, distinct_moves_are_between, sums, with_sums,
}
import ./rules { Step }
import ./span { Distance, most_periods, move_limit }

pub data Move { size: Distance, weight: Nat }

pub spec fn Move.exact(self) -> SpecMove { SpecMove { size: @size, weight: @weight.value() } }

pub spec fn exact(moves: [Move]) -> [SpecMove] { moves.map(move => move.exact()) }

pub spec fn are_within(moves: [Move], limit: Int) -> Bool {
  are_between(exact(moves), -limit, limit)
}

// Returns a move for each different size that has some weight, with the total of its weights.
// They're in the order that the sizes first have weight.
pub fn joined(steps: [Step]) -> List<Move> {
  claim exact(result) == distinct_moves(steps) and are_within(result, move_limit(0))

  proof distinct_moves_are_between(steps, -move_limit(0), move_limit(0))
  var weights = Map<Distance, Nat>()
  for done, step in steps {
    invariant entries(weights) == distinct_moves(steps[..done])

    if step.weight <= 0 { continue }

    edit weight = weights.get_or_insert(step.size, Nat.zero())
    weight = weight.add(step.big_weight())
  }

  weights.map((size, weight) => Move { size, weight })
}

// Returns each different sum of a move and an extra one, with the total weight of the pairs that
// make it. Joining them here keeps the next period's work to the number of different moves.
pub fn stacked(moves: [Move], extras: [Move]) -> List<Move> {
  proved require are_within(moves, move_limit(most_periods - 1))
  proved require are_within(extras, move_limit(0))
  claim exact(result) == sums(exact(moves), exact(extras))

  var weights = Map<Distance, Nat>()
  for done, extra in extras {
    invariant entries(weights) == sums(exact(moves), exact(extras)[..done])

    spec found = entries(weights)
    for at, move in moves {
      invariant entries(weights) == with_sums(found, exact(moves)[..at], extra.exact())

      edit weight = weights.get_or_insert(move.size + extra.size, Nat.zero())
      weight = weight.add(move.weight.mul(extra.weight))
    }
  }

  weights.map((size, weight) => Move { size, weight })
}

spec fn entries(weights: Map<Distance, Nat>) -> [SpecMove] {
  weights.entry_list().map(entry => SpecMove { size: entry.key, weight: entry.value.value() })
}

pub fn total_weight(moves: [Move]) -> Nat {
  claim result.value() == exact(moves).sum(move => move.weight)

  var total = Nat.zero()
  for move in moves { total = total.add(move.weight) }

  total
}
