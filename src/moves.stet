// The moves that a walk can choose from at one step.

import big { Nat }

import ./listing { SpecMove, are_between, sums, usable, with_sums }
import ./rules { Step }

// A move may be too large for an Int, and still go from one Int to another. This has room for a
// size from each period, however many there are.
pub type Distance = i128 where -(1 << 120) <= it <= 1 << 120

pub data Move { size: Distance, weight: Nat }

pub spec fn Move.exact(self) -> SpecMove { SpecMove { size: @size, weight: @weight.value() } }

pub spec fn exact(moves: [Move]) -> [SpecMove] { moves.map(move => move.exact()) }

// Returns a move for each size that has some weight. A size that's listed twice gives two, since
// joining them would change the paths that seeds give.
pub fn listed(steps: [Step]) -> List<Move> {
  claim exact(result) == usable(steps)

  var moves = List<Move>()
  for step in steps {
    if step.weight > 0 {
      moves.push(Move { size: step.size, weight: step.big_weight() })
    }
  }

  moves
}

// Returns each different sum of a move and an extra size, with the total weight of the pairs that
// make it. Joining them here keeps the next period's work to the number of different moves.
pub fn stacked(moves: [Move], extras: [Step]) -> List<Move> {
  proved require are_between(exact(moves), -(1 << 119), 1 << 119)
  claim exact(result) == sums(exact(moves), extras)

  var weights = Map<Distance, Nat>()
  for done, extra in extras {
    invariant entries(weights) == sums(exact(moves), extras[..done])

    if extra.weight <= 0 { continue }

    factor = extra.big_weight()
    spec found = entries(weights)
    for at, move in moves {
      invariant entries(weights) == with_sums(found, exact(moves)[..at], extra)

      edit weight = weights.get_or_insert(move.size + extra.size, Nat.zero())
      weight = weight.add(move.weight.mul(factor))
    }
  }

  weights.map((size, weight) => Move { size, weight })
}

spec fn entries(weights: Map<Distance, Nat>) -> [SpecMove] {
  weights.entry_list().map(entry => SpecMove { size: entry.key, weight: entry.value.value() })
}

pub fn total_weight(moves: [Move]) -> Nat {
  claim result.value() == exact(moves).sum(move => move.weight)

  var total = Nat.zero()
  for move in moves { total = total.add(move.weight) }

  total
}
