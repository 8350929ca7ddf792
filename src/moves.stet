// The moves that a walk can choose from at one step.

import big { Nat }

import ./listing { SpecMove, usable }
import ./rules { Step }

pub data Move { size: Int, weight: Nat }

pub spec fn Move.exact(self) -> SpecMove { SpecMove { size: @size, weight: @weight.value() } }

pub spec fn exact(moves: [Move]) -> [SpecMove] { moves.map(move => move.exact()) }

// Returns a move for each size that has some weight. A size that's listed twice gives two, since
// joining them would change the paths that seeds give.
pub fn listed(steps: [Step]) -> List<Move> {
  claim exact(result) == usable(steps)

  var moves = List<Move>()
  for at, step in steps {
    invariant exact(moves) == usable(steps[..at])

    if step.weight > 0 {
      moves.push(Move { size: step.size, weight: step.big_weight() })
    }
  }

  moves
}

pub fn total_weight(moves: [Move]) -> Nat {
  claim result.value() == exact(moves).sum(move => move.weight)

  var total = Nat.zero()
  for at, move in moves {
    invariant total.value() == exact(moves)[..at].sum(done => done.weight)

    total = total.add(move.weight)
  }

  total
}
