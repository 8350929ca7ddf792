// Why the paths that qualify never outweigh all walks.

import ../listing { SpecMove, moves_at }
import ../meaning { extended, is_valid, weight_after, weight_between, weight_through }
import ../rules { Rules }

pub proof fn weight_is_bounded(rules: Rules, path: [Int]) {
  require is_valid(rules), path.size <= rules.length + 1
  decreases (rules.length + 1 - path.size, 1, 0)
  claim weight_after(rules, path) <= weight_between(rules, path.size - 1, rules.length)

  if path.size <= rules.length { share_is_bounded(rules, path, moves_at(rules, path.size)) }
}

proof fn share_is_bounded(rules: Rules, path: [Int], moves: [SpecMove]) {
  require is_valid(rules), path.size <= rules.length, every move in moves { move.weight >= 0 }
  decreases (rules.length + 1 - path.size, 0, moves.size)
  claim weight_through(rules, path, moves)
    <= moves.sum(move => move.weight) * weight_between(rules, path.size, rules.length)

  if moves.size > 0 { share_is_bounded(rules, path, moves[1..]) }
}
