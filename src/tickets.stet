// How the tickets are shared among the paths, and why that's fair. None of this is compiled.

part proofs/tickets

import ./listing { SpecMove, have_weights, listed_weight, moves_are_listed, moves_at }
import ./meaning {
  Walk, can_last, extended, is_valid, path_weight, qualifies, qualifying_weight, weight_after,
  weight_from, weight_through,
}
import ./rules { Rules }

// The path that holds a ticket.
pub spec fn holder(rules: Rules, ticket: Int) -> [Int] {
  finish(rules, [rules.start], moves_at(rules, 1), ticket)
}

// Finishes a path with the completion that holds a ticket, among those that begin with one of these
// moves.
pub spec fn finish(rules: Rules, path: [Int], moves: [SpecMove], ticket: Int) -> [Int] {
  decreases (max(rules.length + 1 - path.size, 0), moves.size)

  if moves.size == 0 or path.size > rules.length { return path }
  longer = extended(path, moves[0])
  share = moves[0].weight * weight_after(rules, longer)
  if moves[0].weight > 0 and ticket < share {
    finish(rules, longer, moves_at(rules, longer.size), ticket / moves[0].weight)
  } else {
    finish(rules, path, moves[1..], ticket - share)
  }
}

// A path that qualifies holds as many tickets as the product of its moves' weights, which is at
// least one. Any other holds none.
pub proof fn tickets_are_fair(rules: Rules, path: [Int]) {
  require is_valid(rules)
  claim range_list(0, qualifying_weight(rules)).count(ticket => holder(rules, ticket) == path)
    == if qualifies(rules, path) { path_weight(rules, path) } else { 0 }
  claim if qualifies(rules, path) { 0 < path_weight(rules, path) <= qualifying_weight(rules) }

  weights_are_not_negative(rules, [rules.start], moves_at(rules, 1))
  tally_after(rules, [rules.start], path)
  tally_is_count(rules, path, qualifying_weight(rules))
  if qualifies(rules, path) { walk_has_weight(rules, path, 1) }
}

pub proof fn some_path_has_a_ticket(rules: Rules) {
  require is_valid(rules), can_last(rules, rules.length)
  claim qualifying_weight(rules) > 0

  prove every walk: Walk {
    if qualifies(rules, walk.positions) { qualifying_weight(rules) > 0 }
  } by {
    tickets_are_fair(rules, walk.positions)
  }
}
