// How the tickets are shared among the paths, and why that's fair. None of this is compiled.

part proofs/tickets

import ./listing { SpecMove, have_weights, listed_weight, moves_are_listed, moves_at }
import ./meaning {
  Walk, can_finish, can_last, extended, finishes, is_valid, path_weight, qualifies,
  qualifying_weight, weight_after, weight_from, weight_through,
}
import ./rules { Rules }

// The path that holds a ticket.
pub spec fn holder(rules: Rules, ticket: Int) -> [Int] { holder_from(rules, [rules.start], ticket) }

// The same, when the tickets are shared among just the ways to finish the positions so far.
pub spec fn holder_from(rules: Rules, so_far: [Int], ticket: Int) -> [Int] {
  finish(rules, so_far, moves_at(rules, so_far.size), ticket)
}

// Finishes a path with the completion that holds a ticket, among those that begin with one of these
// moves.
pub spec fn finish(rules: Rules, path: [Int], moves: [SpecMove], ticket: Int) -> [Int] {
  decreases (max(rules.length + 1 - path.size, 0), moves.size)

  if moves.size == 0 or path.size > rules.length { return path }
  longer = extended(path, moves[0])
  share = moves[0].weight * weight_after(rules, longer)
  if moves[0].weight > 0 and ticket < share {
    finish(rules, longer, moves_at(rules, longer.size), ticket / moves[0].weight)
  } else {
    finish(rules, path, moves[1..], ticket - share)
  }
}

// A path that qualifies holds as many tickets as the product of its moves' weights, which is at
// least one. Any other holds none.
pub proof fn tickets_are_fair(rules: Rules, path: [Int]) {
  require is_valid(rules)
  claim range_list(0, qualifying_weight(rules)).count(ticket => holder(rules, ticket) == path)
    == if qualifies(rules, path) { path_weight(rules, path) } else { 0 }
  claim if qualifies(rules, path) { 0 < path_weight(rules, path) <= qualifying_weight(rules) }

  finishes_are_fair(rules, [rules.start], path)
}

// Each way to finish the positions so far holds as many of their tickets as the product of its
// remaining moves' weights, which is at least one. Any other path holds none.
pub proof fn finishes_are_fair(rules: Rules, so_far: [Int], path: [Int]) {
  require is_valid(rules), 1 <= so_far.size <= rules.length + 1

  spec total = weight_after(rules, so_far)
  spec weight = weight_from(rules, path, so_far.size)

  claim range_list(0, total).count(ticket => holder_from(rules, so_far, ticket) == path)
    == if finishes(rules, so_far, path) { weight } else { 0 }
  claim if finishes(rules, so_far, path) { 0 < weight <= total }

  weights_are_not_negative(rules, so_far, moves_at(rules, so_far.size))
  tally_after(rules, so_far, path)
  tally_is_count(rules, so_far, path, total)
  if qualifies(rules, path) { walk_has_weight(rules, path, so_far.size) }
}

pub proof fn some_finish_has_a_ticket(rules: Rules, so_far: [Int]) {
  require is_valid(rules), so_far.size > 0
  claim if can_finish(rules, so_far) { weight_after(rules, so_far) > 0 }

  prove every walk: Walk {
    if finishes(rules, so_far, walk.positions) { weight_after(rules, so_far) > 0 }
  } by {
    finishes_are_fair(rules, so_far, walk.positions)
  }
}

pub proof fn some_ticket_has_a_finish(rules: Rules, so_far: [Int]) {
  require so_far.size > 0
  decreases max(rules.length + 1 - so_far.size, 0)
  claim if not can_finish(rules, so_far) { weight_after(rules, so_far) == 0 }

  if so_far.size <= rules.length and not can_finish(rules, so_far) {
    prove every move in moves_at(rules, so_far.size) {
      weight_after(rules, extended(so_far, move)) == 0
    } by {
      some_ticket_has_a_finish(rules, extended(so_far, move))
    }
  }
}
