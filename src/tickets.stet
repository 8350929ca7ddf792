// How the tickets are shared among the paths, and why that's fair. None of this is compiled.

part proofs/tickets

import ./meaning {
  Walk, can_last, extended, is_step, is_valid, path_weight, qualifies, qualifying_weight,
  size_weight, weight_after, weight_through,
}
import ./rules { Rules, Step }

// The path that holds a ticket.
pub spec fn holder(rules: Rules, ticket: Int) -> [Int] {
  finish(rules, [rules.start], rules.steps, ticket)
}

// Finishes a path with the completion that holds a ticket, among those that begin with one of these
// steps.
pub spec fn finish(rules: Rules, path: [Int], steps: [Step], ticket: Int) -> [Int] {
  decreases (max(rules.length + 1 - path.size, 0), steps.size)

  if steps.size == 0 or path.size > rules.length { return path }
  longer = extended(path, steps[0])
  share = steps[0].weight * weight_after(rules, longer)
  if steps[0].weight > 0 and ticket < share {
    finish(rules, longer, rules.steps, ticket / steps[0].weight)
  } else {
    finish(rules, path, steps[1..], ticket - share)
  }
}

// A path that qualifies holds as many tickets as the product of its step weights, which is at least
// one. Any other holds none.
pub proof fn tickets_are_fair(rules: Rules, path: [Int]) {
  require is_valid(rules)
  claim range_list(0, qualifying_weight(rules)).count(ticket => holder(rules, ticket) == path)
    == if qualifies(rules, path) { path_weight(rules, path) } else { 0 }
  claim if qualifies(rules, path) { 0 < path_weight(rules, path) <= qualifying_weight(rules) }

  weights_are_not_negative(rules, [rules.start], rules.steps)
  tally_after(rules, [rules.start], path)
  tally_is_count(rules, path, qualifying_weight(rules))
  if qualifies(rules, path) { walk_has_weight(rules, path, 0) }
}

pub proof fn some_path_has_a_ticket(rules: Rules) {
  require is_valid(rules), can_last(rules, rules.length)
  claim qualifying_weight(rules) > 0

  prove every walk: Walk {
    if qualifies(rules, walk.positions) { qualifying_weight(rules) > 0 }
  } by {
    tickets_are_fair(rules, walk.positions)
  }
}
