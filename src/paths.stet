// Goes forward through the counts, to find the path that holds a ticket.

import big { Nat }

import ./counts { Counts, share_is_weight }
import ./course { State }
import ./listing { moves_at }
import ./meaning { finishes, qualifies, qualifying_weight, weight_after, weight_through }
import ./tickets { finish, holder, holder_from }

// Returns the positions of the path that holds this ticket. The tickets are the numbers below the
// total, and each path holds as many as its weight.
pub fn path_for(counts: Counts, take ticket: Nat) -> List<Int> {
  proved require ticket.value() < qualifying_weight(counts.course.rules)
  claim qualifies(counts.course.rules, result)
  claim result == holder(counts.course.rules, (old ticket).value())

  start = counts.course.start() else panic("a course that was counted has a start")
  path_from(counts, [start.position], start, ticket)
}

// Finishes a path, which has led to `reached`, with the completion that holds this ticket.
pub fn path_from(
  counts: Counts,
  take path: List<Int>,
  reached: State,
  take ticket: Nat,
) -> List<Int> {
  spec rules = counts.course.rules
  spec chosen = holder_from(rules, old path, (old ticket).value())

  proved require counts.lists(path, reached)
    and ticket.value() < weight_after(counts.course.rules, path)
  claim finishes(rules, old path, result) and result == chosen

  var state = reached
  while path.size <= counts.course.rules.length {
    // The path has broken no rule, and the ticket is one of its completions'.
    invariant counts.lists(path, state) and ticket.value() < weight_after(rules, path)

    // What's left of the ticket still leads to the same path.
    invariant finish(rules, path, moves_at(rules, path.size), ticket.value()) == chosen

    (state, ticket) = choose_move(counts, path, state, ticket)
    path.push(state.position)
  }

  path
}

// The moves divide a state's tickets among them, each taking its weight times the completions that
// it leads to. Returns the state after the move that has this ticket, and a ticket for that state.
fn choose_move(counts: Counts, path: [Int], state: State, take ticket: Nat) -> (State, Nat) {
  spec rules = counts.course.rules
  spec chosen = finish(rules, path, moves_at(rules, path.size), (old ticket).value())
  spec longer = path + [result.0.position]

  proved require counts.lists(path, state) and path.size <= counts.course.rules.length
  proved require ticket.value() < weight_after(counts.course.rules, path)
  claim counts.lists(longer, result.0) and result.1.value() < weight_after(rules, longer)
  claim finish(rules, longer, moves_at(rules, longer.size), result.1.value()) == chosen

  later = counts.layers[path.size]
  spec choices = moves_at(rules, path.size)
  for at, move in counts.schedule.at(path.size) {
    invariant ticket.value() < weight_through(rules, path, choices[at..])
    invariant finish(rules, path, choices[at..], ticket.value()) == chosen

    proof share_is_weight(counts, path, state, move.exact())
    prove choices[at..][1..] == choices[at + 1..]
    next = counts.course.advance(path.size - 1, state, move) else continue
    count = later.get(next) else continue
    if ticket.checked_sub(count.mul(move.weight)) is some(rest) {
      ticket = rest
      continue
    }

    // Each of the next state's tickets stands for `move.weight` of this one's.
    division = ticket.div_rem(move.weight) else panic("a move has weight")
    return (next, division.quotient)
  }

  panic("a ticket is below its state's count")
}
