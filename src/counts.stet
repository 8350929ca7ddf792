// The backward pass, which counts the completions from every state that the forward pass kept.

part proofs/counts

import big { Nat }

import ./course { Course, State, advance_follows_path, hopeful_path_survives }
import ./died_out { DiedOut }
import ./listing { SpecMove, moves_at }
import ./meaning {
  Walk, can_finish, can_last, dies_out_at, extended, finishes, qualifies, qualifying_weight,
  survives, weight_after, weight_through,
}
import ./moves { Move, exact }
import ./reach { Reach, explore, has_hopeful_states, hopeful_states_are_listed }
import ./rules { Rules }
import ./schedule { Schedule }
import ./tickets { finish, holder, holder_from, some_finish_has_a_ticket, some_ticket_has_a_finish }

// The completions from each state that a walk can be in after some number of steps. A completion
// counts as many times as the product of its moves' weights. A state that's left out has none.
type Layer = Map<State, Nat>

// `layers` has one for the start, and then one for each step.
pub type Counts {
  pub readonly course: Course,
  pub readonly schedule: Schedule,
  layers: List<Layer>,
}
  claim @schedule.follows(@course.rules, @course.rules.length)
  claim are_counted(@course, @layers, 0)
  claim @course.start() is some(start) and @layers[0].has(start)
  claim every time, layer in @layers { has_hopeful_states(@course, time, layer.keys()) }

pub fn Counts.new(take course: Course) -> Counts fails DiedOut {
  claim succeeds == can_last((old course).rules, (old course).rules.length)
  claim if fails DiedOut(died) {
    dies_out_at((old course).rules, died.step) and died.hopeless_at is none
  }

  claim if succeeds { result.course.rules == (old course).rules }

  Reach { states: reachable, schedule } = explore(course)
  length = course.rules.length

  var layers = List.filled(length + 1, Layer())
  layers[length] = last_layer(reachable[length])
  for time in reverse 0..length {
    // The layers from `time` on are done.
    invariant are_counted(course, layers, time)
    invariant every done in time..=length {
      every state in reachable[done] { layers[done].has(state) }
    }

    layers[time] =
      count_layer(course, time, reachable[time], schedule.at(time + 1), layers[time + 1])
  }

  prove every time, layer in layers { has_hopeful_states(course, time, layer.keys()) } by {
    hopeful_states_are_listed(course, reachable, time)
  }

  Counts { course, schedule, layers }
}

// Whether the counts have the state that a path leads to.
pub spec fn Counts.lists(self, path: [Int], state: State) -> Bool {
  survives(@course.rules, path)
    and @course.state_after(path) == some(state)
    and path.size <= @layers.size
    and @layers[path.size - 1].has(state)
}

// Returns the total weight of the paths that qualify.
pub fn Counts.total(self) -> Nat {
  claim result.value() == qualifying_weight(@course.rules)

  start = @course.start() else panic("a course that was counted has a start")
  proof count_is_weight(self, [@course.rules.start], start)
  @layers[0][start]
}

// Returns the total weight of the ways to finish a path that has broken no rule, and led to
// `state`.
pub fn Counts.count_after(self, path: [Int], state: State) -> Nat {
  proved require survives(@course.rules, path) and @course.state_after(path) == some(state)
  claim result.value() == weight_after(@course.rules, path)
  claim (result.value() > 0) == can_finish(@course.rules, path)
  claim if result.value() > 0 { @lists(path, state) }

  proof hopeful_path_is_counted(self, Walk { positions: path })
  proof if @lists(path, state) { count_is_weight(self, path, state) }
  proof some_ticket_has_a_finish(@course.rules, path)
  proof some_finish_has_a_ticket(@course.rules, path)
  @layers[path.size - 1].get(state) else Nat.zero()
}

// A walk that has lasted to the end has one completion, which is to stop.
fn last_layer(states: [State]) -> Layer {
  claim every state in states { result.has(state) }
  claim every _, count in result { count.value() == 1 }

  var layer = Layer()
  for state in states { layer[state] = Nat.from_u64(1) }
  layer
}

fn count_layer(course: Course, time: Int, states: [State], moves: [Move], later: Layer) -> Layer {
  require 0 <= time < course.rules.length
  proved require exact(moves) == moves_at(course.rules, time + 1)
  claim every state in states { result.has(state) }
  claim is_counted(course, time, result, later)

  var layer = Layer()
  layer.reserve(states.size)
  for state in states {
    layer[state] = completions(course, time, state, moves, later)
  }

  layer
}

fn completions(course: Course, time: Int, state: State, moves: [Move], later: Layer) -> Nat {
  require 0 <= time < course.rules.length
  proved require exact(moves) == moves_at(course.rules, time + 1)
  claim result.value() == exact(moves).sum(move => share(course, time, state, later, move))

  var total = Nat.zero()
  for at, move in moves {
    invariant total.value()
      == exact(moves)[..at].sum(done => share(course, time, state, later, done))

    if course.advance(time, state, move) is some(next) and later.get(next) is some(count) {
      total = total.add(count.mul(move.weight))
    }
  }

  total
}

// Returns the positions of the path that holds this ticket. The tickets are the numbers below the
// total, and each path holds as many as its weight.
pub fn Counts.path_for(self, take ticket: Nat) -> List<Int> {
  proved require ticket.value() < qualifying_weight(@course.rules)
  claim qualifies(@course.rules, result)
  claim result == holder(@course.rules, (old ticket).value())

  start = @course.start() else panic("a course that was counted has a start")
  @path_from([start.position], start, ticket)
}

// Finishes a path, which has led to `reached`, with the completion that holds this ticket.
pub fn Counts.path_from(self, take path: List<Int>, reached: State, take ticket: Nat) -> List<Int> {
  spec rules = @course.rules
  spec chosen = holder_from(rules, old path, (old ticket).value())

  proved require @lists(path, reached) and ticket.value() < weight_after(@course.rules, path)
  claim finishes(rules, old path, result) and result == chosen

  var state = reached
  while path.size <= @course.rules.length {
    // The path has broken no rule, and the ticket is one of its completions'.
    invariant @lists(path, state) and ticket.value() < weight_after(rules, path)

    // What's left of the ticket still leads to the same path.
    invariant finish(rules, path, moves_at(rules, path.size), ticket.value()) == chosen

    (state, ticket) = @choose_move(path, state, ticket)
    path.push(state.position)
  }

  path
}

// The moves divide a state's tickets among them, each taking its weight times the completions that
// it leads to. Returns the state after the move that has this ticket, and a ticket for that state.
fn Counts.choose_move(self, path: [Int], state: State, take ticket: Nat) -> (State, Nat) {
  spec rules = @course.rules
  spec chosen = finish(rules, path, moves_at(rules, path.size), (old ticket).value())
  spec longer = path + [result.0.position]

  proved require @lists(path, state) and path.size <= @course.rules.length
  proved require ticket.value() < weight_after(@course.rules, path)
  claim @lists(longer, result.0) and result.1.value() < weight_after(rules, longer)
  claim finish(rules, longer, moves_at(rules, longer.size), result.1.value()) == chosen

  later = @layers[path.size]
  spec choices = moves_at(rules, path.size)
  for at, move in @schedule.at(path.size) {
    invariant ticket.value() < weight_through(rules, path, choices[at..])
    invariant finish(rules, path, choices[at..], ticket.value()) == chosen

    proof share_is_weight(self, path, state, move.exact())
    prove choices[at..][1..] == choices[at + 1..]
    next = @course.advance(path.size - 1, state, move) else continue
    count = later.get(next) else continue
    if ticket.checked_sub(count.mul(move.weight)) is some(rest) {
      ticket = rest
      continue
    }

    // Each of the next state's tickets stands for `move.weight` of this one's.
    division = ticket.div_rem(move.weight) else panic("a move has weight")
    return (next, division.quotient)
  }

  panic("a ticket is below its state's count")
}
