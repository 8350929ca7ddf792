// The backward pass, which counts the completions from every state that the forward pass kept.

part proofs/counts

import big { Nat }

import ./course { Course, State, advance_follows_path }
import ./died_out { DiedOut }
import ./listing { SpecMove, moves_at }
import ./meaning {
  Walk, can_finish, can_last, dies_out_at, extended, qualifying_weight, survives, weight_after,
  weight_through,
}
import ./moves { Move, exact }
import ./reach { Reach, explore, has_hopeful_states, hopeful_states_are_listed }
import ./rules { Rules }
import ./schedule { Schedule }
import ./tickets { some_finish_has_a_ticket, some_ticket_has_a_finish }

// The completions from each state that a walk can be in after some number of steps. A completion
// counts as many times as the product of its moves' weights. A state that's left out has none.
pub type Layer = Map<State, Nat>

// `layers` has one for the start, and then one for each step.
pub type Counts {
  pub readonly course: Course,
  pub readonly schedule: Schedule,
  pub readonly layers: List<Layer>,
}
  claim @schedule.follows(@course.rules, @course.rules.length)
  claim are_counted(@course, @layers, 0)
  claim @course.start() is some(start) and @layers[0].has(start)
  claim every time, layer in @layers { has_hopeful_states(@course, time, layer.keys()) }

pub fn Counts.new(take course: Course) -> Counts fails DiedOut {
  claim succeeds == can_last((old course).rules, (old course).rules.length)
  claim if fails DiedOut(died) {
    dies_out_at((old course).rules, died.step) and died.hopeless_at is none
  }

  claim if succeeds { result.course.rules == (old course).rules }

  Reach { states: reachable, schedule } = explore(course)
  length = course.rules.length

  var layers = List.filled(length + 1, Layer())
  layers[length] = last_layer(reachable[length])
  for time in reverse 0..length {
    // The layers from `time` on are done.
    invariant are_counted(course, layers, time)
    invariant every done in time..=length {
      every state in reachable[done] { layers[done].has(state) }
    }

    layers[time] =
      count_layer(course, time, reachable[time], schedule.at(time + 1), layers[time + 1])
  }

  prove every time, layer in layers { has_hopeful_states(course, time, layer.keys()) } by {
    hopeful_states_are_listed(course, reachable, time)
  }

  Counts { course, schedule, layers }
}

// Whether the counts have the state that a path leads to.
pub spec fn Counts.lists(self, path: [Int], state: State) -> Bool {
  survives(@course.rules, path)
    and @course.state_after(path) == some(state)
    and path.size <= @layers.size
    and @layers[path.size - 1].has(state)
}

// Returns the total weight of the paths that qualify.
pub fn Counts.total(self) -> Nat {
  claim result.value() == qualifying_weight(@course.rules)

  start = @course.start() else panic("a course that was counted has a start")
  proof count_is_weight(self, [@course.rules.start], start)
  @layers[0][start]
}

// Returns the total weight of the ways to finish a path that has broken no rule, and led to
// `state`.
pub fn Counts.count_after(self, path: [Int], state: State) -> Nat {
  proved require survives(@course.rules, path) and @course.state_after(path) == some(state)
  claim result.value() == weight_after(@course.rules, path)
  claim (result.value() > 0) == can_finish(@course.rules, path)
  claim if result.value() > 0 { @lists(path, state) }

  proof hopeful_path_is_counted(self, Walk { positions: path })
  proof if @lists(path, state) { count_is_weight(self, path, state) }
  proof some_ticket_has_a_finish(@course.rules, path)
  proof some_finish_has_a_ticket(@course.rules, path)
  @layers[path.size - 1].get(state) else Nat.zero()
}

// A walk that has lasted to the end has one completion, which is to stop.
fn last_layer(states: [State]) -> Layer {
  claim every state in states { result.has(state) }
  claim every _, count in result { count.value() == 1 }

  var layer = Layer()
  for state in states { layer[state] = Nat.from_u64(1) }
  layer
}

fn count_layer(course: Course, time: Int, states: [State], moves: [Move], later: Layer) -> Layer {
  require 0 <= time < course.rules.length
  proved require exact(moves) == moves_at(course.rules, time + 1)
  claim every state in states { result.has(state) }
  claim is_counted(course, time, result, later)

  var layer = Layer()
  layer.reserve(states.size)
  for state in states {
    layer[state] = completions(course, time, state, moves, later)
  }

  layer
}

fn completions(course: Course, time: Int, state: State, moves: [Move], later: Layer) -> Nat {
  require 0 <= time < course.rules.length
  proved require exact(moves) == moves_at(course.rules, time + 1)
  claim result.value() == exact(moves).sum(move => share(course, time, state, later, move))

  var total = Nat.zero()
  for at, move in moves {
    invariant total.value()
      == exact(moves)[..at].sum(done => share(course, time, state, later, done))

    if course.advance(time, state, move) is some(next) and later.get(next) is some(count) {
      total = total.add(count.mul(move.weight))
    }
  }

  total
}
