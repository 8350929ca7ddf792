// The backward pass, which counts the completions from every state that a walk can reach.

import big { Nat }

import ./course { Course, State }
import ./reach { DiedOut, reachable_states }

// The completions from each state that a walk can be in after some number of steps. A completion
// counts as many times as the product of its step weights.
type Layer = Map<State, Nat>

// `layers` has one for the start, and then one for each step.
pub type Counts { pub readonly course: Course, layers: List<Layer> }

pub fn Counts.new(take course: Course) -> Counts fails DiedOut {
  reachable = reachable_states(course)
  length = course.rules.length

  var layers = List.filled(length + 1, Layer())
  for state in reachable[length] { layers[length][state] = Nat.from_u64(1) }
  for time in reverse 0..length {
    layers[time] = count_layer(course, time, reachable[time], layers[time + 1])
  }

  Counts { course, layers }
}

// Returns the total weight of the paths that qualify.
pub fn Counts.total(self) -> Nat {
  start = @course.start() else panic("a course that was counted has a start")
  @layers[0][start]
}

fn count_layer(course: Course, time: Int, states: [State], later: Layer) -> Layer {
  var layer = Layer()
  layer.reserve(states.size)
  for state in states { layer[state] = completions(course, time, state, later) }
  layer
}

fn completions(course: Course, time: Int, state: State, later: Layer) -> Nat {
  var total = Nat.zero()
  for step in course.rules.steps {
    if course.advance(time, state, step) is some(next) {
      total = total.add(later[next].mul(step.big_weight()))
    }
  }

  total
}

// Returns the positions of the path that holds this ticket. The tickets are the numbers below the
// total, and each path holds as many as its weight.
pub fn Counts.path_for(self, take ticket: Nat) -> List<Int> {
  var state = @course.start() else panic("a course that was counted has a start")
  var path: List<Int> = [state.position]
  for time in 0..@course.rules.length {
    (state, ticket) = choose_step(@course, time, state, @layers[time + 1], ticket)
    path.push(state.position)
  }

  path
}

// The steps divide a state's tickets among them, each taking its weight times the completions that
// it leads to. Returns the state after the step that has this ticket, and a ticket for that state.
fn choose_step(
  course: Course,
  time: Int,
  state: State,
  later: Layer,
  take ticket: Nat,
) -> (State, Nat) {
  for step in course.rules.steps {
    next = course.advance(time, state, step) else continue
    weight = step.big_weight()
    if ticket.checked_sub(later[next].mul(weight)) is some(rest) {
      ticket = rest
      continue
    }

    // Each of the next state's tickets stands for `weight` of this one's.
    division = ticket.div_rem(weight) else panic("a step that's taken has weight")
    return (next, division.quotient)
  }

  panic("a ticket is below its state's count")
}
