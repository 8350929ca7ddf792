// The backward pass, which counts the completions from every state that a walk can reach.

import big { Nat }

import ./course { Course, State }
import ./reach { DiedOut, reachable_states }

// The completions from each state that a walk can be in after some number of steps. A completion
// counts as many times as the product of its step weights.
type Layer = Map<State, Nat>

// `layers` has one for the start, and then one for each step.
pub type Counts { pub readonly course: Course, layers: List<Layer> }

pub fn Counts.new(take course: Course) -> Counts fails DiedOut {
  reachable = reachable_states(course)
  length = course.rules.length

  var layers = List.filled(length + 1, Layer())
  for state in reachable[length] { layers[length][state] = Nat.from_u64(1) }
  for time in reverse 0..length {
    layers[time] = count_layer(course, time, reachable[time], layers[time + 1])
  }

  Counts { course, layers }
}

// Returns the total weight of the paths that qualify.
pub fn Counts.total(self) -> Nat {
  start = @course.start() else panic("a course that was counted has a start")
  @layers[0][start]
}

fn count_layer(course: Course, time: Int, states: [State], later: Layer) -> Layer {
  var layer = Layer()
  layer.reserve(states.size)
  for state in states { layer[state] = completions(course, time, state, later) }
  layer
}

fn completions(course: Course, time: Int, state: State, later: Layer) -> Nat {
  var total = Nat.zero()
  for step in course.rules.steps {
    if course.advance(time, state, step) is some(next) {
      total = total.add(later[next].mul(step.big_weight()))
    }
  }

  total
}
