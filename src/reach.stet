// The forward pass, which finds where a walk can be after each step.

import ./course { Course, State }

// No path meets the rules. Every walk has broken one by the time that it has taken `step` steps,
// and some walk had broken none before that. It's 0 if the start itself breaks a rule.
pub data DiedOut { step: Int }

DiedOut is Shown {
  fn text(self) -> Text {
    "no path meets the rules: all possibilities die out at step {@step}"
  }
}

// Returns the states that a walk can be in without having broken a rule, at the start and after
// each step.
pub fn reachable_states(course: Course) -> List<List<State>> fails DiedOut {
  start = course.start() else fail DiedOut { step: 0 }
  var layers: List<List<State>> = [[start]]
  for time in 0..course.rules.length {
    next = successors(course, time, layers[time])
    if next.is_empty() { fail DiedOut { step: time + 1 } }
    layers.push(next)
  }

  layers
}

fn successors(course: Course, time: Int, states: [State]) -> List<State> {
  var found = Set<State>()
  for state in states {
    for step in course.rules.steps {
      if course.advance(time, state, step) is some(next) { _ = found.add(next) }
    }
  }

  found.keys()
}
