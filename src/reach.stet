// The forward pass, which finds where a walk can be after each step.

part proofs/reach

import ./course { Course, State, advance_follows_path, prefix_survives, state_matches_path }
import ./meaning { Walk, can_last, dies_out_at, extended, survives }
import ./rules { Rules }

// No path meets the rules. Every walk has broken one by the time that it has taken `step` steps,
// and some walk had broken none before that. It's 0 if the start itself breaks a rule.
pub data DiedOut { step: Int }

DiedOut is Shown {
  fn text(self) -> Text {
    "no path meets the rules: all possibilities die out at step {@step}"
  }
}

// Returns the states that a walk can be in without having broken a rule, at the start and after
// each step.
pub fn reachable_states(course: Course) -> List<List<State>> fails DiedOut {
  claim succeeds == can_last(course.rules, course.rules.length)
  claim if fails DiedOut(died) { dies_out_at(course.rules, died.step) }
  claim if succeeds {
    result.size == course.rules.length + 1 and are_reachable(course, result)
  }

  proof start_decides(course)
  start = course.start() else fail DiedOut { step: 0 }
  var layers: List<List<State>> = [[start]]
  for time in 0..course.rules.length {
    // The layers so far have just the states that a walk can reach.
    invariant layers.size == time + 1 and are_reachable(course, layers)

    // This is why the step that's named is the first.
    invariant every done in 0..=time { can_last(course.rules, done) }

    next = successors(course, time, layers[time])
    layers.push(next)
    proof last_layer_decides(course, layers)
    if layers[time + 1].is_empty() { fail DiedOut { step: time + 1 } }
  }

  layers
}

fn successors(course: Course, time: Int, states: [State]) -> List<State> {
  require 0 <= time < course.rules.length
  claim are_successors(course, time, states, result)

  var found = Set<State>()
  for at, state in states {
    // The prover can find this by itself, but slowly, and so would each program that imports us.
    invariant are_successors(course, time, states[..at], found.keys())

    add_successors(course, time, state, edit found)
  }

  found.keys()
}

fn add_successors(course: Course, time: Int, state: State, edit found: Set<State>) {
  require 0 <= time < course.rules.length
  claim every next in old found { found.has(next) }
  claim every next in found { (old found).has(next) or leads_to(course, time, state, next) }
  claim every step in course.rules.steps {
    if course.advance(time, state, step) is some(next) { found.has(next) }
  }

  for step in course.rules.steps {
    if course.advance(time, state, step) is some(next) { _ = found.add(next) }
  }
}

// Whether the layers have just the states that a walk can reach, for as many steps as they cover.
pub spec fn are_reachable(course: Course, layers: [List<State>]) -> Bool {
  1 <= layers.size <= course.rules.length + 1
    and (course.start() is some(start) and layers[0] == [start])
    and every time in 0..layers.size - 1 {
      are_successors(course, time, layers[time], layers[time + 1])
    }
}

pub spec fn are_successors(course: Course, time: Int, states: [State], later: [State]) -> Bool {
  0 <= time < course.rules.length
    and (every state in states {
      every step in course.rules.steps {
        if course.advance(time, state, step) is some(next) { later.has(next) }
      }
    })
    and every next in later {
      any state in states { leads_to(course, time, state, next) }
    }
}

spec fn leads_to(course: Course, time: Int, state: State, next: State) -> Bool {
  0 <= time < course.rules.length
    and any step in course.rules.steps { course.advance(time, state, step) == some(next) }
}
