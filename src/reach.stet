// The forward pass, which finds where a walk can be after each step.

part proofs/reach

import ./corridor { Corridor, cost_in_states }
import ./course { Course, State, hopeful_path_survives, state_matches_path }
import ./died_out { DiedOut }
import ./listing { moves_are_listed, moves_at }
import ./meaning { Walk, can_finish, can_last, can_pass, dies_out_at, lasts, qualifies }
import ./moves { Move, exact }
import ./proofs/dying { dead_stay_dead, is_first_death, walk_lasts }
import ./schedule { Schedule }
import ./search {
  add_successors, are_live, are_successors, everywhere, is_reached, successors, successors_are_live,
  successors_are_reached,
}

// The states that a walk can be in without having broken a rule, at the start and after each step,
// and the moves that it has at each step. States that plainly can't finish may be left out.
pub data Reach { states: List<List<State>>, schedule: Schedule }

pub fn explore(course: Course) -> Reach fails DiedOut {
  claim succeeds == can_last(course.rules, course.rules.length)
  claim if fails DiedOut(died) {
    dies_out_at(course.rules, died.step) and died.hopeless_at is none
  }

  claim if succeeds {
    result.states.size == course.rules.length + 1
      and loses_no_path(course, result.states)
      and result.schedule.follows(course.rules, course.rules.length)
  }

  proof start_decides(course)
  start = course.start() else fail DiedOut { step: 0 }
  var layers: List<List<State>> = [[start]]
  var schedule = Schedule(course.rules)
  var corridor = Corridor.open()
  var allowance = cost_in_states(course.rules)
  for time in 0..course.rules.length {
    // The layers so far have all the states that a walk can reach within the corridor.
    invariant layers.size == time + 1 and are_explored(course, corridor, layers)
    invariant corridor.suits(course.rules) and schedule.follows(course.rules, time)

    // So some walk has lasted this long.
    invariant every state in layers[time] { is_reached(course, [], time, state) }
    invariant can_last(course.rules, time)

    schedule.add_step(course.rules)
    spec earlier = corridor
    next =
      next_layer(course, time, layers[time], schedule.at(time + 1), edit corridor, edit allowance)
    proof narrowing_keeps_layers(course, earlier, corridor, layers)
    proof successors_are_reached(
      course,
      [],
      time,
      layers[time],
      next,
      :inside(corridor.at(time + 1)),
    )
    proof if next.size == 0 { empty_corridor_has_no_path(course, corridor, layers) }
    if next.is_empty() {
      fail DiedOut { step: last_death(course, corridor, layers, schedule) }
    }

    layers.push(next)
  }

  // A state that was left out is outside the corridor, where no qualifying path goes.
  proof corridor_keeps_paths(course, corridor, layers)
  Reach { states: layers, schedule }
}

// Returns the states in the corridor that these lead to. A corridor is as long as the walk, which
// may die out far sooner. So it stays open until the states have cost more than making it would,
// and `allowance` is how many more it takes.
fn next_layer(
  course: Course,
  time: Int,
  states: [State],
  moves: [Move],
  edit corridor: Corridor,
  edit allowance: i128,
) -> List<State> {
  require 0 <= time < course.rules.length
  proved require exact(moves) == moves_at(course.rules, time + 1) and corridor.suits(course.rules)
  claim corridor.suits(course.rules)
    and ((old corridor).is_open() or identical(corridor, old corridor))
  claim are_successors(course, time, states, result, :inside(corridor.at(time + 1)))

  if corridor.is_open() {
    var found = Set<State>()
    for at, state in states {
      invariant are_successors(course, time, states[..at], found.keys(), everywhere)

      add_successors(course, time, state, moves, everywhere, edit found)
      if found.size > allowance { break }
    }

    if found.size <= allowance {
      allowance -= found.size
      return found.keys()
    }

    corridor = Corridor(course)
  }

  successors(course, time, states, moves, :inside(corridor.at(time + 1)))
}

// Returns the first step that no walk survives, once the corridor has none left after these layers.
// The walks that strayed from it may last longer, so this follows them, and just them.
fn last_death(
  course: Course,
  corridor: Corridor,
  layers: [List<State>],
  take schedule: Schedule,
) -> Int {
  proved require is_exhausted(course, corridor, layers)
    and not can_last(course.rules, course.rules.length)
  proved require schedule.follows(course.rules, layers.size)
  claim dies_out_at(course.rules, result)

  proof start_decides(course)
  var strays = List<State>()
  for time in 0..course.rules.length {
    invariant schedule.follows(course.rules, max(time, layers.size))

    // Together, these are just the states that a walk can be in, and there are still some.
    invariant are_live(course, [], time, strays + layer_at(layers, time))
    invariant can_last(course.rules, time)

    if schedule.size() == time { schedule.add_step(course.rules) }
    moves = schedule.at(time + 1)
    spec before = strays + layer_at(layers, time)
    strays = successors(course, time, strays, moves, everywhere)

    // No walk strays where the corridor is as wide as the rules allow.
    window = corridor.at(time + 1)
    if time < layers.size and not corridor.is_open() and window != course.window_at(time + 1) {
      strays += successors(course, time, layers[time], moves, :outside(window))
    }

    proof successors_are_live(course, [], time, before, strays + layer_at(layers, time + 1))
    proof is_first_death(course.rules, [], time + 1)
    if strays.is_empty() and time + 1 >= layers.size { return time + 1 }
  }

  panic("rules that have no path die out by the end")
}

// Whether the layers have every state that a qualifying path goes through, for as many steps as
// they cover.
pub spec fn loses_no_path(course: Course, layers: [List<State>]) -> Bool {
  1 <= layers.size <= course.rules.length + 1
    and (course.start() is some(start) and layers[0] == [start])
    and every time in 0..layers.size - 1 {
      keeps_paths(course, time, layers[time], layers[time + 1])
    }
}

// Whether a move from these states leads to a later one, or else to where no path qualifies.
spec fn keeps_paths(course: Course, time: Int, states: [State], later: [State]) -> Bool {
  0 <= time < course.rules.length and every state in states {
    every move in moves_at(course.rules, time + 1) {
      if course.next_state(time, state, move) is some(next) {
        later.has(next) or not can_pass(course.rules, time + 1, next.position)
      }
    }
  }
}

// Whether these include each state that a walk can be in after `time` steps, and still finish.
pub spec fn has_hopeful_states(course: Course, time: Int, states: [State]) -> Bool {
  every walk: Walk {
    if walk.positions.size == time + 1 and can_finish(course.rules, walk.positions) {
      course.state_after(walk.positions) is some(state) and states.has(state)
    }
  }
}
