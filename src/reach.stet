// The forward pass, which finds where a walk can be after each step.

part proofs/reach

import ./corridor { Corridor, cost_in_states }
import ./course { Course, State, hopeful_path_survives, state_matches_path }
import ./died_out { DiedOut }
import ./listing { moves_are_listed, moves_at }
import ./meaning { Walk, can_finish, can_last, can_pass, dies_out_at, lasts, qualifies }
import ./proofs/dying { dead_stay_dead, is_first_death, walk_lasts }
import ./schedule { Schedule }
import ./search {
  Zone, are_live, are_successors, everywhere, is_reached, successors, successors_are_live,
  successors_are_reached, successors_up_to,
}

// The states that a walk can be in without having broken a rule, at the start and after each step,
// and the moves that it has at each step. States that plainly can't finish may be left out.
pub data Reach { states: List<List<State>>, schedule: Schedule }

pub fn explore(course: Course) -> Reach fails DiedOut {
  claim succeeds == can_last(course.rules, course.rules.length)
  claim if fails DiedOut(died) {
    dies_out_at(course.rules, died.step) and died.hopeless_at is none
  }

  claim if succeeds {
    result.states.size == course.rules.length + 1
      and loses_no_path(course, result.states)
      and result.schedule.follows(course.rules, course.rules.length)
  }

  // A corridor is as long as the walk, which may die out far sooner. So it's only made once the
  // states have cost more than making it would.
  reach = explore_freely(course, cost_in_states(course.rules))
  if reach.states.size > course.rules.length { return reach }
  explore_corridor(course, Corridor(course), reach)
}

// Lists every state that a walk can reach. It stops at the end of the walk, or before the step that
// would bring the states that it has added to more than `limit`.
fn explore_freely(course: Course, limit: i128) -> Reach fails DiedOut {
  proved require limit >= 0
  claim if fails { not can_last(course.rules, course.rules.length) }
  claim if fails DiedOut(died) {
    dies_out_at(course.rules, died.step) and died.hopeless_at is none
  }

  claim if succeeds { result.leaves_nothing_out(course) }
  claim if succeeds and result.states.size > course.rules.length {
    result.schedule.follows(course.rules, course.rules.length)
  }

  proof start_decides(course)
  start = course.start() else fail DiedOut { step: 0 }
  var layers: List<List<State>> = [[start]]
  var schedule = Schedule(course.rules)
  var added: i128 = 0
  for time in 0..course.rules.length {
    invariant layers.size == time + 1 and loses_no_path(course, layers)

    // The latest layer has just the states that a walk can be in, and there are still some.
    invariant are_live(course, [], time, layers[time]) and can_last(course.rules, time)

    schedule.work_out(course.rules, time + 1)
    moves = schedule.at(time + 1)
    next = successors_up_to(course, time, layers[time], moves, everywhere, limit - added) else break
    proof successors_are_live(course, [], time, layers[time], next)
    proof dead_stay_dead(course.rules, [], time + 1, course.rules.length)
    if next.is_empty() { fail DiedOut { step: time + 1 } }

    added += next.size
    layers.push(next)
  }

  Reach { states: layers, schedule }
}

// Goes on to the end of the walk, listing just the states that are in the corridor.
fn explore_corridor(course: Course, corridor: Corridor, take reach: Reach) -> Reach fails DiedOut {
  proved require corridor.suits(course.rules)
  proved require 1 <= reach.states.size <= course.rules.length and reach.leaves_nothing_out(course)
  claim succeeds == can_last(course.rules, course.rules.length)
  claim if fails DiedOut(died) {
    dies_out_at(course.rules, died.step) and died.hopeless_at is none
  }

  claim if succeeds {
    result.states.size == course.rules.length + 1
      and loses_no_path(course, result.states)
      and result.schedule.follows(course.rules, course.rules.length)
  }

  var layers = take reach.states, schedule = take reach.schedule
  first = layers.size - 1
  spec unconfined = layers[first]
  for time in first..course.rules.length {
    invariant layers.size == time + 1 and loses_no_path(course, layers)
    invariant if time == first {
      schedule.is_ready_for(course.rules, time + 1)
    } else {
      schedule.follows(course.rules, time)
    }

    // The new layers have all the states that a walk can reach within the corridor.
    invariant layers[first] == unconfined and are_explored(course, corridor, layers, first)

    // So some walk has lasted this long.
    invariant every state in layers[time] { is_reached(course, [], time, state) }
    invariant can_last(course.rules, time)

    schedule.work_out(course.rules, time + 1)
    zone = Zone.inside(corridor.at(time + 1))
    next = successors(course, time, layers[time], schedule.at(time + 1), zone)
    proof successors_are_reached(course, [], time, layers[time], next, zone)
    proof corridor_keeps_paths(course, corridor, layers, next)
    proof if next.size == 0 { empty_layer_has_no_path(course, layers + [next]) }
    if next.is_empty() {
      fail DiedOut { step: strays_die_out_at(course, corridor, layers, first, schedule) }
    }

    layers.push(next)
  }

  Reach { states: layers, schedule }
}

// Returns the first step that no walk survives, once the corridor has none left after these layers.
// The walks that strayed from it after step `first` may last longer, so this follows just them.
fn strays_die_out_at(
  course: Course,
  corridor: Corridor,
  layers: [List<State>],
  first: Int,
  take schedule: Schedule,
) -> Int {
  proved require 0 <= first < layers.size and are_explored(course, corridor, layers, first)
  proved require is_corridor_step(course, corridor, layers.size - 1, layers[layers.size - 1], [])
  proved require are_live(course, [], first, layers[first])
  proved require can_last(course.rules, first) and not can_last(course.rules, course.rules.length)
  proved require schedule.follows(course.rules, layers.size)
  claim dies_out_at(course.rules, result)

  var strays = List<State>()
  for time in first..course.rules.length {
    invariant schedule.follows(course.rules, max(time, layers.size))

    // Together, these are just the states that a walk can be in, and there are still some.
    invariant are_live(course, [], time, strays + layer_at(layers, time))
    invariant can_last(course.rules, time)

    if time >= layers.size { schedule.work_out(course.rules, time + 1) }
    moves = schedule.at(time + 1)
    spec before = strays + layer_at(layers, time)
    strays = successors(course, time, strays, moves, everywhere)

    // No walk strays where the corridor is as wide as the rules allow.
    window = corridor.at(time + 1)
    if time < layers.size and window != course.window_at(time + 1) {
      strays += successors(course, time, layers[time], moves, :outside(window))
    }

    proof successors_are_live(course, [], time, before, strays + layer_at(layers, time + 1))
    proof is_first_death(course.rules, [], time + 1)
    if strays.is_empty() and time + 1 >= layers.size { return time + 1 }
  }

  panic("rules that have no path die out by the end")
}

// Whether the layers have every state that a qualifying path goes through, for as many steps as
// they cover.
pub spec fn loses_no_path(course: Course, layers: [List<State>]) -> Bool {
  1 <= layers.size <= course.rules.length + 1
    and (course.start() is some(start) and layers[0] == [start])
    and every time in 0..layers.size - 1 {
      keeps_paths(course, time, layers[time], layers[time + 1])
    }
}

// Whether a move from these states leads to a later one, or else to where no path qualifies.
spec fn keeps_paths(course: Course, time: Int, states: [State], later: [State]) -> Bool {
  0 <= time < course.rules.length and every state in states {
    every move in moves_at(course.rules, time + 1) {
      if course.next_state(time, state, move) is some(next) {
        later.has(next) or not can_pass(course.rules, time + 1, next.position)
      }
    }
  }
}

// Whether these include each state that a walk can be in after `time` steps, and still finish.
pub spec fn has_hopeful_states(course: Course, time: Int, states: [State]) -> Bool {
  every walk: Walk {
    if walk.positions.size == time + 1 and can_finish(course.rules, walk.positions) {
      course.state_after(walk.positions) is some(state) and states.has(state)
    }
  }
}
