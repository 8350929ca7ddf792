// One step of a forward search: the states that walks can move to from the ones that they're in.

part proofs/search

import ./course {
  Course, State, Window, advance_follows_path, beginning_survives, state_matches_path,
}
import ./listing { moves_are_listed, moves_at }
import ./meaning { Walk, can_last_from, keeps_to, lasts, survives }
import ./moves { Move, exact }

// The positions that a search looks at.
pub type Zone = inside(Window) | outside(Window)

pub const everywhere: Zone = :inside(Window {})

fn Zone.has(self, position: i128) -> Bool {
  match self {
    :inside(window) => window.has(position)
    :outside(window) => not window.has(position)
  }
}

// Returns the states in a zone that these lead to, without breaking a rule.
pub fn successors(
  course: Course,
  time: Int,
  states: [State],
  moves: [Move],
  zone: Zone,
) -> List<State> {
  require 0 <= time < course.rules.length
  proved require exact(moves) == moves_at(course.rules, time + 1)
  claim are_successors(course, time, states, result, zone)

  successors_up_to(course, time, states, moves, zone, Size.largest())
    else panic("no set is larger than the largest Size")
}

// The same, but it gives up and returns none once it has found more than `limit` states.
pub fn successors_up_to(
  course: Course,
  time: Int,
  states: [State],
  moves: [Move],
  zone: Zone,
  limit: i128,
) -> List<State>? {
  require 0 <= time < course.rules.length
  proved require exact(moves) == moves_at(course.rules, time + 1)
  claim if result is some(later) { are_successors(course, time, states, later, zone) }
  claim if limit >= Size.largest() { result is not none }

  // Each move is tested against a zone anyway, so that test may as well stop those that break a
  // limit, which is far cheaper than trying them.
  searched = if zone == everywhere { Zone.inside(course.window_at(time + 1)) } else { zone }

  var found = Set<State>()
  for at, state in states {
    // The prover can find this by itself, but slowly, and so would each program that imports us.
    invariant are_successors(course, time, states[..at], found.keys(), zone)

    add_successors(course, time, state, moves, searched, edit found)
    if found.size > limit { return none }
  }

  found.keys()
}

fn add_successors(
  course: Course,
  time: Int,
  state: State,
  moves: [Move],
  zone: Zone,
  edit found: Set<State>,
) {
  require 0 <= time < course.rules.length
  proved require exact(moves) == moves_at(course.rules, time + 1)
  claim every next in old found { found.has(next) }
  claim every next in found { (old found).has(next) or leads_to(course, time, state, next) }
  claim every move in moves_at(course.rules, time + 1) {
    if course.next_state(time, state, move) is some(next) and zone.has(next.position) {
      found.has(next)
    }
  }

  for move in moves {
    if not zone.has(i128(state.position) + move.size) { continue }
    if course.advance(time, state, move) is some(next) { _ = found.add(next) }
  }
}

// Whether a move leads to each of the later states, and they include all that are in the zone.
pub spec fn are_successors(
  course: Course,
  time: Int,
  states: [State],
  later: [State],
  zone: Zone,
) -> Bool {
  0 <= time < course.rules.length
    and (every state in states {
      every move in moves_at(course.rules, time + 1) {
        if course.next_state(time, state, move) is some(next) and zone.has(next.position) {
          later.has(next)
        }
      }
    })
    and every next in later {
      any state in states { leads_to(course, time, state, next) }
    }
}

spec fn leads_to(course: Course, time: Int, state: State, next: State) -> Bool {
  0 <= time < course.rules.length and any move in moves_at(course.rules, time + 1) {
    course.next_state(time, state, move) == some(next)
  }
}

// Whether these are just the states that a walk can be in after `time` steps, if it keeps to the
// positions so far and has broken no rule.
pub spec fn are_live(course: Course, so_far: [Int], time: Int, states: [State]) -> Bool {
  (every walk: Walk {
    if lasts(course.rules, so_far, time, walk.positions) {
      course.state_after(walk.positions) is some(state) and states.has(state)
    }
  }) and every state in states { is_reached(course, so_far, time, state) }
}

pub spec fn is_reached(course: Course, so_far: [Int], time: Int, state: State) -> Bool {
  any walk: Walk {
    lasts(course.rules, so_far, time, walk.positions)
      and course.state_after(walk.positions) == some(state)
  }
}
