// Why a step finds just the states of the walks that last that long.

part of search

// Once the positions so far have run out, a step leads from the live states to the live states.
pub proof fn successors_are_live(
  course: Course,
  so_far: [Int],
  time: Int,
  states: [State],
  later: [State],
) {
  require so_far.size <= time + 1, are_live(course, so_far, time, states)
  require are_successors(course, time, states, later, everywhere)
  claim are_live(course, so_far, time + 1, later)
  claim (later.size > 0) == can_last_from(course.rules, so_far, time + 1)

  prove every walk: Walk {
    if lasts(course.rules, so_far, time + 1, walk.positions) {
      course.state_after(walk.positions) is some(state) and later.has(state)
    }
  } by {
    survivor_is_listed(course, so_far, states, later, walk.positions)
  }

  successors_are_reached(course, so_far, time, states, later, everywhere)
}

pub proof fn successors_are_reached(
  course: Course,
  so_far: [Int],
  time: Int,
  states: [State],
  later: [State],
  zone: Zone,
) {
  require so_far.size <= time + 1, every state in states { is_reached(course, so_far, time, state) }
  require are_successors(course, time, states, later, zone)
  claim every next in later { is_reached(course, so_far, time + 1, next) }
  claim if later.size > 0 { can_last_from(course.rules, so_far, time + 1) }

  prove every next in later { is_reached(course, so_far, time + 1, next) } by {
    prove every state in states {
      if leads_to(course, time, state, next) { is_reached(course, so_far, time + 1, next) }
    } by {
      successor_is_reached(course, so_far, time, state, next)
    }
  }
}

proof fn survivor_is_listed(
  course: Course,
  so_far: [Int],
  states: [State],
  later: [State],
  path: [Int],
) {
  require survives(course.rules, path), keeps_to(path, so_far)
  require are_live(course, so_far, path.size - 2, states)
  require are_successors(course, path.size - 2, states, later, everywhere)
  claim course.state_after(path) is some(state) and later.has(state)

  state_matches_path(course, path)
  time = path.size - 1
  before = Walk { positions: path[..time] }
  beginning_survives(course.rules, path, time)
  prove lasts(course.rules, so_far, time - 1, before.positions)
  state_matches_path(course, before.positions)
  moves_are_listed(course.rules, time, path[time] - path[time - 1])
}

proof fn successor_is_reached(course: Course, so_far: [Int], time: Int, state: State, next: State) {
  require so_far.size <= time + 1, is_reached(course, so_far, time, state)
  require leads_to(course, time, state, next)
  claim is_reached(course, so_far, time + 1, next)

  move = moves_at(course.rules, time + 1)
      .first_where(each => course.next_state(time, state, each) == some(next))
    else return
  prove every walk: Walk {
    if lasts(course.rules, so_far, time, walk.positions)
        and course.state_after(walk.positions) == some(state) {
      is_reached(course, so_far, time + 1, next)
    }
  } by {
    advance_follows_path(course, walk.positions, state, move)
  }
}
