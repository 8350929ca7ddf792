// Why a layer is empty just when no walk lasts that long.

part of reach

// Whether these are just the states that a walk can be in after `time` steps, if it keeps to the
// positions so far and has broken no rule.
spec fn are_live(course: Course, so_far: [Int], time: Int, states: [State]) -> Bool {
  (every walk: Walk {
    if lasts(course.rules, so_far, time, walk.positions) {
      course.state_after(walk.positions) is some(state) and states.has(state)
    }
  }) and every state in states { is_reached(course, so_far, time, state) }
}

spec fn is_reached(course: Course, so_far: [Int], time: Int, state: State) -> Bool {
  any walk: Walk {
    lasts(course.rules, so_far, time, walk.positions)
      and course.state_after(walk.positions) == some(state)
  }
}

proof fn start_decides(course: Course) {
  claim (course.start() is not none) == can_last(course.rules, 0)
  claim if course.start() is some(start) { are_live(course, [], 0, [start]) }
  claim if not can_last(course.rules, 0) { not can_last(course.rules, course.rules.length) }

  rules = course.rules
  state_matches_path(course, [rules.start])
  prove every walk: Walk {
    if lasts(rules, [], 0, walk.positions) { walk.positions == [rules.start] }
  }

  if course.start() is not none { walk_lasts(rules, [], Walk { positions: [rules.start] }) }

  dead_stay_dead(rules, [], 0, rules.length)
}

proof fn walk_lasts(rules: Rules, so_far: [Int], walk: Walk) {
  require survives(rules, walk.positions), keeps_to(walk.positions, so_far)
  claim can_last_from(rules, so_far, walk.positions.size - 1)
}

proof fn dead_stay_dead(rules: Rules, so_far: [Int], time: Int, later: Int) {
  require 0 <= time <= later
  decreases later - time
  claim if not can_last_from(rules, so_far, time) { not can_last_from(rules, so_far, later) }

  if time < later {
    dead_stay_dead(rules, so_far, time + 1, later)
    prove every walk: Walk {
      if lasts(rules, so_far, time + 1, walk.positions) { can_last_from(rules, so_far, time) }
    } by {
      beginning_survives(rules, walk.positions, time + 1)
      walk_lasts(rules, so_far, Walk { positions: walk.positions[..time + 1] })
    }
  }
}

// Once the positions so far have run out, a step leads from the live states to the live states.
proof fn successors_are_live(
  course: Course,
  so_far: [Int],
  time: Int,
  states: [State],
  later: [State],
) {
  require so_far.size <= time + 1, are_live(course, so_far, time, states)
  require are_successors(course, time, states, later, everywhere)
  claim are_live(course, so_far, time + 1, later)
  claim (later.size > 0) == can_last_from(course.rules, so_far, time + 1)

  prove every walk: Walk {
    if lasts(course.rules, so_far, time + 1, walk.positions) {
      course.state_after(walk.positions) is some(state) and later.has(state)
    }
  } by {
    survivor_is_listed(course, so_far, states, later, walk.positions)
  }

  successors_are_reached(course, so_far, time, states, later, everywhere)
}

proof fn successors_are_reached(
  course: Course,
  so_far: [Int],
  time: Int,
  states: [State],
  later: [State],
  zone: Zone,
) {
  require so_far.size <= time + 1, every state in states { is_reached(course, so_far, time, state) }
  require are_successors(course, time, states, later, zone)
  claim every next in later { is_reached(course, so_far, time + 1, next) }
  claim if later.size > 0 { can_last_from(course.rules, so_far, time + 1) }

  prove every next in later { is_reached(course, so_far, time + 1, next) } by {
    prove every state in states {
      if leads_to(course, time, state, next) { is_reached(course, so_far, time + 1, next) }
    } by {
      successor_is_reached(course, so_far, time, state, next)
    }
  }
}

proof fn survivor_is_listed(
  course: Course,
  so_far: [Int],
  states: [State],
  later: [State],
  path: [Int],
) {
  require survives(course.rules, path), keeps_to(path, so_far)
  require are_live(course, so_far, path.size - 2, states)
  require are_successors(course, path.size - 2, states, later, everywhere)
  claim course.state_after(path) is some(state) and later.has(state)

  state_matches_path(course, path)
  time = path.size - 1
  before = Walk { positions: path[..time] }
  beginning_survives(course.rules, path, time)
  prove lasts(course.rules, so_far, time - 1, before.positions)
  state_matches_path(course, before.positions)
  moves_are_listed(course.rules, time, path[time] - path[time - 1])
}

proof fn successor_is_reached(course: Course, so_far: [Int], time: Int, state: State, next: State) {
  require so_far.size <= time + 1, is_reached(course, so_far, time, state)
  require leads_to(course, time, state, next)
  claim is_reached(course, so_far, time + 1, next)

  move = moves_at(course.rules, time + 1)
      .first_where(each => course.next_state(time, state, each) == some(next))
    else return
  prove every walk: Walk {
    if lasts(course.rules, so_far, time, walk.positions)
        and course.state_after(walk.positions) == some(state) {
      is_reached(course, so_far, time + 1, next)
    }
  } by {
    advance_follows_path(course, walk.positions, state, move)
  }
}

// Whether there are states in each layer, and all those that a walk can reach within the corridor.
spec fn are_explored(course: Course, corridor: Corridor, layers: [List<State>]) -> Bool {
  1 <= layers.size <= course.rules.length + 1
    and (course.start() is some(start) and layers[0] == [start])
    and (every states in layers { states.size > 0 })
    and every time in 0..layers.size - 1 {
      are_successors(course, time, layers[time], layers[time + 1], :inside(corridor.at(time + 1)))
    }
}

// Whether no walk in the corridor lasts longer than these layers, either.
spec fn is_exhausted(course: Course, corridor: Corridor, layers: [List<State>]) -> Bool {
  are_explored(course, corridor, layers)
    and layers.size <= course.rules.length
    and are_successors(
      course,
      layers.size - 1,
      layers[layers.size - 1],
      [],
      :inside(corridor.at(layers.size)),
    )
}

spec fn layer_at(layers: [List<State>], time: Int) -> [State] {
  if 0 <= time < layers.size { layers[time] } else { [] }
}

proof fn narrowing_keeps_layers(
  course: Course,
  earlier: Corridor,
  corridor: Corridor,
  layers: [List<State>],
) {
  require are_explored(course, earlier, layers), earlier.is_open() or identical(earlier, corridor)
  claim are_explored(course, corridor, layers)
}

proof fn corridor_keeps_paths(course: Course, corridor: Corridor, layers: [List<State>]) {
  require corridor.suits(course.rules), are_explored(course, corridor, layers)
  claim are_reachable(course, layers)
}

// A qualifying path's state is in each layer.
proof fn path_is_listed(course: Course, layers: [List<State>], walk: Walk, time: Int) {
  require are_reachable(course, layers),
    qualifies(course.rules, walk.positions),
    0 <= time < layers.size
  decreases time
  claim course.state_after(walk.positions[..time + 1]) is some(state) and layers[time].has(state)

  path = walk.positions
  beginning_survives(course.rules, path, time + 1)
  state_matches_path(course, path[..time + 1])
  if time > 0 {
    path_is_listed(course, layers, walk, time - 1)
    state_matches_path(course, path[..time])
    moves_are_listed(course.rules, time, path[time] - path[time - 1])
    prove can_pass(course.rules, time, path[time])
    prove keeps_paths(course, time - 1, layers[time - 1], layers[time])
  }
}

proof fn empty_corridor_has_no_path(course: Course, corridor: Corridor, layers: [List<State>]) {
  require corridor.suits(course.rules), is_exhausted(course, corridor, layers)
  claim not can_last(course.rules, course.rules.length)

  longer = layers + [List<State>()]
  prove every walk: Walk { not qualifies(course.rules, walk.positions) } by {
    if qualifies(course.rules, walk.positions) { path_is_listed(course, longer, walk, layers.size) }
  }
}

// While there are positions so far, they're the only walk that keeps to them.
proof fn positions_decide(rules: Rules, so_far: [Int], time: Int) {
  require 0 <= time < so_far.size
  claim can_last_from(rules, so_far, time) == survives(rules, so_far[..time + 1])
  claim every walk: Walk {
    if lasts(rules, so_far, time, walk.positions) { walk.positions == so_far[..time + 1] }
  }
}

proof fn positions_are_live(course: Course, so_far: [Int], state: State) {
  require survives(course.rules, so_far), course.state_after(so_far) == some(state)
  claim are_live(course, so_far, so_far.size - 1, [state])
  claim can_last_from(course.rules, so_far, so_far.size - 1)
}

// If some walk lasts until just before a step and none lasts through it, that step is the first.
proof fn is_first_death(rules: Rules, so_far: [Int], step: Int) {
  require 0 <= step <= max(rules.length, so_far.size - 1)
  require step == 0 or can_last_from(rules, so_far, step - 1)
  claim if not can_last_from(rules, so_far, step) { dies_out_from(rules, so_far, step) }

  prove every earlier in 0..step { can_last_from(rules, so_far, earlier) } by {
    dead_stay_dead(rules, so_far, earlier, step - 1)
  }
}

proof fn lasting_is_finishing(rules: Rules, so_far: [Int]) {
  require so_far.size <= rules.length + 1
  claim can_last_from(rules, so_far, rules.length) == can_finish(rules, so_far)
}

// Positions that die out can't be finished.
proof fn death_is_final(rules: Rules, so_far: [Int], step: Int) {
  claim if dies_out_from(rules, so_far, step) { not can_finish(rules, so_far) }

  if so_far.size <= rules.length + 1 and 0 <= step <= rules.length {
    dead_stay_dead(rules, so_far, step, rules.length)
  }
}
