// Why a layer is empty just when no walk lasts that long.

part of reach

proof fn start_decides(course: Course) {
  claim (course.start() is not none) == can_last(course.rules, 0)
  claim if course.start() is some(start) { are_live(course, [], 0, [start]) }
  claim if not can_last(course.rules, 0) { not can_last(course.rules, course.rules.length) }

  rules = course.rules
  state_matches_path(course, [rules.start])
  prove every walk: Walk {
    if lasts(rules, [], 0, walk.positions) { walk.positions == [rules.start] }
  }

  if course.start() is not none { walk_lasts(rules, [], Walk { positions: [rules.start] }) }

  dead_stay_dead(rules, [], 0, rules.length)
}

// Whether there are states in each layer, and all those that a walk can reach within the corridor.
spec fn are_explored(course: Course, corridor: Corridor, layers: [List<State>]) -> Bool {
  1 <= layers.size <= course.rules.length + 1
    and (course.start() is some(start) and layers[0] == [start])
    and (every states in layers { states.size > 0 })
    and every time in 0..layers.size - 1 {
      are_successors(course, time, layers[time], layers[time + 1], :inside(corridor.at(time + 1)))
    }
}

// Whether no walk in the corridor lasts longer than these layers, either.
spec fn is_exhausted(course: Course, corridor: Corridor, layers: [List<State>]) -> Bool {
  are_explored(course, corridor, layers)
    and layers.size <= course.rules.length
    and are_successors(
      course,
      layers.size - 1,
      layers[layers.size - 1],
      [],
      :inside(corridor.at(layers.size)),
    )
}

spec fn layer_at(layers: [List<State>], time: Int) -> [State] {
  if 0 <= time < layers.size { layers[time] } else { [] }
}

proof fn narrowing_keeps_layers(
  course: Course,
  earlier: Corridor,
  corridor: Corridor,
  layers: [List<State>],
) {
  require are_explored(course, earlier, layers), earlier.is_open() or identical(earlier, corridor)
  claim are_explored(course, corridor, layers)
}

proof fn corridor_keeps_paths(course: Course, corridor: Corridor, layers: [List<State>]) {
  require corridor.suits(course.rules), are_explored(course, corridor, layers)
  claim loses_no_path(course, layers)
}

// If no step loses a path, each layer has every state from which a walk can finish.
pub proof fn hopeful_states_are_listed(course: Course, layers: [List<State>], time: Int) {
  require loses_no_path(course, layers), 0 <= time < layers.size
  decreases time
  claim has_hopeful_states(course, time, layers[time])

  if time == 0 { return }

  hopeful_states_are_listed(course, layers, time - 1)
  prove keeps_paths(course, time - 1, layers[time - 1], layers[time])
  prove every walk: Walk {
    if walk.positions.size == time + 1 and can_finish(course.rules, walk.positions) {
      course.state_after(walk.positions) is some(state) and layers[time].has(state)
    }
  } by {
    path = walk.positions
    before = Walk { positions: path[..time] }
    hopeful_path_survives(course.rules, path)
    prove can_finish(course.rules, before.positions)
    state_matches_path(course, path)
    state_matches_path(course, before.positions)
    moves_are_listed(course.rules, time, path[time] - path[time - 1])
  }
}

proof fn empty_corridor_has_no_path(course: Course, corridor: Corridor, layers: [List<State>]) {
  require corridor.suits(course.rules), is_exhausted(course, corridor, layers)
  claim not can_last(course.rules, course.rules.length)

  hopeful_states_are_listed(course, layers + [List<State>()], layers.size)
  prove every walk: Walk { not qualifies(course.rules, walk.positions) } by {
    begun = Walk { positions: walk.positions[..min(layers.size + 1, walk.positions.size)] }
    prove if qualifies(course.rules, walk.positions) { can_finish(course.rules, begun.positions) }
  }
}
