// Why the forward pass loses no path, and has an empty layer only if there is none.

part of reach

proof fn start_decides(course: Course) {
  claim (course.start() is not none) == can_last(course.rules, 0)
  claim if course.start() is some(start) { are_live(course, [], 0, [start]) }
  claim if not can_last(course.rules, 0) { not can_last(course.rules, course.rules.length) }

  rules = course.rules
  state_matches_path(course, [rules.start])
  prove every walk: Walk {
    if lasts(rules, [], 0, walk.positions) { walk.positions == [rules.start] }
  }

  if course.start() is not none { walk_lasts(rules, [], Walk { positions: [rules.start] }) }

  dead_stay_dead(rules, [], 0, rules.length)
}

// Whether it has lost no path so far, and its latest layer has every state that a walk can be in.
spec fn Reach.leaves_nothing_out(self, course: Course) -> Bool {
  loses_no_path(course, @states)
    and are_live(course, [], @states.size - 1, @states[@states.size - 1])
    and can_last(course.rules, @states.size - 1)
    and @schedule.is_ready_for(course.rules, @states.size)
}

// Whether each layer after the one at `first` has some states, and all those that a walk can go on
// to within the corridor.
spec fn are_explored(
  course: Course,
  corridor: Corridor,
  layers: [List<State>],
  first: Int,
) -> Bool {
  0 <= first < layers.size and every time in first..layers.size - 1 {
    layers[time + 1].size > 0
      and is_corridor_step(course, corridor, time, layers[time], layers[time + 1])
  }
}

spec fn is_corridor_step(
  course: Course,
  corridor: Corridor,
  time: Int,
  states: [State],
  later: [State],
) -> Bool {
  corridor.suits(course.rules)
    and 0 <= time < course.rules.length
    and are_successors(course, time, states, later, :inside(corridor.at(time + 1)))
}

spec fn layer_at(layers: [List<State>], time: Int) -> [State] {
  if 0 <= time < layers.size { layers[time] } else { [] }
}

// A state that's left out is outside the corridor, where no qualifying path goes.
proof fn corridor_keeps_paths(
  course: Course,
  corridor: Corridor,
  layers: [List<State>],
  next: List<State>,
) {
  spec time = layers.size - 1

  require loses_no_path(course, layers),
    is_corridor_step(course, corridor, time, layers[time], next)

  claim loses_no_path(course, layers + [next])
}

// If no step loses a path, each layer has every state from which a walk can finish.
pub proof fn hopeful_states_are_listed(course: Course, layers: [List<State>], time: Int) {
  require loses_no_path(course, layers), 0 <= time < layers.size
  decreases time
  claim has_hopeful_states(course, time, layers[time])

  if time == 0 { return }

  hopeful_states_are_listed(course, layers, time - 1)
  prove keeps_paths(course, time - 1, layers[time - 1], layers[time])
  prove every walk: Walk {
    if walk.positions.size == time + 1 and can_finish(course.rules, walk.positions) {
      course.state_after(walk.positions) is some(state) and layers[time].has(state)
    }
  } by {
    path = walk.positions
    before = Walk { positions: path[..time] }
    hopeful_path_survives(course.rules, path)
    state_matches_path(course, path)
    state_matches_path(course, before.positions)
    moves_are_listed(course.rules, time, path[time] - path[time - 1])
  }
}

proof fn empty_layer_has_no_path(course: Course, layers: [List<State>]) {
  require loses_no_path(course, layers), layers[layers.size - 1].size == 0
  claim not can_last(course.rules, course.rules.length)

  hopeful_states_are_listed(course, layers, layers.size - 1)
  prove every walk: Walk { not qualifies(course.rules, walk.positions) } by {
    begun = Walk { positions: walk.positions[..min(layers.size, walk.positions.size)] }
    prove if qualifies(course.rules, walk.positions) { can_finish(course.rules, begun.positions) }
  }
}
