// Why a layer is empty just when no walk lasts that long.

part of reach

proof fn start_decides(course: Course) {
  claim (course.start() is not none) == can_last(course.rules, 0)
  claim if not can_last(course.rules, 0) { not can_last(course.rules, course.rules.length) }

  rules = course.rules
  state_matches_path(course, [rules.start])
  if course.start() is not none { lasts(rules, Walk { positions: [rules.start] }) }
  prove every walk: Walk {
    if walk.positions.size == 1 and survives(rules, walk.positions) { course.start() is not none }
  } by {
    prove walk.positions == [rules.start]
  }

  dead_stay_dead(rules, 0)
}

proof fn last_layer_decides(course: Course, layers: [List<State>]) {
  require are_reachable(course, layers)
  claim (layers[layers.size - 1].size > 0) == can_last(course.rules, layers.size - 1)
  claim if layers[layers.size - 1].size == 0 { not can_last(course.rules, course.rules.length) }

  time = layers.size - 1
  if layers[time].size > 0 {
    lasts(course.rules, Walk { positions: path_to(course, layers, time, layers[time][0]) })
  } else {
    prove every walk: Walk {
      if walk.positions.size == time + 1 and survives(course.rules, walk.positions) { false }
    } by {
      survivor_is_listed(course, layers, walk.positions)
    }

    dead_stay_dead(course.rules, time)
  }
}

proof fn lasts(rules: Rules, walk: Walk) {
  require survives(rules, walk.positions)
  claim can_last(rules, walk.positions.size - 1)
}

proof fn dead_stay_dead(rules: Rules, time: Int) {
  require 0 <= time <= rules.length
  decreases rules.length - time
  claim if not can_last(rules, time) { not can_last(rules, rules.length) }

  if time < rules.length {
    dead_stay_dead(rules, time + 1)
    prove every walk: Walk {
      if walk.positions.size == time + 2 and survives(rules, walk.positions) {
        can_last(rules, time)
      }
    } by {
      prefix_survives(rules, walk.positions)
      lasts(rules, Walk { positions: walk.positions[..time + 1] })
    }
  }
}

proof fn survivor_is_listed(course: Course, layers: [List<State>], path: [Int]) {
  require are_reachable(course, layers), survives(course.rules, path), path.size <= layers.size
  decreases path.size
  claim course.state_after(path) is some(state) and layers[path.size - 1].has(state)

  state_matches_path(course, path)
  time = path.size - 1
  if time > 0 {
    before = path[..time]
    survivor_is_listed(course, layers, before)
    moves_are_listed(course.rules, time, path[time] - path[time - 1])
  }
}

// A walk that reaches a listed state.
spec fn path_to(course: Course, layers: [List<State>], time: Int, state: State) -> [Int] {
  require are_reachable(course, layers), 0 <= time < layers.size, layers[time].has(state)
  decreases time
  claim result.size == time + 1 and survives(course.rules, result)
  claim course.state_after(result) == some(state)

  if time == 0 {
    proof state_matches_path(course, [course.rules.start])
    return [course.rules.start]
  }

  prove are_successors(course, time - 1, layers[time - 1], layers[time])
  before =
    layers[time - 1].first_where(each => leads_to(course, time - 1, each, state)) else return []
  move = moves_at(course.rules, time)
      .first_where(each => course.next_state(time - 1, before, each) == some(state))
    else return []
  path = path_to(course, layers, time - 1, before)
  proof advance_follows_path(course, path, before, move)
  extended(path, move)
}
