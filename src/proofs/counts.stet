// Why each count is the total weight of a path's completions.

part of counts

// Whether the layers from `first` on are filled in.
spec fn are_counted(course: Course, layers: [Layer], first: Int) -> Bool {
  layers.size == course.rules.length + 1
    and 0 <= first <= course.rules.length
    and (every _, count in layers[course.rules.length] { count.value() == 1 })
    and every time in first..course.rules.length {
      is_counted(course, time, layers[time], layers[time + 1])
    }
}

spec fn is_counted(course: Course, time: Int, layer: Layer, later: Layer) -> Bool {
  every state, count in layer {
    has_successors(course, time, state, later)
      and count.value()
        == moves_at(course.rules, time + 1).sum(move => share(course, time, state, later, move))
  }
}

spec fn has_successors(course: Course, time: Int, state: State, later: Layer) -> Bool {
  0 <= time < course.rules.length and every move in moves_at(course.rules, time + 1) {
    if course.next_state(time, state, move) is some(next) {
      later.has(next) or not can_pass(course.rules, time + 1, next.position)
    }
  }
}

// The part of a state's count that begins with this move.
spec fn share(course: Course, time: Int, state: State, later: Layer, move: SpecMove) -> Int {
  if not 0 <= time < course.rules.length { return 0 }
  next = course.next_state(time, state, move) else return 0
  count = later.get(next) else return 0
  move.weight * count.value()
}

proof fn weight_through_is_sum(rules: Rules, path: [Int], moves: [SpecMove]) {
  require path.size <= rules.length
  claim weight_through(rules, path, moves)
    == moves.sum(move => move.weight * weight_after(rules, extended(path, move)))

  if moves.size > 0 { weight_through_is_sum(rules, path, moves[1..]) }
}

// A path that can be finished has broken no rule, and ends where a qualifying path passes.
proof fn hopeful_path_survives(rules: Rules, path: [Int]) {
  require path.size > 0
  claim if can_finish(rules, path) {
    survives(rules, path) and can_pass(rules, path.size - 1, path[path.size - 1])
  }
}

// If some path qualifies, an empty list can be finished, and so can the start alone.
proof fn start_is_hopeful(rules: Rules, path: [Int]) {
  require qualifying_weight(rules) > 0
  claim can_finish(rules, path[..0])
  claim if path.size > 0 { can_finish(rules, path[..1]) == (path[0] == rules.start) }

  some_ticket_has_a_finish(rules, [rules.start])
}

// Whether the counts have the state that a path leads to.
spec fn Counts.lists(self, path: [Int], state: State) -> Bool {
  survives(@course.rules, path)
    and @course.state_after(path) == some(state)
    and path.size <= @layers.size
    and @layers[path.size - 1].has(state)
}

// The counts have every state from which a walk can finish.
proof fn survivor_is_counted(counts: Counts, path: [Int]) {
  require survives(counts.course.rules, path)
  decreases path.size
  claim if can_finish(counts.course.rules, path) {
    counts.course.state_after(path) is some(state) and counts.lists(path, state)
  }

  course = counts.course
  state_matches_path(course, path)
  time = path.size - 1
  if time > 0 {
    hopeful_path_survives(course.rules, path)
    prove every walk: Walk {
      if finishes(course.rules, path, walk.positions) {
        finishes(course.rules, path[..time], walk.positions)
      }
    }

    survivor_is_counted(counts, path[..time])
    state_matches_path(course, path[..time])
    moves_are_listed(course.rules, time, path[time] - path[time - 1])
    prove is_counted(course, time - 1, counts.layers[time - 1], counts.layers[time])
  }
}

proof fn count_is_weight(counts: Counts, path: [Int], state: State) {
  require counts.lists(path, state)
  decreases (counts.course.rules.length + 1 - path.size, 1)
  claim counts.layers[path.size - 1][state].value() == weight_after(counts.course.rules, path)

  course = counts.course
  time = path.size - 1
  if time < course.rules.length {
    later = counts.layers[time + 1]
    prove is_counted(course, time, counts.layers[time], later)
    prove every move in moves_at(course.rules, time + 1) {
      share(course, time, state, later, move)
        == move.weight * weight_after(course.rules, extended(path, move))
    } by {
      share_is_weight(counts, path, state, move)
    }

    weight_through_is_sum(course.rules, path, moves_at(course.rules, time + 1))
  }
}

proof fn share_is_weight(counts: Counts, path: [Int], state: State, move: SpecMove) {
  require counts.lists(path, state),
    path.size <= counts.course.rules.length,
    moves_at(counts.course.rules, path.size).has(move)
  decreases (counts.course.rules.length + 1 - path.size, 0)
  claim share(counts.course, path.size - 1, state, counts.layers[path.size], move)
    == move.weight * weight_after(counts.course.rules, extended(path, move))
  claim if counts.course.next_state(path.size - 1, state, move) is some(next)
      and counts.layers[path.size].has(next) {
    counts.lists(extended(path, move), next)
      and extended(path, move) == path + [next.position]
      and counts.layers[path.size][next].value()
        == weight_after(counts.course.rules, extended(path, move))
  }

  course = counts.course
  time = path.size - 1
  prove has_successors(course, time, state, counts.layers[time + 1])
  advance_follows_path(course, path, state, move)
  if course.next_state(time, state, move) is some(next) and counts.layers[time + 1].has(next) {
    count_is_weight(counts, extended(path, move), next)
  } else {
    hopeful_path_survives(course.rules, extended(path, move))
    some_ticket_has_a_finish(course.rules, extended(path, move))
  }
}
