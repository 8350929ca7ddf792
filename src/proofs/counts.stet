// Why each count is the total weight of a path's completions.

part of counts

// Whether the layers from `first` on are filled in.
spec fn are_counted(course: Course, layers: [Layer], first: Int) -> Bool {
  layers.size == course.rules.length + 1
    and 0 <= first <= course.rules.length
    and (every _, count in layers[course.rules.length] { count.value() == 1 })
    and every time in first..course.rules.length {
      is_counted(course, time, layers[time], layers[time + 1])
    }
}

spec fn is_counted(course: Course, time: Int, layer: Layer, later: Layer) -> Bool {
  every state, count in layer {
    count.value()
      == moves_at(course.rules, time + 1).sum(move => share(course, time, state, later, move))
  }
}

// The part of a state's count that begins with this move.
spec fn share(course: Course, time: Int, state: State, later: Layer, move: SpecMove) -> Int {
  if not 0 <= time < course.rules.length { return 0 }
  next = course.next_state(time, state, move) else return 0
  count = later.get(next) else return 0
  move.weight * count.value()
}

proof fn weight_through_is_sum(rules: Rules, path: [Int], moves: [SpecMove]) {
  require path.size <= rules.length
  claim weight_through(rules, path, moves)
    == moves.sum(move => move.weight * weight_after(rules, extended(path, move)))

  if moves.size > 0 { weight_through_is_sum(rules, path, moves[1..]) }
}

proof fn hopeful_path_is_counted(counts: Counts, walk: Walk) {
  require 1 <= walk.positions.size <= counts.layers.size
  claim if can_finish(counts.course.rules, walk.positions) {
    counts.course.state_after(walk.positions) is some(state) and counts.lists(walk.positions, state)
  }

  time = walk.positions.size - 1
  prove has_hopeful_states(counts.course, time, counts.layers[time].keys())
}

proof fn count_is_weight(counts: Counts, path: [Int], state: State) {
  require counts.lists(path, state)
  decreases (counts.course.rules.length + 1 - path.size, 1)
  claim counts.layers[path.size - 1][state].value() == weight_after(counts.course.rules, path)

  course = counts.course
  time = path.size - 1
  if time < course.rules.length {
    later = counts.layers[time + 1]
    prove is_counted(course, time, counts.layers[time], later)
    prove every move in moves_at(course.rules, time + 1) {
      share(course, time, state, later, move)
        == move.weight * weight_after(course.rules, extended(path, move))
    } by {
      share_is_weight(counts, path, state, move)
    }

    weight_through_is_sum(course.rules, path, moves_at(course.rules, time + 1))
  }
}

pub proof fn share_is_weight(counts: Counts, path: [Int], state: State, move: SpecMove) {
  require counts.lists(path, state),
    path.size <= counts.course.rules.length,
    moves_at(counts.course.rules, path.size).has(move)
  decreases (counts.course.rules.length + 1 - path.size, 0)
  claim share(counts.course, path.size - 1, state, counts.layers[path.size], move)
    == move.weight * weight_after(counts.course.rules, extended(path, move))
  claim if counts.course.next_state(path.size - 1, state, move) is some(next)
      and counts.layers[path.size].has(next) {
    counts.lists(extended(path, move), next)
      and extended(path, move) == path + [next.position]
      and counts.layers[path.size][next].value()
        == weight_after(counts.course.rules, extended(path, move))
  }

  course = counts.course
  time = path.size - 1
  advance_follows_path(course, path, state, move)
  if course.next_state(time, state, move) is some(next) and counts.layers[time + 1].has(next) {
    count_is_weight(counts, extended(path, move), next)
  } else {
    hopeful_path_is_counted(counts, Walk { positions: extended(path, move) })
    some_ticket_has_a_finish(course.rules, extended(path, move))
  }
}
