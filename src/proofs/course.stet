// Why judging a walk one step at a time agrees with the meaning of the rules.

part of course

// Whether each step's window has just the positions that meet all of its checkpoints.
spec fn are_folded(checkpoints: [Checkpoint], windows: Map<Int, Window>) -> Bool {
  every time: Int, position: Int {
    (windows.get(time) else Window {}).has(position) == every checkpoint in checkpoints {
      if checkpoint.step == time { hits(checkpoint.target, position) }
    }
  }
}

// Whether a state has all that the rules need to know about a path.
spec fn describes(rules: Rules, state: State, path: [Int]) -> Bool {
  path.size > 0
    and state.position == path[path.size - 1]
    and (if rules.lead_changes is not none {
      state.leader == leader(path) and state.lead_changes == lead_changes(path)
    })
    and (if rules.peak is some(peak) { state.has_touched_peak == path.has(peak) })
}

// Judging a walk one step at a time agrees with judging its whole path.
pub proof fn state_matches_path(course: Course, path: [Int]) {
  require is_walk(course.rules, path)
  decreases path.size
  claim (course.state_after(path) is not none) == survives(course.rules, path)
  claim if course.state_after(path) is some(state) { describes(course.rules, state, path) }

  rules = course.rules
  time = path.size - 1
  walk_fits(rules, path)
  if time > 0 {
    before = path[..time]
    state_matches_path(course, before)
  }
}

pub proof fn beginning_survives(rules: Rules, path: [Int], size: Int) {
  require survives(rules, path), 1 <= size <= path.size
  decreases path.size - size
  claim survives(rules, path[..size])

  if size < path.size { beginning_survives(rules, path, size + 1) }
}

// A path that can be finished has broken no rule, and ends where a qualifying path passes.
pub proof fn hopeful_path_survives(rules: Rules, path: [Int]) {
  require path.size > 0
  claim if can_finish(rules, path) {
    survives(rules, path) and can_pass(rules, path.size - 1, path[path.size - 1])
  }
}

// `next_state` gives the state of the path with one more move.
pub proof fn advance_follows_path(course: Course, path: [Int], state: State, move: SpecMove) {
  require survives(course.rules, path), path.size <= course.rules.length
  require course.state_after(path) == some(state), moves_at(course.rules, path.size).has(move)
  claim is_walk(course.rules, extended(path, move))
  claim course.next_state(path.size - 1, state, move) == course.state_after(extended(path, move))
  claim (course.next_state(path.size - 1, state, move) is not none)
    == survives(course.rules, extended(path, move))
  claim if course.next_state(path.size - 1, state, move) is some(next) {
    extended(path, move) == path + [next.position]
  }

  longer = extended(path, move)
  moves_are_listed(course.rules, path.size, move.size)
  walk_fits(course.rules, longer)
  state_matches_path(course, path)
}
