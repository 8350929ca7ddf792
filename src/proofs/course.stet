// Why judging a walk one step at a time agrees with the meaning of the rules.

part of course

spec fn Window.has(self, position: Int) -> Bool { @low <= position <= @high }

// Whether each step's window has just the positions that meet all of its checkpoints.
spec fn are_folded(checkpoints: [Checkpoint], windows: Map<Int, Window>) -> Bool {
  every time: Int, position: Int {
    (windows.get(time) else Window {}).has(position) == every checkpoint in checkpoints {
      if checkpoint.step == time { hits(checkpoint.target, position) }
    }
  }
}

// Whether a state has all that the rules need to know about a path.
spec fn describes(rules: Rules, state: State, path: [Int]) -> Bool {
  path.size > 0
    and state.position == path[path.size - 1]
    and (if rules.lead_changes is not none {
      state.leader == leader(path) and state.lead_changes == lead_changes(path)
    })
    and (if rules.peak is some(peak) { state.has_touched_peak == path.has(peak) })
}

// A walk could go on to its end with any one step, and still be within an Int.
proof fn has_room(rules: Rules, path: [Int], step: Step) {
  require is_valid(rules), is_walk(rules, path), rules.steps.has(step), step.weight > 0
  decreases path.size
  claim fits_int(path[path.size - 1])
  claim fits_int(path[path.size - 1] + (rules.length + 1 - path.size) * step.size)

  if path.size > 1 {
    before = path[..path.size - 1]
    size = path[path.size - 1] - path[path.size - 2]
    if rules.steps.first_where(each => each.size == size and each.weight > 0) is some(last) {
      has_room(rules, before, step)
      has_room(rules, before, last)
      between_ends(path[path.size - 2], rules.length + 1 - path.size, size, step.size)
    }
  }
}

proof fn between_ends(from: Int, count: Int, one: Int, other: Int) {
  require count >= 0,
    fits_int(from),
    fits_int(from + (count + 1) * one),
    fits_int(from + (count + 1) * other)
  claim fits_int(from + one) and fits_int(from + one + count * other)

  prove if one >= other { count * one >= count * other } else { count * one <= count * other }
}

proof fn walk_fits(rules: Rules, path: [Int]) {
  require is_valid(rules), is_walk(rules, path)
  claim fits_int(path[path.size - 1])

  if rules.steps.first_where(step => step.weight > 0) is some(step) { has_room(rules, path, step) }
}

// Judging a walk one step at a time agrees with judging its whole path.
pub proof fn state_matches_path(course: Course, path: [Int]) {
  require is_walk(course.rules, path)
  decreases path.size
  claim (course.state_after(path) is not none) == survives(course.rules, path)
  claim if course.state_after(path) is some(state) { describes(course.rules, state, path) }

  rules = course.rules
  time = path.size - 1
  walk_fits(rules, path)
  if time > 0 {
    before = path[..time]
    state_matches_path(course, before)
  }
}

pub proof fn prefix_survives(rules: Rules, path: [Int]) {
  require survives(rules, path), path.size > 1
  claim survives(rules, path[..path.size - 1])
}

// `next_state` gives the state of the path with one more move.
pub proof fn advance_follows_path(course: Course, path: [Int], state: State, move: SpecMove) {
  require survives(course.rules, path), path.size <= course.rules.length
  require course.state_after(path) == some(state), moves_at(course.rules, path.size).has(move)
  claim is_walk(course.rules, extended(path, move))
  claim course.next_state(path.size - 1, state, move) == course.state_after(extended(path, move))
  claim (course.next_state(path.size - 1, state, move) is not none)
    == survives(course.rules, extended(path, move))
  claim if course.next_state(path.size - 1, state, move) is some(next) {
    extended(path, move) == path + [next.position]
  }

  longer = extended(path, move)
  walk_fits(course.rules, longer)
  state_matches_path(course, path)
}
