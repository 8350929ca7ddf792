// Why each count is the total weight of a path's completions.

part of counts

// Whether the layers from `first` on are filled in.
spec fn are_counted(course: Course, layers: [Layer], first: Int) -> Bool {
  layers.size == course.rules.length + 1
    and 0 <= first <= course.rules.length
    and (every _, count in layers[course.rules.length] { count.value() == 1 })
    and every time in first..course.rules.length {
      is_counted(course, time, layers[time], layers[time + 1])
    }
}

spec fn is_counted(course: Course, time: Int, layer: Layer, later: Layer) -> Bool {
  every state, count in layer {
    has_successors(course, time, state, later)
      and count.value() == course.rules.steps.sum(step => share(course, time, state, later, step))
  }
}

spec fn has_successors(course: Course, time: Int, state: State, later: Layer) -> Bool {
  0 <= time < course.rules.length and every step in course.rules.steps {
    if course.advance(time, state, step) is some(next) { later.has(next) }
  }
}

// The part of a state's count that begins with this step.
spec fn share(course: Course, time: Int, state: State, later: Layer, step: Step) -> Int {
  if not 0 <= time < course.rules.length { return 0 }
  next = course.advance(time, state, step) else return 0
  count = later.get(next) else return 0
  step.weight * count.value()
}

proof fn weight_through_is_sum(rules: Rules, path: [Int], steps: [Step]) {
  require path.size <= rules.length
  claim weight_through(rules, path, steps)
    == steps.sum(step => step.weight * weight_after(rules, extended(path, step)))

  if steps.size > 0 { weight_through_is_sum(rules, path, steps[1..]) }
}

proof fn dead_path_has_no_weight(rules: Rules, path: [Int]) {
  require path.size > 0, not survives(rules, path)
  decreases rules.length + 1 - path.size
  claim weight_after(rules, path) == 0

  if path.size <= rules.length {
    prove every step in rules.steps { weight_after(rules, extended(path, step)) == 0 } by {
      longer = extended(path, step)
      dead_path_has_no_weight(rules, longer)
    }
  }
}

// Whether the counts have the state that a path leads to.
spec fn Counts.lists(self, path: [Int], state: State) -> Bool {
  survives(@course.rules, path)
    and @course.state_after(path) == some(state)
    and path.size <= @layers.size
    and @layers[path.size - 1].has(state)
}

proof fn count_is_weight(counts: Counts, path: [Int], state: State) {
  require counts.lists(path, state)
  decreases (counts.course.rules.length + 1 - path.size, 1)
  claim counts.layers[path.size - 1][state].value() == weight_after(counts.course.rules, path)

  course = counts.course
  time = path.size - 1
  if time < course.rules.length {
    later = counts.layers[time + 1]
    prove is_counted(course, time, counts.layers[time], later)
    prove every step in course.rules.steps {
      share(course, time, state, later, step)
        == step.weight * weight_after(course.rules, extended(path, step))
    } by {
      share_is_weight(counts, path, state, step)
    }

    weight_through_is_sum(course.rules, path, course.rules.steps)
  }
}

proof fn share_is_weight(counts: Counts, path: [Int], state: State, step: Step) {
  require counts.lists(path, state),
    path.size <= counts.course.rules.length,
    counts.course.rules.steps.has(step)
  decreases (counts.course.rules.length + 1 - path.size, 0)
  claim share(counts.course, path.size - 1, state, counts.layers[path.size], step)
    == step.weight * weight_after(counts.course.rules, extended(path, step))
  claim if counts.course.advance(path.size - 1, state, step) is some(next) {
    counts.lists(extended(path, step), next)
      and extended(path, step) == path + [next.position]
      and counts.layers[path.size][next].value()
        == weight_after(counts.course.rules, extended(path, step))
  }

  course = counts.course
  time = path.size - 1
  prove has_successors(course, time, state, counts.layers[time + 1])
  if step.weight > 0 {
    advance_follows_path(course, path, state, step)
    if course.advance(time, state, step) is some(next) {
      count_is_weight(counts, extended(path, step), next)
    } else {
      dead_path_has_no_weight(course.rules, extended(path, step))
    }
  }
}
