// Counts the tickets that lead to one path, a step at a time.

part of tickets

// How many of the first `count` tickets finish `path` as `goal`.
spec fn tally(rules: Rules, path: [Int], steps: [Step], goal: [Int], count: Int) -> Int {
  decreases max(count, 0)
  claim 0 <= result <= max(count, 0)

  if count <= 0 { return 0 }
  tally(rules, path, steps, goal, count - 1)
    + if finish(rules, path, steps, count - 1) == goal { 1 } else { 0 }
}

proof fn tally_is_count(rules: Rules, goal: [Int], count: Int) {
  require count >= 0
  decreases count
  claim tally(rules, [rules.start], rules.steps, goal, count)
    == range_list(0, count).count(ticket => holder(rules, ticket) == goal)

  if count > 0 { tally_is_count(rules, goal, count - 1) }
}

spec fn have_weights(steps: [Step]) -> Bool {
  every step in steps { step.weight >= 0 }
}

proof fn weights_are_not_negative(rules: Rules, path: [Int], steps: [Step]) {
  require is_valid(rules), every step in steps { step.weight >= 0 }
  decreases (max(rules.length + 1 - path.size, 0), steps.size)
  claim weight_through(rules, path, steps) >= 0
  claim if steps == rules.steps { weight_after(rules, path) >= 0 }

  if steps.size > 0 and path.size <= rules.length {
    weights_are_not_negative(rules, extended(path, steps[0]), rules.steps)
    weights_are_not_negative(rules, path, steps[1..])
  }
}

proof fn walk_has_weight(rules: Rules, path: [Int], time: Int) {
  require is_valid(rules), qualifies(rules, path), 0 <= time < path.size
  decreases path.size - time
  claim path_weight(rules, path[time..]) > 0

  if time < path.size - 1 { walk_has_weight(rules, path, time + 1) }
}

// The first step's tickets come in runs of its weight, and each run stands for one later ticket.
proof fn tally_first_step(
  rules: Rules,
  path: [Int],
  steps: [Step],
  goal: [Int],
  runs: Int,
  rest: Int,
) {
  require steps.size > 0, path.size <= rules.length, steps[0].weight > 0
  require runs >= 0, 0 <= rest <= steps[0].weight
  require runs + min(rest, 1) <= weight_after(rules, extended(path, steps[0]))
  decreases (runs, rest)
  claim tally(rules, path, steps, goal, runs * steps[0].weight + rest)
    == steps[0].weight * tally(rules, extended(path, steps[0]), rules.steps, goal, runs)
      + if finish(rules, extended(path, steps[0]), rules.steps, runs) == goal { rest } else { 0 }

  weight = steps[0].weight
  if rest > 0 {
    tally_first_step(rules, path, steps, goal, runs, rest - 1)
  } else if runs > 0 {
    tally_first_step(rules, path, steps, goal, runs - 1, weight)
  }
}

// The tickets after the first step's share belong to the other steps.
proof fn tally_other_steps(
  rules: Rules,
  path: [Int],
  steps: [Step],
  goal: [Int],
  share: Int,
  count: Int,
) {
  require steps.size > 0, path.size <= rules.length, share >= 0, count >= 0
  require share == steps[0].weight * weight_after(rules, extended(path, steps[0]))
  decreases count
  claim tally(rules, path, steps, goal, share + count)
    == tally(rules, path, steps, goal, share) + tally(rules, path, steps[1..], goal, count)

  if count > 0 {
    tally_other_steps(rules, path, steps, goal, share, count - 1)
  }
}

spec fn can_become(rules: Rules, path: [Int], goal: [Int]) -> Bool {
  qualifies(rules, goal) and path.size <= goal.size and goal[..path.size] == path
}

proof fn tally_after(rules: Rules, path: [Int], goal: [Int]) {
  require is_valid(rules), 1 <= path.size <= rules.length + 1
  decreases (rules.length + 1 - path.size, rules.steps.size + 1)
  claim tally(rules, path, rules.steps, goal, weight_after(rules, path))
    == if can_become(rules, path, goal) { path_weight(rules, goal[path.size - 1..]) } else { 0 }

  if path.size <= rules.length { tally_through(rules, path, rules.steps, goal) }
}

proof fn tally_through(rules: Rules, path: [Int], steps: [Step], goal: [Int]) {
  require is_valid(rules), 1 <= path.size <= rules.length, have_weights(steps)
  decreases (rules.length + 1 - path.size, steps.size)
  claim tally(rules, path, steps, goal, weight_through(rules, path, steps))
    == if can_become(rules, path, goal) {
      size_weight(steps, goal[path.size] - goal[path.size - 1])
        * path_weight(rules, goal[path.size..])
    } else {
      0
    }

  if steps.size > 0 {
    step = steps[0]
    longer = extended(path, step)
    later = weight_after(rules, longer)
    weights_are_not_negative(rules, longer, rules.steps)
    weights_are_not_negative(rules, path, steps[1..])
    if step.weight > 0 { tally_first_step(rules, path, steps, goal, later, 0) }

    tally_other_steps(
      rules,
      path,
      steps,
      goal,
      step.weight * later,
      weight_through(rules, path, steps[1..]),
    )
    tally_after(rules, longer, goal)
    tally_through(rules, path, steps[1..], goal)
  }
}
