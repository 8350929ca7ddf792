// Counts the tickets that lead to one path, a step at a time.

part of tickets

// How many of the first `count` tickets finish `path` as `goal`.
spec fn tally(rules: Rules, path: [Int], moves: [SpecMove], goal: [Int], count: Int) -> Int {
  decreases max(count, 0)
  claim 0 <= result <= max(count, 0)

  if count <= 0 { return 0 }
  tally(rules, path, moves, goal, count - 1)
    + if finish(rules, path, moves, count - 1) == goal { 1 } else { 0 }
}

proof fn tally_is_count(rules: Rules, path: [Int], goal: [Int], count: Int) {
  require count >= 0
  decreases count
  claim tally(rules, path, moves_at(rules, path.size), goal, count)
    == range_list(0, count).count(ticket => holder_from(rules, path, ticket) == goal)

  if count > 0 { tally_is_count(rules, path, goal, count - 1) }
}

proof fn weights_are_not_negative(rules: Rules, path: [Int], moves: [SpecMove]) {
  require is_valid(rules), every move in moves { move.weight >= 0 }
  decreases (max(rules.length + 1 - path.size, 0), moves.size)
  claim weight_through(rules, path, moves) >= 0
  claim if moves == moves_at(rules, path.size) { weight_after(rules, path) >= 0 }

  if moves.size > 0 and path.size <= rules.length {
    weights_are_not_negative(rules, extended(path, moves[0]), moves_at(rules, path.size + 1))
    weights_are_not_negative(rules, path, moves[1..])
  }
}

proof fn walk_has_weight(rules: Rules, path: [Int], time: Int) {
  require is_valid(rules), qualifies(rules, path), 1 <= time <= path.size
  decreases path.size - time
  claim weight_from(rules, path, time) > 0

  if time < path.size { walk_has_weight(rules, path, time + 1) }
}

// The first move's tickets come in runs of its weight, and each run stands for one later ticket.
proof fn tally_first_move(
  rules: Rules,
  path: [Int],
  moves: [SpecMove],
  goal: [Int],
  runs: Int,
  rest: Int,
) {
  require moves.size > 0, path.size <= rules.length, moves[0].weight > 0
  require runs >= 0, 0 <= rest <= moves[0].weight
  require runs + min(rest, 1) <= weight_after(rules, extended(path, moves[0]))
  decreases (runs, rest)
  claim tally(rules, path, moves, goal, runs * moves[0].weight + rest)
    == moves[0].weight * tally(
      rules,
      extended(path, moves[0]),
      moves_at(rules, path.size + 1),
      goal,
      runs,
    )
      + if finish(rules, extended(path, moves[0]), moves_at(rules, path.size + 1), runs) == goal {
        rest
      } else {
        0
      }

  weight = moves[0].weight
  if rest > 0 {
    tally_first_move(rules, path, moves, goal, runs, rest - 1)
  } else if runs > 0 {
    tally_first_move(rules, path, moves, goal, runs - 1, weight)
  }
}

// The tickets after the first move's share belong to the other moves.
proof fn tally_other_moves(
  rules: Rules,
  path: [Int],
  moves: [SpecMove],
  goal: [Int],
  share: Int,
  count: Int,
) {
  require moves.size > 0, path.size <= rules.length, share >= 0, count >= 0
  require share == moves[0].weight * weight_after(rules, extended(path, moves[0]))
  decreases count
  claim tally(rules, path, moves, goal, share + count)
    == tally(rules, path, moves, goal, share) + tally(rules, path, moves[1..], goal, count)

  if count > 0 {
    tally_other_moves(rules, path, moves, goal, share, count - 1)
  }
}

proof fn tally_after(rules: Rules, path: [Int], goal: [Int]) {
  require is_valid(rules), 1 <= path.size <= rules.length + 1
  decreases (rules.length + 1 - path.size, 1, 0)
  claim tally(rules, path, moves_at(rules, path.size), goal, weight_after(rules, path))
    == if finishes(rules, path, goal) { weight_from(rules, goal, path.size) } else { 0 }

  if path.size <= rules.length { tally_through(rules, path, moves_at(rules, path.size), goal) }
  if path.size < goal.size {
    moves_are_listed(rules, path.size, goal[path.size] - goal[path.size - 1])
  }
}

proof fn tally_through(rules: Rules, path: [Int], moves: [SpecMove], goal: [Int]) {
  require is_valid(rules), 1 <= path.size <= rules.length, have_weights(moves)
  decreases (rules.length + 1 - path.size, 0, moves.size)
  claim tally(rules, path, moves, goal, weight_through(rules, path, moves))
    == if finishes(rules, path, goal) {
      listed_weight(moves, goal[path.size] - goal[path.size - 1])
        * weight_from(rules, goal, path.size + 1)
    } else {
      0
    }

  if moves.size > 0 {
    move = moves[0]
    longer = extended(path, move)
    later = weight_after(rules, longer)
    weights_are_not_negative(rules, longer, moves_at(rules, longer.size))
    weights_are_not_negative(rules, path, moves[1..])
    if move.weight > 0 { tally_first_move(rules, path, moves, goal, later, 0) }

    tally_other_moves(
      rules,
      path,
      moves,
      goal,
      move.weight * later,
      weight_through(rules, path, moves[1..]),
    )
    tally_after(rules, longer, goal)
    tally_through(rules, path, moves[1..], goal)
  }
}
