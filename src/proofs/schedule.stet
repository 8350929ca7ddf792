// What a list of periods' indexes stands for, and why the totals can be multiplied by halves.

part of schedule

spec fn Sizes.are_from(self, rules: Rules) -> Bool {
  are_joined(@usual, rules.steps)
    and @periods.size == rules.periods.size
    and every index, moves in @periods { are_joined(moves, rules.periods[index].steps) }
}

spec fn are_joined(moves: [Move], steps: [Step]) -> Bool {
  exact(moves) == distinct_moves(steps) and are_within(moves, move_limit(0))
}

// The moves that are left once each of these periods has applied to the usual sizes.
spec fn applied(rules: Rules, indexes: [Int]) -> [SpecMove] {
  index = indexes.last() else return distinct_moves(rules.steps)
  period = rules.periods.get(index) else return []
  changed_by(period, applied(rules, indexes[..indexes.size - 1]))
}

proof fn equal_totals_make_a_power(rules: Rules, from: Int, to: Int) {
  require from <= to, to - from <= 1 or rules.periods.size == 0
  decreases to - from
  claim weight_between(rules, from, to)
    == big.power(moves_at(rules, to).sum(move => move.weight), to - from)

  if from < to { equal_totals_make_a_power(rules, from + 1, to) }
}

proof fn halves_multiply(rules: Rules, from: Int, middle: Int, to: Int) {
  require from <= middle <= to
  decreases middle - from
  claim weight_between(rules, from, to)
    == weight_between(rules, from, middle) * weight_between(rules, middle, to)

  if from < middle { halves_multiply(rules, from + 1, middle, to) }
}
