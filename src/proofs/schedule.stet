// What a list of periods' indexes stands for, and why the totals can be multiplied by halves.

part of schedule

spec fn Sizes.are_from(self, rules: Rules) -> Bool {
  exact(@usual) == distinct_moves(rules.steps)
    and @periods.size == rules.periods.size
    and every index, moves in @periods {
      exact(moves) == distinct_moves(rules.periods[index].steps)
    }
}

// The moves that are left once each of these periods has applied to the usual sizes.
spec fn applied(rules: Rules, indexes: [Int]) -> [SpecMove] {
  index = indexes.last() else return distinct_moves(rules.steps)
  period = rules.periods.get(index) else return []
  changed_by(period, applied(rules, indexes[..indexes.size - 1]))
}

// Each period lengthens a move by an Int at most.
proof fn applied_is_between(rules: Rules, indexes: [Int]) {
  decreases indexes.size

  spec most = (indexes.size + 1) * (1 << 63)
  claim are_between(applied(rules, indexes), -most, most)

  usable_is_between(rules.steps)
  if indexes.last() is some(index) and rules.periods.get(index) is some(period) {
    earlier = indexes[..indexes.size - 1]
    applied_is_between(rules, earlier)
    sums_are_between(
      applied(rules, earlier),
      distinct_moves(period.steps),
      (1 << 63) - most,
      most - (1 << 63),
      -(1 << 63),
      1 << 63,
    )
  }
}

proof fn equal_totals_make_a_power(rules: Rules, from: Int, to: Int) {
  require from <= to, to - from <= 1 or rules.periods.size == 0
  decreases to - from
  claim weight_between(rules, from, to)
    == big.power(moves_at(rules, to).sum(move => move.weight), to - from)

  if from < to { equal_totals_make_a_power(rules, from + 1, to) }
}

proof fn halves_multiply(rules: Rules, from: Int, middle: Int, to: Int) {
  require from <= middle <= to
  decreases middle - from
  claim weight_between(rules, from, to)
    == weight_between(rules, from, middle) * weight_between(rules, middle, to)

  if from < middle { halves_multiply(rules, from + 1, middle, to) }
}
