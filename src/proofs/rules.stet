// Why checking for overflow a period at a time agrees with the rule for the whole calendar.

part of rules

// The rule asks nothing more of a walk that has no periods.
proof fn usual_sizes_fit(steps: [Step], start: Int, length: Int) {
  require fits_int(start), length >= 0
  require every step in steps {
    if step.weight > 0 { fits_int(start + length * step.size) }
  }

  decreases steps.size
  claim fits_int(start + length * longest(steps, 1))
    and fits_int(start - length * longest(steps, -1))

  if steps.size > 0 { usual_sizes_fit(steps[..steps.size - 1], start, length) }
}

proof fn periods_add_distance(rules: Rules, count: Int, direction: Int) {
  require rules.length >= 0, 0 <= count <= rules.periods.size
  decreases rules.periods.size - count
  claim 0
    <= farthest(rules.steps, rules.periods[..count], rules.length, direction)
    <= farthest(rules.steps, rules.periods, rules.length, direction)

  if count < rules.periods.size { periods_add_distance(rules, count + 1, direction) }
}

pub proof fn covered_by_strides(period: Period, time: Int) {
  require is_valid_period(period), time >= 0
  decreases time

  spec end = min(period.last else time, time)
  claim times_covered(period, time)
    == if end < period.first { 0 } else { (end - period.first) / period.stride + 1 }

  if time > 0 { covered_by_strides(period, time - 1) }
}
