// Why no path that qualifies leaves the corridor.

part of corridor

// Whether a window has every position that a qualifying path can have at this step.
spec fn leaves_no_path_out(rules: Rules, time: Int, window: Window) -> Bool {
  every position: Int {
    if can_pass(rules, time, position) { window.has(position) }
  }
}

// Whether each span has its step's moves, once the first `count` periods have applied.
spec fn are_spans(rules: Rules, count: Int, spans: [Span]) -> Bool {
  0 <= count <= rules.periods.size and spans.size == rules.length and every time, span in spans {
    are_between(moves_under(rules.steps, rules.periods[..count], time + 1), span.least, span.most)
  }
}

// Whether `after` is what a period, whose sizes span `own`, makes of a step's span.
spec fn is_changed(period: Period, own: Span, before: Span, after: Span) -> Bool {
  match period.kind {
    :instead => after == own
    :on_top => after.least == before.least + own.least and after.most == before.most + own.most
  }
}

// Going by strides meets just the steps that a period covers.
proof fn next_covered(period: Period, length: Int, count: Int) {
  require is_valid_period(period), length >= 0, count >= 0

  spec step = period.first + count * period.stride
  claim if count < times_covered(period, length) {
    1 <= step <= length and covers(period, step)
  } else {
    every later in step..=length { not covers(period, later) }
  }

  claim every between in step + 1..step + period.stride { not covers(period, between) }

  covered_by_strides(period, length)
}

// A qualifying path is where the rules allow, and at most a move from where it is next.
proof fn path_moves_on(rules: Rules, time: Int, position: Int, span: Span, later: Window) {
  require is_valid(rules), 0 <= time < rules.length, leaves_no_path_out(rules, time + 1, later)
  require are_between(moves_at(rules, time + 1), span.least, span.most)
  claim if can_pass(rules, time, position) {
    allows(rules, time, position) and later.low - span.most <= position <= later.high - span.least
  }

  prove every walk: Walk {
    if qualifies(rules, walk.positions) and walk.positions[time] == position {
      later.low - span.most <= position <= later.high - span.least
    }
  } by {
    next = walk.positions[time + 1]
    walk_fits(rules, walk.positions[..time + 2])
    moves_are_listed(rules, time + 1, next - position)
    prove can_pass(rules, time + 1, next)
  }
}

// Every qualifying path is somewhere at each step.
proof fn empty_window_is_final(rules: Rules, time: Int) {
  require is_valid(rules), 0 <= time <= rules.length
  require every position: Int { not can_pass(rules, time, position) }
  claim every walk: Walk { not qualifies(rules, walk.positions) }

  prove every walk: Walk { not qualifies(rules, walk.positions) } by {
    if qualifies(rules, walk.positions) {
      walk_fits(rules, walk.positions[..time + 1])
      prove can_pass(rules, time, walk.positions[time])
    }
  }
}
