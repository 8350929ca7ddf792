// Works back from the end, to find the positions that are plainly too high or too low to qualify.

part proofs/corridor

import ./course { Course, Window }
import ./listing {
  are_between, distinct_moves, moves_are_listed, moves_at, moves_under, sums_are_between,
}
import ./meaning {
  Walk, allows, can_pass, covers, is_valid, is_valid_period, qualifies, times_covered,
}
import ./proofs/room { walk_fits }
import ./rules { Period, Rules, covered_by_strides }
import ./span { Span, most_periods, move_limit, span_of }

// For the start and each step, a window that no qualifying path is outside of. A position that's
// inside may still have no way to finish.
pub type Corridor { windows: List<Window> }

// Whether it's as long as the walk, and every path that qualifies stays inside.
pub spec fn Corridor.suits(self, rules: Rules) -> Bool {
  @windows.size == rules.length + 1
    and every time, window in @windows { leaves_no_path_out(rules, time, window) }
}

// A position is left out if it breaks a rule, or if even the smallest move would take it above the
// next window, or the largest below it.
pub fn Corridor.new(course: Course) -> Corridor {
  claim result.suits(course.rules)

  length = course.rules.length
  spans = spans_of(course.rules)
  var windows = List.filled(length + 1, Window { low: 1, high: 0 })
  windows[length] = course.window_at(length)
  for time in reverse 0..length {
    invariant every done in time..=length { leaves_no_path_out(course.rules, done, windows[done]) }

    (allowed, later) = (course.window_at(time), windows[time + 1])
    low = max(i128(allowed.low), later.low - spans[time].most)
    high = min(i128(allowed.high), later.high - spans[time].least)
    prove every position: Int {
      if can_pass(course.rules, time, position) { low <= position <= high }
    } by {
      path_moves_on(course.rules, time, position, spans[time], later)
    }

    proof if low > high { empty_window_is_final(course.rules, time) }

    // No path qualifies, so the windows that are left stay empty.
    if low > high { break }
    windows[time] = Window { low: Int(low), high: Int(high) }
  }

  Corridor { windows }
}

// Returns the window for a walk that has taken `time` steps.
pub fn Corridor.at(self, time: Int) -> Window {
  proved require 0 <= time < @windows.size

  @windows[time]
}

// Returns roughly how many states could be listed for what it costs to make a corridor. Each step
// takes about as much room as a state, and each period that covers it far less time.
pub fn cost_in_states(rules: Rules) -> i128 {
  proved require is_valid(rules)

  var covered: i128 = 0
  for period in rules.periods { covered += period.count_covered(rules.length) }
  rules.length + covered / 16
}

// Returns each step's span, with step 1 first. It doesn't list the moves, which could be far too
// many at a step that no walk reaches.
fn spans_of(rules: Rules) -> List<Span> {
  proved require is_valid(rules)
  claim are_spans(rules, rules.periods.size, result)

  var spans = List.filled(rules.length, span_of(rules.steps))
  for index, period in rules.periods {
    // Each span has the moves that the periods so far give its step.
    invariant are_spans(rules, index, spans)
    invariant every span in spans { span.is_within(move_limit(index)) }

    own = span_of(period.steps)
    spec before = spans
    change_spans(period, own, edit spans)
    prove every time, span in spans {
      are_between(
        moves_under(rules.steps, rules.periods[..index + 1], time + 1),
        span.least,
        span.most,
      )
    } by {
      moves = moves_under(rules.steps, rules.periods[..index], time + 1)
      sums_are_between(
        moves,
        distinct_moves(period.steps),
        before[time].least,
        before[time].most,
        own.least,
        own.most,
      )
    }
  }

  spans
}

// Changes the span of each step that a period covers. `own` is the span of the period's sizes.
fn change_spans(period: Period, own: Span, edit spans: List<Span>) {
  proved require is_valid_period(period) and own.is_within(move_limit(0))
  proved require every span in spans { span.is_within(move_limit(most_periods - 1)) }
  claim spans.size == old spans.size
  claim every time, span in spans {
    if covers(period, time + 1) {
      is_changed(period, own, (old spans)[time], span)
    } else {
      span == (old spans)[time]
    }
  }

  for count in 0..period.count_covered(spans.size) {
    invariant every time, span in spans {
      if covers(period, time + 1) and time + 1 < period.first + count * period.stride {
        is_changed(period, own, (old spans)[time], span)
      } else {
        span == (old spans)[time]
      }
    }

    proof next_covered(period, old spans.size, count)
    edit span = spans[period.first + count * period.stride - 1]
    span = match period.kind {
      :instead => own
      :on_top => Span { least: span.least + own.least, most: span.most + own.most }
    }
  }
}
