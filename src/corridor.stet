// Works back from the end, to find the positions that are plainly too high or too low to qualify.

import ./course { Course, Window }
import ./moves { Distance }
import ./rules { Period, Rules, Step }

// For the start and each step, a window that no qualifying path is outside of. A position that's
// inside may still have no way to finish. It has no windows while it's open.
pub type Corridor { windows: List<Window> }

// The smallest and the largest move at a step.
data Span { least: Distance, most: Distance }

// Returns a corridor that leaves nothing out, and costs nothing to make.
pub fn Corridor.open() -> Corridor { Corridor { windows: [] } }

// A position is left out if it breaks a rule, or if even the smallest move would take it above the
// next window, or the largest below it.
pub fn Corridor.new(course: Course) -> Corridor {
  length = course.rules.length
  spans = spans_of(course.rules)
  var windows = List.filled(length + 1, Window { low: 1, high: 0 })
  windows[length] = course.window_at(length)
  for time in reverse 0..length {
    (allowed, later) = (course.window_at(time), windows[time + 1])
    low = max(i128(allowed.low), later.low - spans[time].most)
    high = min(i128(allowed.high), later.high - spans[time].least)

    // No path qualifies, so the windows that are left stay empty.
    if low > high { break }
    windows[time] = Window { low: Int(low), high: Int(high) }
  }

  Corridor { windows }
}

pub fn Corridor.is_open(self) -> Bool { @windows.is_empty() }

pub fn Corridor.at(self, time: Int) -> Window { @windows.get(time) else Window {} }

// Returns roughly how many states could be listed for what it costs to make a corridor. Each step
// takes about as much room as a state, and each period that covers it far less time.
pub fn cost_in_states(rules: Rules) -> i128 {
  var covered: i128 = 0
  for period in rules.periods { covered += period.count_covered(rules.length) }
  rules.length + covered / 16
}

// Returns each step's span, with step 1 first. It doesn't list the moves, which could be far too
// many at a step that no walk reaches.
fn spans_of(rules: Rules) -> List<Span> {
  var spans = List.filled(rules.length, span_of(rules.steps))
  for period in rules.periods { apply_period(period, edit spans) }
  spans
}

fn apply_period(period: Period, edit spans: List<Span>) {
  own = span_of(period.steps)
  for count in 0..period.count_covered(spans.size) {
    edit span = spans[period.first + count * period.stride - 1]
    span = match period.kind {
      :instead => own
      :on_top => Span { least: span.least + own.least, most: span.most + own.most }
    }
  }
}

fn span_of(steps: [Step]) -> Span {
  var least = Int.max_value(), most = Int.min_value()
  for step in steps {
    if step.weight > 0 {
      (least, most) = (min(least, step.size), max(most, step.size))
    }
  }

  Span { least, most }
}
