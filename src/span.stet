// How far a move can go: at all, and with a given list of sizes.

import ./listing { are_between, distinct_moves, distinct_moves_are_between }
import ./meaning { longest }
import ./rules { Step }

// A size is an Int, so it's no farther from 0 than this.
const size_limit: i128 = 1 << 63

// The periods are in a list, so there are no more than the largest Size.
pub const most_periods = 1 << 56

// How far from 0 a move can be once this many periods have applied. It begins as a usual size, and
// each period adds one more size at most.
pub spec fn move_limit(periods: Int) -> Int { (periods + 1) * size_limit }

// A move may be too large for an Int, and still go from one Int to another. This goes up to
// `move_limit(most_periods)`, so it has room for any move on any calendar.
pub type Distance = i128 where -distance_limit <= it <= distance_limit

const distance_limit: i128 = (most_periods + 1) * size_limit

// The smallest and the largest of some moves.
pub data Span { least: Distance, most: Distance }

// Returns the span of the sizes that have some weight.
pub fn span_of(steps: [Step]) -> Span {
  claim result.rise() == longest(steps, 1) and result.fall() == longest(steps, -1)
  claim are_between(distinct_moves(steps), result.least, result.most)
  claim result.is_within(move_limit(0))

  var least = Int.max_value(), most = Int.min_value()
  for step in steps {
    if step.weight > 0 {
      (least, most) = (min(least, step.size), max(most, step.size))
    }
  }

  proof distinct_moves_are_between(steps, least, most)
  Span { least, most }
}

// Returns how far a move can go up, which is 0 if none does.
pub fn Span.rise(self) -> i128 { max(@most, 0) }

// Returns how far a move can go down, which is 0 if none does.
pub fn Span.fall(self) -> i128 { max(-@least, 0) }

pub spec fn Span.is_within(self, limit: Int) -> Bool {
  @least.abs() <= limit and @most.abs() <= limit
}
