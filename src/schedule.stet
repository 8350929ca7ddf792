// Works out the moves at each step from the calendar, and keeps them.

part proofs/schedule

import big { Nat }

import ./listing { SpecMove, changed_by, distinct_moves, moves_at, moves_under, sums_are_between }
import ./meaning { covers, is_valid, overall_weight, weight_between }
import ./moves { Move, are_within, exact, joined, stacked, total_weight }
import ./rules { Period, Rules, Step }
import ./span { move_limit }

// The moves at the first few steps. It grows only as walks get further, since they may die out long
// before their length. Steps that have the same periods in effect share one list, which `known`
// finds by those periods' indexes.
pub type Schedule { sizes: Sizes, steps: List<SharedMoves>, known: Map<List<Int>, SharedMoves> }

// The usual sizes and each period's. They're joined just once, since a list may be long and be in
// effect with many different periods.
data Sizes { usual: List<Move>, periods: List<List<Move>> }

type SharedMoves = Frozen<List<Move>>

// Whether it has the right moves for this many steps.
pub spec fn Schedule.follows(self, rules: Rules, count: Int) -> Bool {
  @steps.size == count
    and @sizes.are_from(rules)
    and (every time, moves in @steps { exact(moves) == moves_at(rules, time + 1) })
    and every indexes, moves in @known { exact(moves) == applied(rules, indexes) }
}

// Whether this step is the next to work out, or the latest.
pub spec fn Schedule.is_ready_for(self, rules: Rules, step: Int) -> Bool {
  @follows(rules, step - 1) or @follows(rules, step)
}

pub fn Schedule.new(rules: Rules) -> Schedule {
  claim result.follows(rules, 0)

  sizes = Sizes {
    usual: joined(rules.steps),
    periods: rules.periods.map(period => joined(period.steps)),
  }

  Schedule { sizes, steps: [], known: Map() }
}

// Works out the moves at a step, unless it already has. The steps have to come in order.
pub fn Schedule.work_out(edit self, rules: Rules, step: Int) {
  proved require is_valid(rules) and @is_ready_for(rules, step)
  claim @follows(rules, step)

  if step <= @steps.size { return }

  indexes = periods_in_effect(rules, step)
  if not @known.has(indexes) {
    @known[indexes] = Frozen.of(apply_periods(rules, @sizes, indexes))
  }

  @steps.push(@known[indexes])
}

// Returns the moves at a step. The first is step 1.
pub fn Schedule.at(self, step: Int) -> [Move] {
  proved require 1 <= step <= @steps.size

  @steps[step - 1]
}

// Returns the total weight of all walks of the full length, whether or not they qualify.
pub fn Schedule.unconstrained_weight(self, rules: Rules) -> Nat {
  proved require @follows(rules, rules.length)
  claim result.value() == overall_weight(rules)

  if rules.length == 0 { Nat.from_u64(1) } else { @multiply_totals(rules, 0, rules.length) }
}

// This goes by halves, since a step at a time would take the square of the length.
fn Schedule.multiply_totals(self, rules: Rules, from: Int, to: Int) -> Nat {
  require 0 <= from < to <= rules.length
  proved require @follows(rules, rules.length)
  decreases to - from
  claim result.value() == weight_between(rules, from, to)

  if to - from == 1 or rules.periods.is_empty() {
    proof equal_totals_make_a_power(rules, from, to)
    return total_weight(@at(to)).pow(to - from)
  }

  middle = (from + to) / 2
  proof halves_multiply(rules, from, middle, to)
  @multiply_totals(rules, from, middle).mul(@multiply_totals(rules, middle, to))
}

// Returns the indexes of the periods that decide a step's moves. Those that a later one replaces
// are left out, since their sums could be far too many to work out.
fn periods_in_effect(rules: Rules, step: Int) -> List<Int> {
  proved require is_valid(rules)
  claim applied(rules, result) == moves_at(rules, step)
  claim every index in result { 0 <= index < rules.periods.size }

  var indexes = List<Int>()
  for index, period in rules.periods {
    // The periods that were kept give the same moves as all of those so far.
    invariant applied(rules, indexes) == moves_under(rules.steps, rules.periods[..index], step)

    if not is_covered(step, period) { continue }
    if period.kind is :instead { indexes.clear() }
    indexes.push(index)
  }

  indexes
}

fn apply_periods(rules: Rules, sizes: Sizes, indexes: [Int]) -> List<Move> {
  proved require sizes.are_from(rules)
  proved require every index in indexes { 0 <= index < rules.periods.size }
  claim exact(result) == applied(rules, indexes)

  var moves = sizes.usual
  for at, index in indexes {
    // These are the moves under the periods so far, and they leave room for another.
    invariant exact(moves) == applied(rules, indexes[..at]) and are_within(moves, move_limit(at))

    spec so_far = move_limit(at)
    spec more = move_limit(0)
    proof sums_are_between(exact(moves), exact(sizes.periods[index]), -so_far, so_far, -more, more)
    moves = match rules.periods[index].kind {
      :instead => sizes.periods[index]
      :on_top => stacked(moves, sizes.periods[index])
    }
  }

  moves
}

fn is_covered(step: Int, period: Period) -> Bool {
  proved require period.first >= 1 and period.stride >= 1
  claim result == covers(period, step)

  period.first <= step <= (period.last else step) and (step - period.first) % period.stride == 0
}
