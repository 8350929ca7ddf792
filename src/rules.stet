// What a caller asks of a walk, and which requests make no sense.

part proofs/rules

import big { Nat }

import ./meaning {
  farthest, fits_int, has_fault, has_period_fault, is_valid, is_valid_period, is_within_int,
  longest, times_covered,
}
import ./span { span_of }

// A move that a walk may make. An unconstrained walk makes it with a chance of its weight over the
// total of the weights, so a step of weight 0 is never taken.
pub data Step { size: Int, weight: Int = 1 }

// What a period does to the moves that a step has so far. With `:instead`, its sizes replace them.
// With `:on_top`, a move is one of them plus one of its sizes, and has the product of their
// weights.
pub type PeriodKind = instead | on_top

// Sizes that apply at step `first`, and then at every `stride` steps up to and including `last`.
// Steps are numbered from 1. A period may end, or even begin, after the walk does.
pub data Period {
  kind: PeriodKind,
  steps: List<Step>,
  first: Int,
  last: Int? = none,  // With none, it goes on to the end of the walk.
  stride: Int = 1,
}

// A lower or an upper limit. A path may stand on a limit, but not beyond it. A moving limit has a
// value for the start and then one for each step.
pub type Limit = unlimited | fixed(Int) | moving(List<Int>)

// Where a path has to be. All bounds are inclusive.
pub type Target = anywhere | exactly(Int) | at_least(Int) | at_most(Int) | between(Int, Int)

// Where a path has to be once it has taken `step` steps.
pub data Checkpoint { step: Int, target: Target }

pub data Rules {
  steps: List<Step>,  // These are the usual sizes.
  length: Int,        // A path has this many steps, and so one more position.
  start: Int = 0,
  lower: Limit = :unlimited,
  upper: Limit = :unlimited,
  checkpoints: List<Checkpoint> = [],
  end: Target = :anywhere,

  // Exactly how many times the path goes from one side of 0 to the other, whether or not it stops
  // at 0 on the way.
  lead_changes: Int? = none,

  // The path's highest position, which it touches at least once and never passes.
  peak: Int? = none,

  // A step's moves begin as the usual sizes, and each period that covers it applies in this order.
  periods: List<Period> = [],
}

// Why some rules can't be read as a question about walks. Rules that are merely impossible to meet
// aren't among these.
pub type BadRules =
  | bad_length(Int)
  | no_steps
  | negative_weight(Step)
  | position_overflow(Step)
  | wrong_limit_size(Int)
  | checkpoint_outside_walk(Int)
  | negative_lead_changes(Int)
  | bad_period(Int, PeriodFault)  // This has the period's index in `periods`, which starts at 0.
  | period_overflow(Int)          // This is the index of the first period that there's no room for.

pub type PeriodFault =
  | bad_first(Int)
  | bad_stride(Int)
  | last_before_first(Int)
  | no_steps
  | negative_weight(Step)

BadRules is Shown {
  fn text(self) -> Text {
    match self {
      :bad_length(length) => "a walk can't have {length} steps"
      :no_steps => "no step has a weight above 0"
      :negative_weight(step) => "the step of size {step.size} has a negative weight"
      :position_overflow(step) => "steps of size {step.size} could take a position out of an Int"
      :wrong_limit_size(size) =>
        "a moving limit has {size} values, but needs one for the start and one for each step"
      :checkpoint_outside_walk(step) =>
        "a checkpoint is at step {step}, which the walk doesn't have"
      :negative_lead_changes(count) => "the lead can't change {count} times"
      :bad_period(index, fault) => "in periods[{index}], {fault}"
      :period_overflow(index) => "the sizes of periods[{index}] could take a position out of an Int"
    }
  }
}

PeriodFault is Shown {
  fn text(self) -> Text {
    match self {
      :bad_first(first) => "the first step is {first}, but steps are numbered from 1"
      :bad_stride(stride) => "the stride is {stride}, but has to be at least 1"
      :last_before_first(last) => "the last step is {last}, which is before the first"
      :no_steps => "no step has a weight above 0"
      :negative_weight(step) => "the step of size {step.size} has a negative weight"
    }
  }
}

internal fn Rules.validate(self) fails BadRules {
  claim succeeds == is_valid(self)
  claim if fails BadRules(fault) { has_fault(self, fault) }

  // A path's positions have to fit in a list.
  if not 0 <= @length < Size.max_items() { fail :bad_length(@length) }

  for step in @steps {
    if step.weight < 0 { fail :negative_weight(step) }

    // Walks that left the range of an Int would be missing from the count.
    position = i128(@length) * step.size + @start
    if step.weight > 0 and Int.of(position) is none { fail :position_overflow(step) }
  }

  if not @steps.any(step => step.weight > 0) { fail :no_steps }

  @lower.validate(@length)
  @upper.validate(@length)

  for checkpoint in @checkpoints {
    if not 0 <= checkpoint.step <= @length { fail :checkpoint_outside_walk(checkpoint.step) }
  }

  if @lead_changes is some(count) and count < 0 { fail :negative_lead_changes(count) }

  for index, period in @periods {
    if period.fault() is some(fault) { fail :bad_period(index, fault) }
  }

  // The usual sizes were checked above, so only a period can be at fault.
  proof usual_sizes_fit(@steps, @start, @length)
  if @first_overflow() is some(index) { fail :period_overflow(index) }
}

// Returns the first period that could take a walk out of an Int, together with the usual sizes and
// the periods before it. This is cautious: it takes every period to be on top, and none to cancel
// another.
fn Rules.first_overflow(self) -> Int? {
  proved require 0 <= @length < Size.max_items() and is_within_int(self, [])
  proved require every period in @periods { is_valid_period(period) }
  claim (result is none) == is_within_int(self, @periods)
  claim if result is some(index) {
    0 <= index < @periods.size
      and is_within_int(self, @periods[..index])
      and not is_within_int(self, @periods[..index + 1])
  }

  usual = span_of(@steps)
  var high = @start + i128(@length) * usual.rise()
  var low = @start - i128(@length) * usual.fall()
  for index, period in @periods {
    invariant high == @start + farthest(@steps, @periods[..index], @length, 1) and fits_int(high)
    invariant low == @start - farthest(@steps, @periods[..index], @length, -1) and fits_int(low)

    proof periods_add_distance(self, index + 1, 1)
    (times, span) = (period.count_covered(@length), span_of(period.steps))
    high += times * span.rise()
    low -= times * span.fall()
    if Int.of(high) is none or Int.of(low) is none { return index }
  }

  none
}

// Returns how many steps it covers, in a walk of this length.
internal fn Period.count_covered(self, length: Int) -> Int {
  proved require is_valid_period(self) and length >= 0
  claim result == times_covered(self, length)

  proof covered_by_strides(self, length)
  end = min(@last else length, length)
  if end < @first { 0 } else { (end - @first) / @stride + 1 }
}

fn Period.fault(self) -> PeriodFault? {
  claim (result is none) == is_valid_period(self)
  claim if result is some(fault) { has_period_fault(self, fault) }

  if @first < 1 { return :bad_first(@first) }
  if @stride < 1 { return :bad_stride(@stride) }
  if @last is some(last) and last < @first { return :last_before_first(last) }
  if @steps.first_where(step => step.weight < 0) is some(step) { return :negative_weight(step) }
  if not @steps.any(step => step.weight > 0) { return :no_steps }
  none
}

fn Limit.validate(self, length: Int) fails BadRules {
  if self is :moving(values) and values.size - 1 != length { fail :wrong_limit_size(values.size) }
}

internal fn Step.big_weight(self) -> Nat {
  require @weight >= 0

  Nat.from_u64(u64(@weight))
}
