import ../tests/samples { coin }

test "a length is 0 or more, and fits in a list" {
  expect coin(0).validate() succeeds
  length = each(-1, Int.min_value(), Int.max_value())
  expect coin(length).validate() fails BadRules.bad_length(length)
}

test "some step has to have weight, and none may have less than 0" {
  unused = Step { size: 1, weight: 0 }
  negative = Step { size: 2, weight: -1 }
  expect Rules { ..coin(2), steps: [] }.validate() fails :no_steps
  expect Rules { ..coin(2), steps: [unused] }.validate() fails :no_steps
  expect Rules { ..coin(2), steps: [unused, Step { size: 0 }] }.validate() succeeds
  expect Rules { ..coin(2), steps: [negative] }.validate() fails BadRules.negative_weight(negative)
}

test "a walk may reach the ends of an Int, but not pass them" {
  expect Rules { ..coin(2), start: Int.max_value() - 2 }.validate() succeeds
  expect Rules { ..coin(2), start: Int.min_value() + 2 }.validate() succeeds
  start = each(Int.max_value() - 1, Int.min_value() + 1)
  expect Rules { ..coin(2), start }.validate() fails :position_overflow(_)
}

test "a step that's never taken can't overflow" {
  steps: List<Step> = [Step { size: 1 }, Step { size: Int.max_value(), weight: 0 }]
  expect Rules { ..coin(2), steps }.validate() succeeds
}

test "a moving limit has a value for every position" {
  expect Rules { ..coin(2), lower: :moving([0, 0, 0]) }.validate() succeeds
  expect Rules { ..coin(2), lower: :moving([0, 0]) }.validate() fails :wrong_limit_size(2)
  expect Rules { ..coin(2), upper: :moving([0, 0, 0, 0]) }.validate() fails :wrong_limit_size(4)
}

fn with_checkpoint_at(step: Int) -> Rules {
  Rules { ..coin(2), checkpoints: [Checkpoint { step, target: :anywhere }] }
}

test "a checkpoint is at the start or at one of the steps" {
  expect with_checkpoint_at(each(0..=2)).validate() succeeds
  expect with_checkpoint_at(-1).validate() fails :checkpoint_outside_walk(-1)
  expect with_checkpoint_at(3).validate() fails :checkpoint_outside_walk(3)
}

test "a number of lead changes is 0 or more" {
  expect Rules { ..coin(2), lead_changes: each(0, 99) }.validate() succeeds
  expect Rules { ..coin(2), lead_changes: -1 }.validate() fails :negative_lead_changes(-1)
}

test "each refusal says what's wrong" {
  step = Step { size: 7 }
  expect "{BadRules.bad_length(-1)}" == "a walk can't have -1 steps"
  expect "{BadRules.no_steps}" == "no step has a weight above 0"
  expect "{BadRules.negative_weight(step)}" == "the step of size 7 has a negative weight"
  expect "{BadRules.position_overflow(step)}"
    == "steps of size 7 could take a position out of an Int"
  expect "{BadRules.wrong_limit_size(2)}"
    == "a moving limit has 2 values, but needs one for the start and one for each step"
  expect "{BadRules.checkpoint_outside_walk(9)}"
    == "a checkpoint is at step 9, which the walk doesn't have"
  expect "{BadRules.negative_lead_changes(-1)}" == "the lead can't change -1 times"
}

fn fine_period() -> Period {
  Period { kind: :instead, steps: [Step { size: 1 }], first: 50 }
}

// The period comes second, and covers no step of the walk.
fn with_period(period: Period) -> Rules { Rules { ..coin(2), periods: [fine_period(), period] } }

test "a period's first step and its stride are at least 1" {
  expect with_period(Period { ..fine_period(), first: 1, stride: 1 }).validate() succeeds
  low = each(0, -1, Int.min_value())
  expect with_period(Period { ..fine_period(), first: low }).validate() fails BadRules.bad_period(
    1,
    :bad_first(low),
  )
  expect with_period(Period { ..fine_period(), stride: low }).validate() fails BadRules.bad_period(
    1,
    :bad_stride(low),
  )
}

test "a period may end at its first step, but not before it" {
  expect with_period(Period { ..fine_period(), last: 50 }).validate() succeeds
  expect with_period(Period { ..fine_period(), last: 49 }).validate() fails :bad_period(
    1,
    :last_before_first(49),
  )
}

test "some size of a period has to have weight, and none may have less than 0" {
  unused = Step { size: 1, weight: 0 }
  negative = Step { size: 2, weight: -1 }
  expect with_period(Period { ..fine_period(), steps: [] }).validate() fails :bad_period(
    1,
    :no_steps,
  )
  expect with_period(Period { ..fine_period(), steps: [unused] }).validate() fails :bad_period(
    1,
    :no_steps,
  )
  expect with_period(Period { ..fine_period(), steps: [Step { size: 0 }, negative] })
    .validate() fails BadRules.bad_period(1, :negative_weight(negative))
}

test "the usual sizes are required, even if a period always replaces them" {
  always = Period { ..fine_period(), first: 1 }
  expect Rules { ..with_period(always), steps: [] }.validate() fails :no_steps
}

fn complaint(fault: PeriodFault) -> Text { "{BadRules.bad_period(2, fault)}" }

test "a period's refusal says which period, and what's wrong" {
  expect complaint(:bad_first(0))
    == "in periods[2], the first step is 0, but steps are numbered from 1"
  expect complaint(:bad_stride(0)) == "in periods[2], the stride is 0, but has to be at least 1"
  expect complaint(:last_before_first(3))
    == "in periods[2], the last step is 3, which is before the first"
  expect complaint(:no_steps) == "in periods[2], no step has a weight above 0"
  expect complaint(:negative_weight(Step { size: 7 }))
    == "in periods[2], the step of size 7 has a negative weight"
}

// It covers steps 2, 5 and 8 of a walk of ten.
fn thrice(kind: PeriodKind, size: Int) -> Period {
  Period { kind, steps: [Step { size }], first: 2, last: 99, stride: 3 }
}

test "a period needs room for its longest size at each step that it covers" {
  kind = each(PeriodKind.all)
  (direction, edge) = each((1, Int.max_value()), (-1, Int.min_value()))
  periods: List<Period> = [thrice(kind, direction * 100), thrice(kind, direction * 1000)]
  rules = Rules { ..coin(10), periods }
  expect Rules { ..rules, start: edge - direction * 3310 }.validate() succeeds
  expect Rules { ..rules, start: edge - direction * 3309 }.validate() fails :period_overflow(1)
  expect Rules { ..rules, start: edge - direction * 309 }.validate() fails :period_overflow(0)
  expect "{BadRules.period_overflow(1)}"
    == "the sizes of periods[1] could take a position out of an Int"
}

test "a period's size can't overflow if it has no weight, or comes after the walk" {
  huge = each(Int.max_value(), Int.min_value())
  steps: List<Step> = [Step { size: 0 }, Step { size: huge, weight: 0 }]
  expect with_period(Period { kind: :on_top, steps, first: 1 }).validate() succeeds
  expect with_period(Period { kind: :on_top, steps: [Step { size: huge }], first: 3 })
    .validate() succeeds
}
