// Going on from the positions so far: where they lead, or else where they went wrong.

part proofs/going_on

import big { Nat }

import ./counts { Counts }
import ./course { Course, State, advance_follows_path, hopeful_path_survives }
import ./died_out { DiedOut }
import ./listing { moves_are_listed }
import ./meaning {
  can_finish, can_last_from, dies_out_from, is_hopeless_at, qualifying_weight, survives,
  weight_after,
}
import ./proofs/dying { is_first_death }
import ./rules { Rules }
import ./schedule { Schedule }
import ./search { are_live, everywhere, successors, successors_are_live }
import ./tickets { some_ticket_has_a_finish }

// What the positions so far are tested for: that they've broken no rule, or also that they can
// still be finished.
type Standard = alive | hopeful

// Either the state after all of the positions, or the first step at which they fell short.
type Progress = reached(State) | stopped_at(Int)

// Returns the state that the positions so far lead to, and the total weight of the ways to finish.
pub fn resume(counts: Counts, so_far: [Int]) -> (State, Nat) fails DiedOut {
  spec rules = counts.course.rules

  require so_far.size > 0
  proved require qualifying_weight(counts.course.rules) > 0
  claim if succeeds {
    counts.lists(so_far, result.0) and 0 < result.1.value() == weight_after(rules, so_far)
  }

  claim if fails DiedOut(died) { dies_out_from(rules, so_far, died.step) }
  claim if fails DiedOut(died) {
    died.hopeless_at is some(step) and is_hopeless_at(rules, so_far, step)
  }

  claim if fails { not can_finish(rules, so_far) }

  step = match follow(counts, so_far, :alive) {
    :stopped_at(broken) => {
      proof broken_positions_die_out(rules, so_far, broken)
      broken
    }
    :reached(state) => {
      count = counts.count_after(so_far, state)
      if not count.is_zero() { return (state, count) }
      continuations_die_out_at(counts.course, counts.schedule, so_far, state)
    }
  }

  fail DiedOut { step, hopeless_at: hopeless_step(counts, so_far) }
}

// Returns the first step at which the positions had no completions left. This looks up a count for
// each of them, so it's left until they're known to fail.
fn hopeless_step(counts: Counts, so_far: [Int]) -> Int {
  require so_far.size > 0
  proved require qualifying_weight(counts.course.rules) > 0
  proved require not can_finish(counts.course.rules, so_far)
  claim is_hopeless_at(counts.course.rules, so_far, result)

  // With no positions, there's still hope.
  proof start_is_hopeful(counts.course.rules, so_far)
  match follow(counts, so_far, :hopeful) {
    :stopped_at(step) => step
    :reached(_) => panic("positions that can't be finished are hopeless by the last of them")
  }
}

// Follows the positions for as long as they meet a standard.
fn follow(counts: Counts, so_far: [Int], standard: Standard) -> Progress {
  spec rules = counts.course.rules

  require so_far.size > 0
  proved require qualifying_weight(counts.course.rules) > 0
  claim if result is :reached(state) {
    meets(rules, so_far, standard) and counts.course.state_after(so_far) == some(state)
  }

  claim if result is :stopped_at(step) { falls_short_at(rules, so_far, standard, step) }

  course = counts.course
  proof start_is_hopeful(rules, so_far)
  if so_far[0] != course.rules.start { return :stopped_at(0) }
  var state = course.start() else panic("a course that was counted has a start")
  for step in 1..so_far.size {
    // The positions before this step have broken no rule, and lead to `state`.
    invariant survives(rules, so_far[..step]) and course.state_after(so_far[..step]) == some(state)

    // They've met the standard all along, so the step where this stops is the first that doesn't.
    invariant every size in 1..=step { meets(rules, so_far[..size], standard) }

    proof hopeful_path_survives(rules, so_far[..step + 1])
    state = follow_step(course, counts.schedule, so_far, step, state) else return :stopped_at(step)
    if standard is :hopeful and counts.count_after(so_far[..step + 1], state).is_zero() {
      return :stopped_at(step)
    }
  }

  :reached(state)
}

// Returns the state at one of the positions, given the state before it. It's none if no walk could
// have that position next, or if it breaks a rule.
fn follow_step(
  course: Course,
  schedule: Schedule,
  so_far: [Int],
  step: Int,
  state: State,
) -> State? {
  proved require schedule.follows(course.rules, course.rules.length) and 1 <= step < so_far.size
  proved require survives(course.rules, so_far[..step])
    and course.state_after(so_far[..step]) == some(state)
  claim (result is not none) == survives(course.rules, so_far[..step + 1])
  claim if result is not none { result == course.state_after(so_far[..step + 1]) }

  proof moves_are_listed(course.rules, step, so_far[step] - so_far[step - 1])
  if step > course.rules.length { return none }
  size = i128(so_far[step]) - so_far[step - 1]
  move = try schedule.at(step).first_where(each => each.size == size)
  proof advance_follows_path(course, so_far[..step], state, move.exact())
  course.advance(step - 1, state, move)
}

// Returns the first step that no walk survives, if it goes on from positions that have led to
// `state` and can't be finished. The counts don't say how long it lasts, so this has to search.
fn continuations_die_out_at(
  course: Course,
  schedule: Schedule,
  so_far: [Int],
  state: State,
) -> Int {
  proved require schedule.follows(course.rules, course.rules.length)
  proved require survives(course.rules, so_far) and course.state_after(so_far) == some(state)
  proved require not can_finish(course.rules, so_far)
  claim dies_out_from(course.rules, so_far, result)

  // The search begins with the one state that the positions lead to.
  proof positions_are_live(course, so_far, state)

  // It ends early, since a walk that lasted to the end would finish them.
  proof lasting_is_finishing(course.rules, so_far)
  var states: List<State> = [state]
  for time in so_far.size - 1..course.rules.length {
    // These are just the states of the walks that go on from there, and there are still some.
    invariant are_live(course, so_far, time, states) and can_last_from(course.rules, so_far, time)

    spec before = states
    states = successors(course, time, states, schedule.at(time + 1), everywhere)
    proof successors_are_live(course, so_far, time, before, states)
    proof is_first_death(course.rules, so_far, time + 1)
    if states.is_empty() { return time + 1 }
  }

  panic("positions that can't be finished die out by the end")
}
