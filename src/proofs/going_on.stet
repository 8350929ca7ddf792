// Why following the positions so far finds the steps at which they die out and are hopeless.

part of going_on

spec fn meets(rules: Rules, so_far: [Int], standard: Standard) -> Bool {
  match standard {
    :alive => survives(rules, so_far)
    :hopeful => can_finish(rules, so_far)
  }
}

// Whether `step` is the least n for which positions 0 to n don't meet the standard.
spec fn falls_short_at(rules: Rules, so_far: [Int], standard: Standard, step: Int) -> Bool {
  0 <= step < so_far.size
    and not meets(rules, so_far[..step + 1], standard)
    and every size in 1..=step { meets(rules, so_far[..size], standard) }
}

// If some path qualifies, an empty list can be finished, and so can the start alone.
proof fn start_is_hopeful(rules: Rules, path: [Int]) {
  require qualifying_weight(rules) > 0
  claim can_finish(rules, path[..0])
  claim if path.size > 0 { can_finish(rules, path[..1]) == (path[0] == rules.start) }

  some_ticket_has_a_finish(rules, [rules.start])
}

// No walk keeps to the positions beyond the first that breaks a rule, so they can't be finished.
proof fn broken_positions_die_out(rules: Rules, so_far: [Int], step: Int) {
  require falls_short_at(rules, so_far, :alive, step)
  claim dies_out_from(rules, so_far, step) and not can_finish(rules, so_far)

  is_first_death(rules, so_far, step)
}

proof fn positions_are_live(course: Course, so_far: [Int], state: State) {
  require survives(course.rules, so_far), course.state_after(so_far) == some(state)
  claim are_live(course, so_far, so_far.size - 1, [state])
  claim can_last_from(course.rules, so_far, so_far.size - 1)
}

proof fn lasting_is_finishing(rules: Rules, so_far: [Int]) {
  require so_far.size <= rules.length + 1
  claim can_last_from(rules, so_far, rules.length) == can_finish(rules, so_far)
}
