// Judges a walk one step at a time.

part proofs/course

import ./listing { SpecMove, moves_are_listed, moves_at }
import ./meaning {
  allows, can_finish, can_pass, extended, fits_int, has_fault, hits, is_valid, is_walk,
  lead_changes, leader, survives,
}
import ./moves { Move }
import ./proofs/room { walk_fits }
import ./rules { BadRules, Checkpoint, Limit, Rules, Target }

pub type Sign = Int where -1 <= it <= 1

// All that the rules need to know about a walk's past. Walks that are in the same state after the
// same number of steps have the same completions. A field keeps its default if no rule asks about
// it, so that it doesn't multiply the states.
pub data State {
  position: Int,
  leader: Sign = 0,  // This is the sign of the last position that wasn't 0.
  lead_changes: Int = 0,
  has_touched_peak: Bool = false,
}

// The positions from `low` to `high`. There are none if `low` is the greater.
pub data Window { low: Int = Int.min_value(), high: Int = Int.max_value() }

pub fn Window.has(self, position: i128) -> Bool { @low <= position <= @high }

// Valid rules, with the checkpoints at each step folded into one window. Only a step that has some
// is listed, since the walks may die out long before their length.
pub type Course { pub readonly rules: Rules, checkpoints: Map<Int, Window> }
  claim is_valid(@rules) and are_folded(@rules.checkpoints, @checkpoints)

pub fn Course.new(take rules: Rules) -> Course fails BadRules {
  claim succeeds == is_valid(old rules)
  claim if fails BadRules(fault) { has_fault(old rules, fault) }
  claim if succeeds { result.rules == old rules }

  rules.validate()

  var checkpoints = Map<Int, Window>()
  for at, checkpoint in rules.checkpoints {
    invariant are_folded(rules.checkpoints[..at], checkpoints)

    checkpoints.get_or_insert(checkpoint.step, Window {}).narrow(checkpoint.target)
  }

  Course { rules, checkpoints }
}

// Returns a walk's state before its first step, or none if the start itself breaks a rule.
pub fn Course.start(self) -> State? { @arrive(0, State { position: @rules.start }, @rules.start) }

// Returns the state that a move leads to from `state`, where the walk is after `time` steps. It's
// none if that move would break a rule.
pub fn Course.advance(self, time: Int, state: State, move: Move) -> State? {
  require 0 <= time < @rules.length
  claim result == @next_state(time, state, move.exact())
  claim never panics

  @arrive(time + 1, state, i128(state.position) + move.size)
}

// The same, for a move of any size.
pub spec fn Course.next_state(self, time: Int, state: State, move: SpecMove) -> State? {
  position = state.position + move.size
  if 0 <= time < @rules.length and fits_int(position) {
    @arrive(time + 1, state, position)
  } else {
    none
  }
}

// The state that `start` and `advance` reach by following a path.
pub spec fn Course.state_after(self, path: [Int]) -> State? {
  if not 1 <= path.size <= @rules.length + 1 { return none }
  if path.size == 1 { return @start() }

  before = try @state_after(path[..path.size - 1])
  position = path[path.size - 1]
  if fits_int(position) { @arrive(path.size - 1, before, position) } else { none }
}

fn Course.arrive(self, time: Int, before: State, position: i128) -> State? {
  require 0 <= time <= @rules.length
  claim never panics

  if not @window_at(time).has(position) { return none }

  var state = State { ..before, position: Int(position) }
  if @rules.lead_changes is some(wanted) {
    side = state.position.sign()
    if side != 0 and side == -state.leader {
      if state.lead_changes >= wanted { return none }
      state.lead_changes += 1
    }

    if side != 0 { state.leader = side }
    if time == @rules.length and state.lead_changes != wanted { return none }
  }

  if @rules.peak is some(peak) {
    if state.position > peak { return none }
    if state.position == peak { state.has_touched_peak = true }
    if time == @rules.length and not state.has_touched_peak { return none }
  }

  state
}

// Returns where the limits, the checkpoints and the end let a walk be after `time` steps.
pub fn Course.window_at(self, time: Int) -> Window {
  require 0 <= time <= @rules.length
  claim every position: Int { result.has(position) == allows(@rules, time, position) }

  var window = @checkpoints.get(time) else Window {}
  if value_at(@rules.lower, time) is some(low) { window.narrow(:at_least(low)) }
  if value_at(@rules.upper, time) is some(high) { window.narrow(:at_most(high)) }
  if time == @rules.length { window.narrow(@rules.end) }
  window
}

fn value_at(limit: Limit, time: Int) -> Int? {
  proved require if limit is :moving(values) { 0 <= time < values.size }

  match limit {
    :unlimited => none
    :fixed(value) => value
    :moving(values) => values[time]
  }
}

fn Window.narrow(edit self, target: Target) {
  claim every position: Int {
    @has(position) == ((old self).has(position) and hits(target, position))
  }

  other = match target {
    :anywhere => Window {}
    :exactly(position) => Window { low: position, high: position }
    :at_least(low) => Window { low }
    :at_most(high) => Window { high }
    :between(low, high) => Window { low, high }
  }

  @low = max(@low, other.low)
  @high = min(@high, other.high)
}
