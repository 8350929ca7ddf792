// The forward pass, which finds where a walk can be after each step.

part proofs/reach

import ./corridor { Corridor, cost_in_states }
import ./course { Course, State, Window, advance_follows_path, prefix_survives, state_matches_path }
import ./listing { moves_are_listed, moves_at }
import ./meaning {
  Walk, can_finish, can_last, can_last_from, dies_out_at, dies_out_from, extended, keeps_to, lasts,
  survives,
}
import ./moves { Move, exact }
import ./rules { Rules }
import ./schedule { Schedule }

// No path meets the rules. Every walk has broken one by the time that it has taken `step` steps,
// and some walk had broken none before that. It's 0 if the start itself breaks a rule. If the
// positions so far were given, this is said of just the walks that keep to them.
pub data DiedOut { step: Int }

DiedOut is Shown {
  fn text(self) -> Text {
    "no path meets the rules: all possibilities die out at step {@step}"
  }
}

// The states that a walk can be in without having broken a rule, at the start and after each step,
// and the moves that it has at each step. States that plainly can't finish may be left out.
pub data Reach { states: List<List<State>>, schedule: Schedule }

// The positions that a search looks at.
type Zone = anywhere | inside(Window) | outside(Window)

pub fn explore(course: Course) -> Reach fails DiedOut {
  claim succeeds == can_last(course.rules, course.rules.length)
  claim if fails DiedOut(died) { dies_out_at(course.rules, died.step) }
  claim if succeeds {
    result.states.size == course.rules.length + 1
      and are_reachable(course, result.states)
      and result.schedule.follows(course.rules, course.rules.length)
  }

  proof start_decides(course)
  start = course.start() else fail DiedOut { step: 0 }
  var layers: List<List<State>> = [[start]]
  var schedule = Schedule(), corridor = Corridor.open(), allowance = cost_in_states(course.rules)
  for time in 0..course.rules.length {
    // The layers so far have just the states that a walk can reach.
    invariant layers.size == time + 1 and are_reachable(course, layers)
    invariant are_live(course, [], time, layers[time])
    invariant schedule.follows(course.rules, time)

    // This is why the step that's named is the first.
    invariant every done in 0..=time { can_last(course.rules, done) }

    schedule.add_step(course.rules)
    moves = schedule.at(time + 1)

    // A corridor is as long as the walk, which may die out far sooner. So it's only made once the
    // states could cost more than it does.
    if corridor.is_open() {
      allowance -= layers[time].size
      if i128(layers[time].size) * moves.size > allowance { corridor = Corridor(course) }
    }

    next = successors(course, time, layers[time], moves, :inside(corridor.at(time + 1)))
    proof successors_are_live(course, [], time, layers[time], next)
    proof dead_stay_dead(course.rules, [], time + 1, course.rules.length)
    if next.is_empty() {
      fail DiedOut { step: last_death(course, corridor, layers, schedule) }
    }

    layers.push(next)
  }

  Reach { states: layers, schedule }
}

// Returns the first step that no walk survives, once the corridor has none left after these layers.
// The walks that strayed from it may last longer, so this follows them, and just them.
fn last_death(
  course: Course,
  corridor: Corridor,
  layers: [List<State>],
  take schedule: Schedule,
) -> Int {
  var strays = List<State>()
  for time in 0..course.rules.length {
    if schedule.size() == time { schedule.add_step(course.rules) }
    moves = schedule.at(time + 1)
    strays = successors(course, time, strays, moves, :anywhere)
    if time < layers.size {
      strays += successors(course, time, layers[time], moves, :outside(corridor.at(time + 1)))
    }

    if strays.is_empty() and time + 1 >= layers.size { return time + 1 }
  }

  panic("rules that have no path die out by the end")
}

// Returns the state that a path so far leads to. It dies out at the first position that no walk
// could have next, or that breaks a rule.
pub fn follow(course: Course, schedule: Schedule, path: [Int]) -> State fails DiedOut {
  require path.size > 0
  proved require schedule.follows(course.rules, course.rules.length)
  claim if succeeds {
    survives(course.rules, path) and course.state_after(path) == some(result)
  }

  claim if fails DiedOut(died) { dies_out_from(course.rules, path, died.step) }
  claim if fails { not can_finish(course.rules, path) }

  proof if path[0] == course.rules.start { state_matches_path(course, path[..1]) }
  if path[0] != course.rules.start { fail DiedOut { step: 0 } }
  var state = course.start() else fail DiedOut { step: 0 }
  for step in 1..path.size {
    // The positions before this step have broken no rule, and lead to `state`.
    invariant survives(course.rules, path[..step])
      and course.state_after(path[..step]) == some(state)

    proof positions_decide(course.rules, path, step)
    proof is_first_death(course.rules, path, step)
    proof death_is_final(course.rules, path, step)
    proof moves_are_listed(course.rules, step, path[step] - path[step - 1])
    if step > course.rules.length { fail DiedOut { step } }
    size = i128(path[step]) - path[step - 1]
    move = schedule.at(step).first_where(each => each.size == size) else fail DiedOut { step }
    proof advance_follows_path(course, path[..step], state, move.exact())
    state = course.advance(step - 1, state, move) else fail DiedOut { step }
  }

  state
}

// Returns the first step that no walk survives, if it goes on from a path that can't be finished
// and has led to `state`. The counts don't say how long such a walk lasts, so this has to search.
pub fn dying_step(course: Course, schedule: Schedule, path: [Int], state: State) -> Int {
  proved require schedule.follows(course.rules, course.rules.length)
  proved require survives(course.rules, path) and course.state_after(path) == some(state)
  proved require not can_finish(course.rules, path)
  claim dies_out_from(course.rules, path, result)

  proof positions_are_live(course, path, state)
  proof lasting_is_finishing(course.rules, path)
  var states: List<State> = [state]
  for time in path.size - 1..course.rules.length {
    // These are just the states of the walks that go on from the path, and there are still some.
    invariant are_live(course, path, time, states) and can_last_from(course.rules, path, time)

    spec before = states
    states = successors(course, time, states, schedule.at(time + 1), :anywhere)
    proof successors_are_live(course, path, time, before, states)
    proof is_first_death(course.rules, path, time + 1)
    if states.is_empty() { return time + 1 }
  }

  panic("a path that can't be finished dies out by the end")
}

fn successors(
  course: Course,
  time: Int,
  states: [State],
  moves: [Move],
  zone: Zone,
) -> List<State> {
  require 0 <= time < course.rules.length
  proved require exact(moves) == moves_at(course.rules, time + 1)
  claim are_successors(course, time, states, result)

  var found = Set<State>()
  for at, state in states {
    // The prover can find this by itself, but slowly, and so would each program that imports us.
    invariant are_successors(course, time, states[..at], found.keys())

    add_successors(course, time, state, moves, zone, edit found)
  }

  found.keys()
}

fn add_successors(
  course: Course,
  time: Int,
  state: State,
  moves: [Move],
  zone: Zone,
  edit found: Set<State>,
) {
  require 0 <= time < course.rules.length
  proved require exact(moves) == moves_at(course.rules, time + 1)
  claim every next in old found { found.has(next) }
  claim every next in found { (old found).has(next) or leads_to(course, time, state, next) }
  claim every move in moves_at(course.rules, time + 1) {
    if course.next_state(time, state, move) is some(next) { found.has(next) }
  }

  for move in moves {
    if not zone.has(i128(state.position) + move.size) { continue }
    if course.advance(time, state, move) is some(next) { _ = found.add(next) }
  }
}

fn Zone.has(self, position: i128) -> Bool {
  match self {
    :anywhere => true
    :inside(window) => window.low <= position <= window.high
    :outside(window) => not window.low <= position <= window.high
  }
}

// Whether the layers have just the states that a walk can reach, for as many steps as they cover.
pub spec fn are_reachable(course: Course, layers: [List<State>]) -> Bool {
  1 <= layers.size <= course.rules.length + 1
    and (course.start() is some(start) and layers[0] == [start])
    and every time in 0..layers.size - 1 {
      are_successors(course, time, layers[time], layers[time + 1])
    }
}

pub spec fn are_successors(course: Course, time: Int, states: [State], later: [State]) -> Bool {
  0 <= time < course.rules.length
    and (every state in states {
      every move in moves_at(course.rules, time + 1) {
        if course.next_state(time, state, move) is some(next) { later.has(next) }
      }
    })
    and every next in later {
      any state in states { leads_to(course, time, state, next) }
    }
}

spec fn leads_to(course: Course, time: Int, state: State, next: State) -> Bool {
  0 <= time < course.rules.length and any move in moves_at(course.rules, time + 1) {
    course.next_state(time, state, move) == some(next)
  }
}
