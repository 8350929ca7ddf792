// Draws whole-number paths that stay between moving limits, pass through checkpoints and end where
// required, with exact probabilities.

pub module

must only panic explicitly

import big { Nat }
import random { Rng }

import ./src/chance
import ./src/counts { Counts }
import ./src/course { Course }
import ./src/died_out
import ./src/going_on
import ./src/meaning {
  can_finish, can_last, dies_out_at, dies_out_from, finishes, has_fault, is_hopeless_at,
  weight_after, is_valid, overall_weight, qualifies, qualifying_weight,
}
import ./src/paths
import ./src/picks { Pick, is_picked }
import ./src/proofs/bounds { weight_is_bounded }
import ./src/rules as request
import ./src/tickets { holder, holder_from, some_finish_has_a_ticket }
import ./src/uniform

pub type Rules = request.Rules
pub type Step = request.Step
pub type Period = request.Period
pub type PeriodKind = request.PeriodKind
pub type Limit = request.Limit
pub type Target = request.Target
pub type Checkpoint = request.Checkpoint
pub type BadRules = request.BadRules
pub type PeriodFault = request.PeriodFault
pub type DiedOut = died_out.DiedOut
pub type Chance = chance.Chance

// The paths that meet some rules, counted once so that any number of them can be drawn.
pub type Sampler { counts: Counts }
  claim qualifying_weight(@counts.course.rules) > 0

// The rules that the sampler was made from.
pub spec fn Sampler.rules(self) -> Rules { @counts.course.rules }

// Counts the completions from every position that a walk can reach, unless it's plainly too high or
// too low to have any. This is where the time and the memory go, so keep the sampler if you want
// more than one path.
pub fn Sampler.new(rules: Rules) -> Sampler fails BadRules | DiedOut {
  claim (fails BadRules) == not is_valid(rules)
  claim succeeds == (is_valid(rules) and can_last(rules, rules.length))
  claim if fails BadRules(fault) { has_fault(rules, fault) }
  claim if fails DiedOut(died) { dies_out_at(rules, died.step) and died.hopeless_at is none }
  claim if succeeds { result.rules() == rules }

  // Any rules get an answer. The recursion is big's, which multiplies and divides by halves.
  claim never panics except ["deep recursion"]
  claim terminates

  counts = Counts(Course(rules))
  proof some_finish_has_a_ticket(rules, [rules.start])
  Sampler { counts }
}

// Draws a path, as its start and then its position after each step. A path's chance is proportional
// to the product of its moves' weights, each at its own step.
pub fn Sampler.draw(self, edit rng: Rng) -> List<Int> {
  claim qualifies(@rules(), result)

  // The path holds the ticket that the generator's words pick, from among all the tickets.
  claim any ticket: Pick {
    is_picked(qualifying_weight(@rules()), old rng, rng, ticket)
      and result == holder(@rules(), ticket.number)
  }

  claim never panics except ["deep recursion"]

  paths.path_for(@counts, uniform.below(@total_weight(), edit rng))
}

// Draws a whole path that begins with the positions so far, whose first is the start. Each way to
// finish has a chance that's proportional to the product of its moves' weights. If there's no way,
// it fails with the first step at which every walk that keeps to those positions has died out,
// and the first at which the positions themselves were hopeless.
pub fn Sampler.draw_from(self, so_far: [Int], edit rng: Rng) -> List<Int> fails DiedOut {
  spec begun = if so_far.size == 0 { [@rules().start] } else { so_far }

  claim succeeds == can_finish(@rules(), so_far)
  claim if succeeds { finishes(@rules(), so_far, result) }
  claim if fails DiedOut(died) {
    dies_out_from(@rules(), so_far, died.step) and identical(rng, old rng)
  }

  claim if fails DiedOut(died) {
    died.hopeless_at is some(step) and is_hopeless_at(@rules(), so_far, step)
  }

  // The path holds the ticket that the generator's words pick, from among those of the ways to
  // finish.
  claim if succeeds {
    any ticket: Pick {
      is_picked(weight_after(@rules(), begun), old rng, rng, ticket)
        and result == holder_from(@rules(), begun, ticket.number)
    }
  }

  claim never panics except ["deep recursion"]

  if so_far.is_empty() { return @draw(edit rng) }

  (state, total) = going_on.resume(@counts, so_far)
  paths.path_from(@counts, so_far, state, uniform.below(total, edit rng))
}

// Returns the sum, over the paths that qualify, of the product of each one's moves' weights. If
// each step's moves all differ and have a weight of 1, that's the number of paths.
pub fn Sampler.total_weight(self) -> Nat {
  claim result.value() == qualifying_weight(@rules())
  claim never panics
  claim terminates

  @counts.total()
}

// Returns the chance that an unconstrained walk, with the same start, calendar and length, would
// have qualified.
pub fn Sampler.chance(self) -> Chance {
  claim result.numerator.value() * overall_weight(@rules())
    == result.denominator.value() * qualifying_weight(@rules())
  claim never panics except [chance.gcd_is_wrong, "deep recursion"]
  claim terminates

  proof weight_is_bounded(@rules(), [@rules().start])
  chance.of(@total_weight(), @counts.schedule.unconstrained_weight(@counts.course.rules))
}

// Returns the path that holds a ticket, or none unless the ticket is below `total_weight()`. Each
// path holds as many tickets as the product of its moves' weights, so this turns a uniform number
// from any source into an exact draw. If each step's moves all differ and have a weight of 1, it
// lists each path once.
pub fn Sampler.path_for(self, ticket: Nat) -> List<Int>? {
  claim (result is not none) == (ticket.value() < qualifying_weight(@rules()))
  claim if result is some(path) {
    qualifies(@rules(), path) and path == holder(@rules(), ticket.value())
  }

  claim never panics except ["deep recursion"]
  claim terminates

  if ticket.compare(@total_weight()) >= 0 { return none }
  paths.path_for(@counts, copy ticket)
}
