// Why the first step at which a search finds nothing is the step of dying out.

import ../course { beginning_survives }
import ../meaning { Walk, can_last_from, dies_out_from, keeps_to, lasts, survives }
import ../rules { Rules }

pub proof fn walk_lasts(rules: Rules, so_far: [Int], walk: Walk) {
  require survives(rules, walk.positions), keeps_to(walk.positions, so_far)
  claim can_last_from(rules, so_far, walk.positions.size - 1)
}

pub proof fn dead_stay_dead(rules: Rules, so_far: [Int], time: Int, later: Int) {
  require 0 <= time <= later
  decreases later - time
  claim if not can_last_from(rules, so_far, time) { not can_last_from(rules, so_far, later) }

  if time < later {
    dead_stay_dead(rules, so_far, time + 1, later)
    prove every walk: Walk {
      if lasts(rules, so_far, time + 1, walk.positions) { can_last_from(rules, so_far, time) }
    } by {
      beginning_survives(rules, walk.positions, time + 1)
      walk_lasts(rules, so_far, Walk { positions: walk.positions[..time + 1] })
    }
  }
}

// If some walk lasts until just before a step and none lasts through it, that step is the first.
pub proof fn is_first_death(rules: Rules, so_far: [Int], step: Int) {
  require 0 <= step <= max(rules.length, so_far.size - 1)
  require step == 0 or can_last_from(rules, so_far, step - 1)
  claim if not can_last_from(rules, so_far, step) { dies_out_from(rules, so_far, step) }

  prove every earlier in 0..step { can_last_from(rules, so_far, earlier) } by {
    dead_stay_dead(rules, so_far, earlier, step - 1)
  }
}
