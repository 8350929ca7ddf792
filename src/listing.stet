// Lists the moves at a step, in the order that tickets go to them. None of this is compiled.

import ./meaning { covers }
import ./rules { Period, Rules, Step }

// A move, with no limit on its size or its weight.
pub spec data SpecMove { size: Int, weight: Int }

pub spec fn moves_at(rules: Rules, step: Int) -> [SpecMove] {
  moves_under(rules.steps, rules.periods, step)
}

pub spec fn moves_under(usual: [Step], periods: [Period], step: Int) -> [SpecMove] {
  period = periods.last() else return usable(usual)
  before = moves_under(usual, periods[..periods.size - 1], step)
  if covers(period, step) { changed_by(period, before) } else { before }
}

pub spec fn changed_by(period: Period, _moves: [SpecMove]) -> [SpecMove] {
  match period.kind {
    :instead => usable(period.steps)
  }
}

// The sizes that have some weight, as they're listed.
pub spec fn usable(steps: [Step]) -> [SpecMove] {
  last = steps.last() else return []
  before = usable(steps[..steps.size - 1])
  if last.weight > 0 {
    before + [SpecMove { size: last.size, weight: last.weight }]
  } else {
    before
  }
}

// The weight of a move of this size, which may be listed more than once.
pub spec fn listed_weight(moves: [SpecMove], size: Int) -> Int {
  moves.sum(move => if move.size == size { move.weight } else { 0 })
}
