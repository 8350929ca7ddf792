// A model that lists every walk, and reads the rules off each whole path. It calls nothing of the
// package's, so that one slip can't change both.

import walks { Period, Rules, Step, Target }

// The paths of some length, each with the product of its moves' weights.
pub type Paths = Map<List<Int>, Int>

pub fn covers(period: Period, step: Int) -> Bool {
  var covered = period.first
  while covered < step { covered += period.stride }
  covered == step and step <= (period.last else step)
}

// Lists every combination, without joining those that have the same sum.
pub fn choices(rules: Rules, step: Int) -> List<Step> {
  var found = copy rules.steps
  for period in rules.periods.filter(period => covers(period, step)) {
    found = match period.kind {
      :instead => period.steps
      :on_top => found.flat_map(base => {
        period.steps.map(top => Step {
          size: base.size + top.size,
          weight: base.weight * top.weight,
        })
      })
    }
  }

  found.filter(choice => choice.weight > 0)
}

pub fn all_walks(rules: Rules, length: Int) -> Paths {
  var paths = Paths()
  if length == 0 {
    paths[[rules.start]] = 1
    return paths
  }

  for path, weight in all_walks(rules, length - 1) {
    for step in choices(rules, length) {
      paths.get_or_insert(path + [path[length - 1] + step.size], 0) += weight * step.weight
    }
  }

  paths
}

pub fn hits(target: Target, position: Int) -> Bool {
  match target {
    :anywhere => true
    :exactly(wanted) => position == wanted
    :at_least(low) => position >= low
    :at_most(high) => position <= high
    :between(low, high) => position >= low and position <= high
  }
}

fn lead_changes(path: [Int]) -> Int {
  var leaders = path.filter(position => position != 0).map(position => position > 0)
  leaders.dedup()
  max(leaders.size - 1, 0)
}

fn breaks_a_rule(rules: Rules, path: [Int]) -> Bool {
  for time, position in path {
    if rules.lower is :fixed(low) and position < low { return true }
    if rules.upper is :fixed(high) and position > high { return true }
    if rules.lower is :moving(lows) and position < lows[time] { return true }
    if rules.upper is :moving(highs) and position > highs[time] { return true }
  }

  for point in rules.checkpoints {
    if path.get(point.step) is some(position) and not hits(point.target, position) { return true }
  }

  is_complete = path.size == rules.length + 1
  if rules.lead_changes is some(wanted) {
    if lead_changes(path) > wanted or (is_complete and lead_changes(path) < wanted) { return true }
  }

  if rules.peak is some(peak) {
    if path.any(position => position > peak) or (is_complete and path.max() != peak) { return true }
  }

  is_complete and not hits(rules.end, path[rules.length])
}

pub fn survivors(rules: Rules, length: Int) -> Paths {
  all_walks(rules, length).filter((path, _) => not breaks_a_rule(rules, path))
}

pub fn first_empty_step(rules: Rules) -> Int? {
  for time in 0..=rules.length {
    if survivors(rules, time).is_empty() { return time }
  }

  none
}

pub fn first_empty_step_from(rules: Rules, so_far: [Int]) -> Int? {
  for time in 0..=rules.length {
    if not survivors(rules, time).any((path, _) => path.starts_with(so_far.first_items(time + 1))) {
      return time
    }
  }

  if so_far.size > rules.length + 1 { rules.length + 1 } else { none }
}

pub fn first_hopeless_step(rules: Rules, so_far: [Int]) -> Int? {
  paths = survivors(rules, rules.length)
  for step in 0..so_far.size {
    if not paths.any((path, _) => path.starts_with(so_far[..step + 1])) { return step }
  }

  none
}
