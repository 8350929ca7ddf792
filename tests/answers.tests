// Helpers that put a sampler's answers in a form that's easy to compare.

import walks { Rules, Sampler }

import ./samples { nat }

pub fn total_of(rules: Rules) -> Text { "{Sampler(rules).total_weight()}" }
pub fn chance_of(rules: Rules) -> Text { "{Sampler(rules).chance()}" }

// Lists the path that holds each ticket, so a path is there as many times as its weight.
pub fn paths_of(rules: Rules) -> List<List<Int>> {
  sampler = Sampler(rules)
  var paths = List<List<Int>>()
  while sampler.path_for(nat(paths.size)) is some(path) { paths.push(path) }
  paths
}
