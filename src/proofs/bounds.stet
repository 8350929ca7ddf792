// Why the paths that qualify never outweigh all walks.

import big

import ../meaning { extended, is_valid, weight_after, weight_through }
import ../rules { Rules, Step }

pub proof fn weight_is_bounded(rules: Rules, path: [Int]) {
  require is_valid(rules), path.size <= rules.length + 1
  decreases (rules.length + 1 - path.size, rules.steps.size + 1)
  claim weight_after(rules, path)
    <= big.power(rules.steps.sum(step => step.weight), rules.length + 1 - path.size)

  if path.size <= rules.length { share_is_bounded(rules, path, rules.steps) }
}

proof fn share_is_bounded(rules: Rules, path: [Int], steps: [Step]) {
  require is_valid(rules), path.size <= rules.length, every step in steps { step.weight >= 0 }
  decreases (rules.length + 1 - path.size, steps.size)
  claim weight_through(rules, path, steps)
    <= steps.sum(step => step.weight)
      * big.power(rules.steps.sum(step => step.weight), rules.length - path.size)

  if steps.size > 0 { share_is_bounded(rules, path, steps[1..]) }
}
