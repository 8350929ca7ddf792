// Lists ten years of observed days as the sizes, and then as a period's. That should be just like
// giving each of the five sizes a weight, where a move for each day would take minutes.

import random
import tasks
import walks { Period, Rules, Sampler, Step }

const weighted: List<Step> = [
  Step { size: -3, weight: 360 },
  Step { size: -2, weight: 720 },
  Step { size: -1, weight: 1080 },
  Step { size: 0, weight: 900 },
  Step { size: 10, weight: 540 },
]

// Each takes a fraction of a second. The limit leaves room for a slow and busy machine.
fn draw_years(rules: Rules) -> List<List<Int>> {
  tasks.isolated(limits: tasks.Limits { cpu: :total(10s) }, () => {
    sampler = Sampler(rules)
    if sampler.chance().to_float().to_fixed(9) != "0.000163019" { panic("the chance is wrong") }

    var years = List<List<Int>>()
    for seed in 0..20 {
      var rng = random.new(seed)
      years.push(sampler.draw(edit rng))
    }

    years
  })
}

fn year_of(steps: [Step], periods: [Period] = []) -> Rules {
  Rules { steps, periods, length: 365, start: 40, lower: :fixed(0), end: :exactly(40) }
}

fn main() {
  days = weighted.flat_map(step => List.filled(step.weight, Step { size: step.size }))
  listings = [
    year_of(days),
    year_of([Step { size: 0 }], [Period { kind: :instead, steps: days, first: 1 }]),
    year_of([Step { size: 0 }], [Period { kind: :on_top, steps: days, first: 1 }]),
  ]

  expected = draw_years(year_of(weighted))
  for rules in listings {
    if draw_years(rules) != expected { panic("repeating the sizes changes the paths") }
  }
}
