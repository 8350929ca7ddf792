// Draws a year, and then draws its rest again after each day. That should take about as long as 365
// plain draws, where a new count for each day would take some fifty times as long.

import random
import walks { Rules, Sampler, Step }

const days = 365

const steps: List<Step> = [
  Step { size: -3, weight: 10 },
  Step { size: -2, weight: 20 },
  Step { size: -1, weight: 30 },
  Step { size: 0, weight: 25 },
  Step { size: 10, weight: 15 },
]

fn is_year(path: [Int]) -> Bool {
  path.size == days + 1 and path[0] == 40 and path[days] == 40 and every day in 1..path.size {
    path[day] >= 0 and steps.any(step => step.size == path[day] - path[day - 1])
  }
}

fn draw_plainly(sampler: Sampler, edit rng: random.Rng) {
  for _ in 0..days {
    if not is_year(sampler.draw(edit rng)) { panic("a path breaks the rules") }
  }
}

fn draw_day_by_day(sampler: Sampler, edit rng: random.Rng) {
  var latest = sampler.draw(edit rng)
  for day in 1..=days {
    so_far = latest[..day + 1]
    path = sampler.draw_from(so_far, edit rng)
    if not is_year(path) { panic("a path breaks the rules") }
    if not path.starts_with(so_far) { panic("a path has lost its beginning") }
    latest = path
  }
}

fn main() {
  sampler = Sampler(Rules { steps, length: days, start: 40, lower: :fixed(0), end: :exactly(40) })

  // Each gets its best of several tries, since other work on the machine can hold up any one.
  var rng = random.new(1), plain = 24h, day_by_day = 24h
  for _ in 0..5 {
    started = Clock.monotonic()
    draw_plainly(sampler, edit rng)
    halfway = Clock.monotonic()
    draw_day_by_day(sampler, edit rng)
    day_by_day = min(day_by_day, Clock.monotonic() - halfway)
    plain = min(plain, halfway - started)
  }

  Console.print("plain draws took {plain}, and day by day took {day_by_day}")
  if day_by_day > plain * 2 { panic("going on is much slower than a plain draw") }
}
