// Draws a stock level for a tester and a comeback for a game's designer, and then asks for
// something impossible.

import random
import walks { Checkpoint, DiedOut, Period, Rules, Sampler, Step }

// Most days sell a unit or two, and now and then five arrive. The stock never goes negative, and a
// third of the shelf is given up after day 30.
fn stock_level() -> Rules {
  Rules {
    steps: [
      Step { size: -2, weight: 2 },
      Step { size: -1, weight: 4 },
      Step { size: 0, weight: 2 },
      Step { size: 5, weight: 2 },
    ],
    length: 60,
    start: 6,
    lower: :fixed(0),
    upper: :moving(List.filled_by(61, day => if day <= 30 { 12 } else { 8 })),
    checkpoints: [Checkpoint { step: 45, target: :exactly(0) }],
    end: :exactly(6),
    peak: 12,
  }
}

// The position is the home side's lead. They have the odd turns and the visitors have the even
// ones, and a turn scores up to three. They're well behind with ten turns to go, and still win.
fn comeback() -> Rules {
  home: List<Step> = [
    Step { size: 0, weight: 2 },
    Step { size: 1, weight: 3 },
    Step { size: 2, weight: 2 },
    Step { size: 3, weight: 1 },
  ]

  visitors = home.map(score => Step { ..score, size: -score.size })
  Rules {
    steps: home,
    periods: [Period { kind: :instead, steps: visitors, first: 2, stride: 2 }],
    length: 60,
    lower: :fixed(-6),
    upper: :fixed(6),
    checkpoints: [Checkpoint { step: 50, target: :at_most(-5) }],
    end: :between(1, 2),
    lead_changes: 6,
  }
}

fn show(title: Str, rules: Rules, edit rng: random.Rng) {
  Console.print(title)
  sampler = Sampler(rules) catch DiedOut(died) {
    Console.print("Every such walk has died out by step {died.step}.")
    return
  }

  print_chart(sampler.draw(edit rng))
  percent = 100.0 * sampler.chance().to_float()
  Console.print("An unconstrained walk qualifies {percent.to_fixed(5)}% of the time.\n")
}

fn print_chart(path: [Int]) {
  (low, high) = (path.min() else return, path.max() else return)
  for level in reverse low..=high {
    blank = if level == 0 { "-" } else { " " }
    row = path.map(position => if position == level { "*" } else { blank }).join("")
    Console.print("{"{level}".pad_start(3)} |{row.trim_end()}")
  }
}

fn main() {
  var rng = random.new(2027)
  show("A stock level that fills the shelf, and sells out on day 45", stock_level(), edit rng)
  show("A close game in turns, with six lead changes and a comeback", comeback(), edit rng)

  rout = Rules { ..comeback(), checkpoints: [Checkpoint { step: 2, target: :at_most(-5) }] }
  show("A game that's five points down after two turns", rout, edit rng)
}
