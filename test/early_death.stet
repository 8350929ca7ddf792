// Asks for 20 million steps of a stock that runs out at step 4. Those few steps each try millions
// of moves, but lead to only thousands of positions. So no memory should be spent on the steps that
// it never takes.

import walks { DiedOut, Rules, Step }

import ../tests/memory { count_within }

fn main() {
  steps = List.filled_by(5000, at => Step { size: -5000 - at })
  rules = Rules { steps, length: 20_000_000, start: 16_000, lower: :fixed(0), end: :exactly(0) }
  _ = count_within(50, rules) catch DiedOut(died) {
    if died.step != 4 { panic("the stock runs out at the wrong step") }
    return
  }

  panic("a stock that runs out has a path")
}
