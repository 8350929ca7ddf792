import ./rules { Step }

test "a year of weeks and a holiday works out just four lists of moves" {
  steps: List<Step> = [Step { size: 0 }, Step { size: 1 }]
  periods: List<Period> = [
    Period { kind: :on_top, steps, first: 1, stride: 7 },
    Period { kind: :instead, steps, first: 7, stride: 7 },
    Period { kind: :instead, steps, first: 357, last: 359 },
  ]

  rules = Rules { steps, periods, length: 365 }
  var schedule = Schedule(rules)
  for step in 1..=365 { schedule.work_out(rules, step) }
  expect schedule.known.keys() == [[0], [], [1], [2]]
}
