import system { FakeLog, FakeStdout }

test "the demo draws two walks, and explains the third" {
  var stdout = FakeStdout.new()
  code = with Console = edit stdout, Log = FakeLog.new() { main() }
  output = stdout.out.utf8_lossy()
  expect code == 0
  expect output.count("*") == 2 * 61
  expect output.count("An unconstrained walk qualifies") == 2
  expect output.ends_with("Every such walk has died out by step 2.\n")
}

test "only the side whose turn it is can score" (seed: u64) {
  var rng = random.new(seed)
  lead = Sampler(comeback()).draw(edit rng)
  for turn in 1..lead.size {
    side = if turn % 2 == 1 { 1 } else { -1 }
    expect 0 <= side * (lead[turn] - lead[turn - 1]) <= 3
  }
}
