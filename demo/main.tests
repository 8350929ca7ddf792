import system { FakeLog, FakeStdout }

test "the demo draws two walks, and explains the third" {
  var stdout = FakeStdout.new()
  code = with Console = edit stdout, Log = FakeLog.new() { main() }
  output = stdout.out.utf8_lossy()
  expect code == 0
  expect output.count("*") == 2 * 61
  expect output.count("An unconstrained walk qualifies") == 2
  expect output.ends_with("Every such walk has died out by step 2.\n")
}
