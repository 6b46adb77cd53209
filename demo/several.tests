import system { FakeStdout }

test "the demo finds each formula's collapse, and runs it again" {
  var stdout = FakeStdout.new()
  code = with Console = edit stdout { main() }
  expect code == 0
  again = stdout.out.utf8_lossy()
    .lines()
    .filter_map(line => line.strip_prefix("Again: ").map(rest => copy rest))
  expect again.size == 3 and stdout.out.utf8_lossy().count("Known inputs:\n  at (") == 3
  for line in again {
    expect line.contains("got 0.0 for") and stdout.out.utf8_lossy().contains("found:\n  {line}\n")
  }
}
