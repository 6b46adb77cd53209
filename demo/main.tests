import system { FakeStdout }

test "the demo finds the collapse, and shows that the rewrite mends it" {
  var stdout = FakeStdout.new()
  code = with Console = edit stdout { main() }
  expect code == 0
  printed = stdout.out.utf8_lossy()
  expect printed.contains("Before the rewrite: at 1.0536712127723507e-8, got 0.0 for")
  expect printed.contains("2 sin^2 (x / 2)\n\nWorst error: at least 2 steps\n")
  expect printed.contains("Known inputs:\n  at 1.0536712127723507e-8, got 5.55")
}
