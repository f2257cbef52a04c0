import system { FakeStdout }

test "the demo prints each name's index, and what's new in it" {
  var stdout = FakeStdout.new()
  with Console = edit stdout { main() }
  expect stdout.out.utf8_lossy().lines() == [
    "3 2-methylbutan-1-ol",
    "1 ..............2-ol",
    "0 ........pentan-2-ol",
    "4 ...................",
    "2 ..............e",
  ]
}
