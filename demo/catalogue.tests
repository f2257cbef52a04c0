import system { FakeStdout }

test "the demo finds a family, a mistyped name and a duplicate" {
  var stdout = FakeStdout.new()
  with Console = edit stdout { expect main() == 0 }
  expect stdout.out.utf8_lossy().lines() == [
    "ethan: ethanal, ethane, ethanol, ethanol",
    "methenol goes astray after 4 bytes",
    "ethanol is there 2 times",
  ]
}
