import system { FakeStdout }
import ./readme

const source: [u8] = embed "changes.stet"

fn output() -> Text {
  var stdout = FakeStdout.new()
  with Console = edit stdout { expect main() == 0 }
  stdout.out.utf8_lossy()
}

test "the demo corrects the name that it looked up, drops a duplicate and adds a name" {
  expect output().lines() == [
    "corrected index 0, which was at position 2",
    "benzene, butane, ethanol, methane, methanol, propane",
  ]
}

test "README.md shows the demo and its output as they are" { expect readme.shows(source, output()) }
