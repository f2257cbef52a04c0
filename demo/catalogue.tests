import system { FakeStdout }
import ./readme

const source: [u8] = embed "catalogue.stet"

fn output() -> Text {
  var stdout = FakeStdout.new()
  with Console = edit stdout { expect main() == 0 }
  stdout.out.utf8_lossy()
}

test "the demo finds a family, a mistyped name and a duplicate" {
  expect output().lines() == [
    "ethan: ethanal, ethane, ethanol, ethanol",
    "methenol goes astray after 4 bytes",
    "ethanol is there 2 times",
  ]
}

test "README.md shows the demo and its output as they are" { expect readme.shows(source, output()) }
