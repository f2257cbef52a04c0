import system { FakeStdout }
import ./readme

const source: [u8] = embed "sorting.stet"

fn output() -> Text {
  var stdout = FakeStdout.new()
  with Console = edit stdout { main() }
  stdout.out.utf8_lossy()
}

test "the demo prints the names in order, with their shared lengths" {
  expect output().lines() == [
    "2-methylbutanal 0",
    "2-methylbutane 13",
    "2-methylpentane 8",
    "ethanol 0",
  ]
}

test "README.md shows the demo and its output as they are" { expect readme.shows(source, output()) }
