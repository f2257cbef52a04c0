// Sorts names that fill each core's cache of text, in buckets that are nearly as large as they get.

import random
import ../passes
import ./support/checks

const count = 1_000_000

fn main() {
  var rng = random.new(1)
  var numbers = List.filled_by(count, _ => rng.below(count))
  sample = passes.first_sample(count, passes.block_size_for(count))
  for k, index in sample { numbers[index] = k * count / sample.size * 29 / 10 }

  var text = ""
  for number in numbers {
    text.add(number.zero_pad(7))
    if rng.below(2000) == 0 { text.add("-CH2".repeat(70)) }
    text.push('\n')
  }

  checks.check("with a few long names", text.lines())
}
