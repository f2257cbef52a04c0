// Empties the names that the first sample picks among ten million, so that its splitters put all of
// the others in one bucket. That mustn't take any more memory than other input does.

import ../bench/library
import ../sampling
import ../sizes { block_size_for }
import ./support/checks

fn main() {
  text = library.lines(:shuffled, 10_000_000)
  var names = text.lines()
  for index in sampling.first_sample(names.size, block_size_for(names.size)) { names[index] = "" }

  checks.check_sort("with the sample emptied", names)
}
