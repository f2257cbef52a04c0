// Sorts long lists of every shape, and checks the result and the memory that it took.

import ../bench/library { Order }
import ../bench/samples { Shape }
import ./support/checks

fn main() {
  check("compounds", samples.lines(:compounds, 10_000_000))
  for shape in Shape.all { check(shape.name, samples.lines(shape, 500_000)) }
  for order in Order.all { check(order.name, library.lines(order, 1_000_000)) }

  // The cache can't see past a zero or a long stem, and a packed key can't hold a longer one.
  check("zeros", library.lines(:shuffled, 200_000).replace("eth", "\u{0}"))
  for order in Order.all {
    check("long stems", library.lines(order, 100_000).replace("-methyl", "-CH2".repeat(300)))
  }
}

fn check(load: Str, text: Str) { checks.check_sort(load, text.lines()) }
