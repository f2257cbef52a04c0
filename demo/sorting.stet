// Sorts a few names, and prints how many bytes each shares with the one before it.

import prefixsort

fn main() {
  names = ["2-methylpentane", "2-methylbutane", "ethanol", "2-methylbutanal"]
  for place in prefixsort.sort(names) { Console.print("{names[place.index]} {place.shared}") }
}
