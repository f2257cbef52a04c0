// Sorts a few names, and prints them with a dot for each byte that repeats the line above.

import prefixsort

fn main() {
  names = [
    "2-methylpentan-2-ol",
    "2-methylbutan-2-ol",
    "2-methylpentane",
    "2-methylbutan-1-ol",
    "2-methylpentan-2-ol",
  ]

  for place in prefixsort.sort(names) {
    // A shared length counts bytes. These names are ASCII, so it never ends inside a character.
    rest = names[place.index][place.shared..]
    Console.print("{place.index} {".".repeat(place.shared)}{rest}")
  }
}
