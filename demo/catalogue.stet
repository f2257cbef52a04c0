// Sorts a small library, adds a batch to it, and asks about the whole catalogue.

import prefixsort

fn main() {
  var names: List<Str> = ["ethanol", "ethane", "methane", "ethene"]
  var places = prefixsort.sort(names)

  // Places that were saved may have been damaged since, or the list may have been edited.
  if prefixsort.first_wrong(names, places) is some(at) {
    Console.print("position {at} is wrong")
    places = prefixsort.sort(names)
  }

  names.extend(["methanol", "ethanol", "ethanal"])
  places = prefixsort.add(names, places)
  in_order = places.map(place => names[place.index])

  family = prefixsort.find_prefix(names, places, "ethan").range
  Console.print("ethan: {in_order[family.start..family.end].join(", ")}")

  typo = prefixsort.find(names, places, "methenol")
  if typo.range.start == typo.range.end {
    Console.print("methenol goes astray after {typo.matched} bytes")
  }

  for range in prefixsort.duplicates(names, places) {
    Console.print("{in_order[range.start]} is there {range.end - range.start} times")
  }
}
