// Corrects a name that a lookup found, drops the duplicates, and goes on to add a batch.

import prefixsort

fn main() {
  var names: List<Str> = ["ethane", "ethanol", "butane", "ethanol", "methane", "benzene"]
  var places = prefixsort.sort(names)

  // A lookup gives positions, and a correction takes an index. The place at a position has it.
  found = prefixsort.find(names, places, "ethane").range
  if found.start < found.end {
    index = places[found.start].index
    names[index] = "propane"
    places = prefixsort.correct(names, places, index)
    Console.print("corrected index {index}, which was at position {found.start}")
  }

  // Stale places could list different names as duplicates, so check before you drop any.
  if prefixsort.first_wrong(names, places) is not none { places = prefixsort.sort(names) }

  // Keep the first name of each range. Removing one at a time would shift the other indexes.
  var is_dropped = List.filled(names.size, false), kept = List<Str>()
  for range in prefixsort.duplicates(names, places) {
    for place in places[range.start + 1..range.end] { is_dropped[place.index] = true }
  }

  for index, name in names {
    if not is_dropped[index] { kept.push(name) }
  }

  // Covered names were removed, so sort again before you go on.
  names = kept
  places = prefixsort.sort(names)

  names.push("methanol")
  places = prefixsort.add(names, places)
  Console.print(places.map(place => names[place.index]).join(", "))
}
