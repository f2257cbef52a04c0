// Adds batches to ten million names on real threads, and checks the places and the memory that they
// took. The other requests then have to agree with each other about the last of those lists.

import ../prefixsort { Place }
import ../adding { parts_per_batch }
import ../bench/samples
import ./support/checks { Fault }

const count = 10_000_000
const bytes_per_place = 16

// This batch takes the most memory to insert. With one more name, the list is sorted afresh.
const largest_inserted = count / (parts_per_batch - 1)

fn main() {
  text = samples.lines(:compounds, count + largest_inserted + 1)
  names = text.lines()

  // This comes before the sort, whose own peak would otherwise hide part of what adding takes.
  peak_before = checks.peak_memory()
  places = prefixsort.sort(names[..count])
  for size in [100, largest_inserted, largest_inserted + 1] {
    (load, whole) = ("{size} added", names[..count + size])
    added = prefixsort.add(whole, places)
    growth = checks.peak_memory() - peak_before - count * bytes_per_place
    Console.print("{load}: the peak grew by {growth >> 20} MiB")

    if growth > checks.memory_limit(whole.size) {
      fail Fault { load, what: "adding took too much memory" }
    }

    if checks.find_fault(whole, added) is some(what) { fail Fault { load, what } }
    if whole.size == names.size { check_requests(load, whole, added) }
  }
}

fn check_requests(load: Str, names: [Str], places: [Place]) {
  if prefixsort.first_wrong(names, places) is some(at) {
    fail Fault { load, what: "the check didn't pass position {at}" }
  }

  ranges = prefixsort.duplicates(names, places)
  if ranges.is_empty() { fail Fault { load, what: "no duplicates were listed" } }
  for range in ranges {
    if prefixsort.find(names, places, names[places[range.start].index]).range != range {
      fail Fault { load, what: "a lookup disagrees with the duplicates at {range.start}" }
    }
  }
}
