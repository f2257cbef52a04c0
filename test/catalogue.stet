// Corrects one of ten million names and adds batches to them, on real threads, and checks the
// places and the memory that each took. The other requests then have to agree with each other about
// the last of those lists.

import ../prefixsort { Place }
import ../adding { parts_per_batch }
import ../bench/samples
import ./support/checks { Fault, Meter }

const count = 10_000_000

// This batch takes the most memory to insert. With one more name, the list is sorted afresh.
const largest_inserted = count / (parts_per_batch - 1)

fn main() {
  text = samples.lines(:compounds, count + largest_inserted + 1)
  var names = text.lines()

  // This comes before the sort, whose own peak would otherwise hide part of what the others take.
  var meter = Meter.new()
  places = prefixsort.sort(names[..count])

  // The last name in the order becomes a duplicate of the first, so that it passes all the others.
  edited = places[count - 1].index
  old_spelling = replace(edit names[edited], names[places[0].index])
  check_answer("1 corrected", names[..count], prefixsort.correct(names, places, edited), edit meter)
  names[edited] = old_spelling

  for size in [100, largest_inserted, largest_inserted + 1] {
    (load, whole) = ("{size} added", names[..count + size])
    added = prefixsort.add(whole, places)
    check_answer(load, whole, added, edit meter)
    if whole.size == names.size { check_requests(load, whole, added) }
  }
}

fn check_answer(load: Str, names: [Str], places: [Place], edit meter: Meter) {
  Console.print("{load}: with the old places, the peak grew by {meter.growth() >> 20} MiB")
  meter.check(load, names.size, old_count: count)
  checks.check_places(load, names, places)
}

fn check_requests(load: Str, names: [Str], places: [Place]) {
  if prefixsort.first_wrong(names, places) is some(at) {
    fail Fault { load, what: "the check didn't pass position {at}" }
  }

  ranges = prefixsort.duplicates(names, places)
  if ranges.is_empty() { fail Fault { load, what: "no duplicates were listed" } }
  for range in ranges {
    if prefixsort.find(names, places, names[places[range.start].index]).range != range {
      fail Fault { load, what: "a lookup disagrees with the duplicates at {range.start}" }
    }
  }
}
