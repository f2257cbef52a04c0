// What the scripts share. They sort on real threads, which the other tests don't get.

import cores
import prefixsort { Place }
import unix { Process }

// The result takes 16 bytes and the sorted blocks 4. The last byte is for the table of cuts.
const bytes_per_name = 21
const bytes_per_core = 16 << 20

pub data Fault { load: Text, what: Text }

// Checks every place against the text, and how far the sort raises the peak of memory. A peak never
// falls, so a script's largest list has to come first to be measured.
pub fn check(load: Str, names: [Str]) {
  count = names.size

  (peak_before, start) = (peak_memory(), Clock.monotonic())
  places = prefixsort.sort(names)
  (growth, time) = (peak_memory() - peak_before, Clock.monotonic() - start)
  Console.print("{count} {load}: {time.ms()} ms, and the peak grew by {growth >> 20} MiB")

  if growth > memory_limit(count) { fail Fault { load, what: "the sort took too much memory" } }

  if find_fault(names, places) is some(what) { fail Fault { load, what } }
}

pub fn memory_limit(count: Size) -> Int { count * bytes_per_name + cores.count() * bytes_per_core }

pub fn peak_memory() -> Int {
  :ok(_, _, peak) = Process.resource_usage() else panic("the system reports peak memory")
  peak
}

pub fn find_fault(names: [Str], places: [Place]) -> Text? {
  if places.size != names.size { return "{places.size} places for {names.size} names" }

  var is_seen = List.filled(names.size, false)
  for at, place in places {
    if replace(edit is_seen[place.index], true) { return "name {place.index} is repeated" }

    name = names[place.index].bytes
    before = if at == 0 { name[..0] } else { names[places[at - 1].index].bytes }
    var shared = 0
    while shared < min(before.size, name.size) and before[shared] == name[shared] { shared += 1 }
    if place.shared != shared {
      return "place {at} shares {shared} bytes, not {place.shared}"
    }

    if at > 0 and (before, places[at - 1].index) > (name, place.index) {
      return "place {at} is out of order"
    }
  }

  none
}
