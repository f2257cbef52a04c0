// What the scripts share. They sort on real threads, which the other tests don't get.

import cores
import prefixsort { Place }
import unix { Process }

const bytes_per_place = 16

// The result takes 16 bytes and the sorted blocks 4. The last byte is for the table of cuts.
const bytes_per_name = 21
const bytes_per_core = 16 << 20

pub data Fault { load: Text, what: Text }

// Holds the growth of the process's peak against the limit on memory. A peak never falls, so an
// earlier and higher one hides what a request takes.
pub type Meter { peak_before: Int, limit: Int = 0 }

pub fn Meter.new() -> Meter { Meter { peak_before: peak_memory() } }

pub fn Meter.growth(self) -> Int { peak_memory() - @peak_before }

// Call this after a request on `count` names, during which the caller held `old_count` places. It
// fails if the peak is over the limit, and otherwise returns the bytes to spare.
pub fn Meter.check(edit self, load: Str, count: Size, old_count: Size = 0) -> ignorable Int {
  allowed = count * bytes_per_name + cores.count() * bytes_per_core + old_count * bytes_per_place

  // The peak may be that of an earlier request, which had a higher limit.
  @limit = max(@limit, allowed)
  spare = @limit - @growth()
  if spare < 0 {
    fail Fault { load, what: "it took {(-spare) >> 10} KiB too much memory" }
  }

  spare
}

fn peak_memory() -> Int {
  :ok(_, _, peak) = Process.resource_usage() else panic("the system reports peak memory")
  peak
}

// Sorts the names, and checks the memory and every place. A script's largest list has to come first
// to be measured.
pub fn check_sort(load: Str, names: [Str]) {
  var meter = Meter.new()
  start = Clock.monotonic()
  places = prefixsort.sort(names)
  (growth, time) = (meter.growth(), Clock.monotonic() - start)
  Console.print("{names.size} {load}: {time.ms()} ms, and the peak grew by {growth >> 20} MiB")

  meter.check(load, names.size)
  check_places(load, names, places)
}

pub fn check_places(load: Str, names: [Str], places: [Place]) {
  if find_fault(names, places) is some(what) { fail Fault { load, what } }
}

fn find_fault(names: [Str], places: [Place]) -> Text? {
  if places.size != names.size { return "{places.size} places for {names.size} names" }

  var is_seen = List.filled(names.size, false)
  for at, place in places {
    if replace(edit is_seen[place.index], true) { return "name {place.index} is repeated" }

    name = names[place.index].bytes
    before = if at == 0 { name[..0] } else { names[places[at - 1].index].bytes }
    var shared = 0
    while shared < min(before.size, name.size) and before[shared] == name[shared] { shared += 1 }
    if place.shared != shared {
      return "place {at} shares {shared} bytes, not {place.shared}"
    }

    if at > 0 and (before, places[at - 1].index) > (name, place.index) {
      return "place {at} is out of order"
    }
  }

  none
}
