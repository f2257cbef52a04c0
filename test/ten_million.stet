// Sorts long lists on real threads, which the other tests don't get, and checks every place against
// the text. It also checks how much memory ten million names take.

import cores
import prefixsort { Place }
import unix { Process }
import ../bench/library { Order }
import ../bench/samples { Shape }

// The result takes 16 bytes and the sorted blocks 4. The last byte is for the table of cuts.
const bytes_per_name = 21
const bytes_per_core = 16 << 20

data Fault { load: Text, what: Text }

fn main() {
  // A peak never falls, so the largest list has to come first to be measured.
  check("compounds", samples.lines(:compounds, 10_000_000))
  for shape in Shape.all { check(shape.name, samples.lines(shape, 500_000)) }
  for order in Order.all { check(order.name, library.lines(order, 1_000_000)) }

  // The cache can't see past a zero or a long stem, and a packed key can't hold a longer one.
  check("zeros", library.lines(:shuffled, 200_000).replace("eth", "\u{0}"))
  for order in Order.all {
    check("long stems", library.lines(order, 100_000).replace("-methyl", "-CH2".repeat(300)))
  }
}

fn check(load: Str, text: Str) {
  names = text.lines()
  count = names.size

  (peak_before, start) = (peak_memory(), Clock.monotonic())
  places = prefixsort.sort(names)
  (growth, time) = (peak_memory() - peak_before, Clock.monotonic() - start)
  Console.print("{count} {load}: {time.ms()} ms, and the peak grew by {growth >> 20} MiB")

  if growth > count * bytes_per_name + cores.count() * bytes_per_core {
    fail Fault { load, what: "the sort took too much memory" }
  }

  if find_fault(names, places) is some(what) { fail Fault { load, what } }
}

fn peak_memory() -> Int {
  :ok(_, _, peak) = Process.resource_usage() else panic("the system reports peak memory")
  peak
}

fn find_fault(names: [Str], places: [Place]) -> Text? {
  if places.size != names.size { return "{places.size} places for {names.size} names" }

  var is_seen = List.filled(names.size, false)
  for at, place in places {
    if replace(edit is_seen[place.index], true) { return "name {place.index} is repeated" }

    name = names[place.index].bytes
    before = if at == 0 { name[..0] } else { names[places[at - 1].index].bytes }
    var shared = 0
    while shared < min(before.size, name.size) and before[shared] == name[shared] { shared += 1 }
    if place.shared != shared {
      return "place {at} shares {shared} bytes, not {place.shared}"
    }

    if at > 0 and (before, places[at - 1].index) > (name, place.index) {
      return "place {at} is out of order"
    }
  }

  none
}
