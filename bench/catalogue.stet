// Times the requests that keep a catalogue, on a shuffled library of ten million names.

import prefixsort
import ./library

const count = 10_000_000
const batch_sizes = [100, 100_000, 300_000, 600_000, 1_000_000]
const lookup_count = 100_000
const rounds = 9

fn main() {
  text = library.lines(:shuffled, count + batch_sizes[batch_sizes.size - 1])
  var names = text.lines()
  places = prefixsort.sort(names[..count])
  Console.print("sort: {median_time(() => prefixsort.sort(names[..count]).size == count)}")

  for size in batch_sizes {
    time = median_time(() => prefixsort.add(names[..count + size], places).size == count + size)
    Console.print("add {size}: {time}")
  }

  queries = names[..lookup_count]
  name_time = median_time(() => {
    queries.all(name => prefixsort.find(names, places, name).matched == name.size)
  })

  prefix_time = median_time(() => {
    queries.all(name => prefixsort.find_prefix(names, places, name[..75]).matched == 75)
  })

  Console.print("find: {name_time / lookup_count}")
  Console.print("find_prefix: {prefix_time / lookup_count}")
  Console.print("duplicates: {median_time(() => prefixsort.duplicates(names, places).size > 0)}")
  Console.print("first_wrong: {median_time(() => prefixsort.first_wrong(names, places) is none)}")

  // This is the slowest correction: the last name in the order becomes the first.
  edited = places[count - 1].index
  names[edited] = ""
  correct_time = median_time(() => prefixsort.correct(names, places, edited)[0].index == edited)
  Console.print("correct: {correct_time}")
}

// `request` returns whether its answer was the expected one, so that its work can't be left out.
fn median_time(request: fn() -> Bool fails prefixsort.Refusal) -> Duration {
  var times = List<Duration>()
  for _ in 0..rounds {
    start = Clock.monotonic()
    if not request() { panic("the places are right") }
    times.push(Clock.monotonic() - start)
  }

  times.sort()
  times[rounds / 2]
}
