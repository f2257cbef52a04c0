// Times the package on a library in each of its orders, and then on names of other shapes.
// Its arguments are the number of names, which is ten million if it's left out, and the loads to
// run, which are all of them if none is named.

import prefixsort
import ./library { Order }
import ./samples { Shape }

// Each sort is repeated for at least this long.
const least_time = 3s

data Request { count: Size, loads: List<Text> }

fn main() -> u8 {
  request = request_from(Env.args().map(arg => "{arg}")) else {
    Log.line("usage: bench [COUNT [LOAD...]]")
    return 2
  }

  for load in request.loads {
    text = lines_of(load, request.count)
    names = text.lines()
    if not agrees_with_standard_sort(names) {
      Log.line("the two sorts disagree about {load}")
      return 1
    }

    Console.print("{load}: {median_time(names)}")
  }

  0
}

fn request_from(args: [Text]) -> Request? {
  known = Order.all.map(order => "{order.name}") + Shape.all.map(shape => "{shape.name}")
  if args.is_empty() { return Request { count: 10_000_000, loads: known } }
  if not args[1..].all(load => known.has(load)) { return none }

  count = try Size.of(try args[0].to_int())
  Request { count, loads: if args.size == 1 { known } else { args[1..].list() } }
}

fn lines_of(load: Str, count: Size) -> Text {
  if Order.from_name(load) is some(order) { return library.lines(order, count) }
  samples.lines(Shape.from_name(load) else panic("the load's name was checked"), count)
}

fn agrees_with_standard_sort(names: [Str]) -> Bool {
  order = List.filled_by(names.size, index => index).sorted_by(index => names[index])
  prefixsort.sort(names).map(place => place.index) == order
}

fn median_time(names: [Str]) -> Duration {
  var times = List<Duration>()
  end = Clock.monotonic() + least_time
  while Clock.monotonic() < end {
    start = Clock.monotonic()
    places = prefixsort.sort(names)
    times.push(Clock.monotonic() - start)
    if places.size != names.size { panic("there's a place for each name") }
  }

  times.sort()
  times[times.size / 2]
}
