// Times the package against the standard library's stable sort, and checks that they agree.
// Its one argument is the number of names, which is ten million if it's left out.

import prefixsort
import ./samples { Shape }

fn main() -> u8 {
  count = count_from(Env.args().map(arg => "{arg}")) else {
    Log.line("usage: bench [COUNT]")
    return 2
  }

  for shape in Shape.all {
    text = samples.lines(shape, count)
    names = text.lines()

    start = Clock.monotonic()
    places = prefixsort.sort(names)
    middle = Clock.monotonic()
    var order = List.filled_by(names.size, index => index)
    order.sort_by(index => names[index])
    end = Clock.monotonic()

    if places.map(place => place.index) != order {
      Log.line("the two sorts disagree about {shape.name}")
      return 1
    }

    Console.print(
      "{shape.name}: prefixsort {(middle - start).ms()} ms, sort_by {(end - middle).ms()} ms"
    )
  }

  0
}

fn count_from(args: [Text]) -> Size? {
  match args {
    [] => 10_000_000
    [count] => Size.of(try count.to_int())
    else => none
  }
}
