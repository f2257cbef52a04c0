// Lists the names that occur more than once, without comparing any text.

import ./checking { name_at }
import ./prefixsort { Place, Range, Refusal }

pub fn list<T: Any>(items: [T], name_of: pure fn(T) -> [u8], places: [Place]) -> List<Range>
    fails Refusal {
  var ranges = List<Range>(), start: Size = 0
  for at in 0..places.size {
    // A name that shares all of its bytes with the one before is equal to it, since a proper prefix
    // would have come first.
    end = at + 1
    if end < places.size and places[end].shared == name_at(items, name_of, places, end).size {
      continue
    }

    if start < at { ranges.push(Range { start, end }) }
    start = end
  }

  ranges
}
