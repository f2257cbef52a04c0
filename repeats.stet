// Lists the names that occur more than once, without comparing any text.

import ./checking { name_at }
import ./order { names_of }
import ./prefixsort { Place, Range, Refusal }
import ./sorted { is_sorted, name_in }

// Whether a range has every copy of one name and nothing else, and there are at least two.
pub spec fn is_repeat(names: [[u8]], places: [Place], range: Range) -> Bool {
  range.start + 2 <= range.end <= places.size and every at in 0..places.size {
    (range.start <= at < range.end)
      == (name_in(names, places, at) == name_in(names, places, range.start))
  }
}

// Whether the ranges are, in order, those of all the repeated names before position `end`.
pub spec fn are_repeats(names: [[u8]], places: [Place], end: Int, ranges: [Range]) -> Bool {
  (every range in ranges { is_repeat(names, places, range) and range.end <= end })
    and (every k in 1..ranges.size { ranges[k - 1].end <= ranges[k].start })
    and every j in 0..end {
      every i in 0..j {
        if name_in(names, places, i) == name_in(names, places, j) {
          any range in ranges { range.start <= i and j < range.end }
        }
      }
    }
}

pub fn list<T: Any>(items: [T], name_of: pure fn(T) -> [u8], places: [Place]) -> List<Range>
    fails Refusal {
  spec names = names_of(items, name_of)
  claim if is_sorted(names, places) { succeeds and are_repeats(names, places, places.size, result) }

  prove if is_sorted(names, places) {
    every j in 0..places.size {
      every i in 0..=j {
        not name_in(names, places, j).less(name_in(names, places, i))
      }
    }
  }

  var ranges = List<Range>(), start: Size = 0
  for at in 0..places.size {
    invariant if is_sorted(names, places) { are_repeats(names, places, start, ranges) }
    invariant if is_sorted(names, places) and at < places.size {
      every i in 0..=at {
        (start <= i) == (name_in(names, places, i) == name_in(names, places, at))
      }
    }

    // A name that shares all of its bytes with the one before is equal to it, since a proper prefix
    // would have come first.
    end = at + 1
    prove if is_sorted(names, places) and end < places.size {
      (places[end].shared == name_in(names, places, end).size)
        == (name_in(names, places, at) == name_in(names, places, end))
    } by {
      order.first_difference_decides(name_in(names, places, at), name_in(names, places, end))
    }

    if end < places.size and places[end].shared == name_at(items, name_of, places, end).size {
      continue
    }

    if start < at { ranges.push(Range { start, end }) }
    start = end
  }

  ranges
}
