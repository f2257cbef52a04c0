// Finds where a name belongs among sorted places, by binary search.

import ./checking { name_at }
import ./keys { first_difference }
import ./prefixsort { Found, Place, Range, Refusal }

// Which side of a query's matches to search for.
pub type Edge =
  | start
  | end_of_name    // Just after the names that equal the query.
  | end_of_prefix  // Just after those that begin with it.

// The gap just before position `at`, and how many bytes a query shares with the name on each side
// of it. That's 0 where there's no name.
pub data Gap { at: Size, shared_before: Size, shared_after: Size }

pub fn look_up<T: Any>(
  items: [T],
  name_of: pure fn(T) -> [u8],
  places: [Place],
  query: [u8],
  end: Edge,
) -> Found fails Refusal {
  first = find_gap(items, name_of, places, query, :start)
  last = find_gap(items, name_of, places, query, end)

  // No name shares more with the query than one of the two that it would go between.
  matched = max(first.shared_before, first.shared_after)
  Found { range: Range { start: first.at, end: last.at }, matched }
}

// Reads one name each time that it halves the places.
pub fn find_gap<T: Any>(
  items: [T],
  name_of: pure fn(T) -> [u8],
  places: [Place],
  query: [u8],
  edge: Edge,
) -> Gap fails Refusal {
  var low: Size = 0, high: Size = places.size, shared_before: Size = 0, shared_after: Size = 0
  while low < high {
    middle = (low + high) / 2
    name = name_at(items, name_of, places, middle)

    // A name between two others begins with the bytes that both of them share with the query.
    known = min(shared_before, shared_after)
    if name.size < known { fail :out_of_order }

    shared = first_difference(name, query, known)
    if is_before(edge, name, query, shared) {
      low = middle + 1
      shared_before = shared
    } else {
      high = middle
      shared_after = shared
    }
  }

  Gap { at: low, shared_before, shared_after }
}

// `shared` is where the name first differs from the query.
inline fn is_before(edge: Edge, name: [u8], query: [u8], shared: Size) -> Bool {
  if shared < query.size { return shared == name.size or name[shared] < query[shared] }

  match edge {
    :start => false
    :end_of_name => shared == name.size
    :end_of_prefix => true
  }
}
