// Finds where a name belongs among sorted places, by binary search.

part proofs/search

import ./checking { name_at }
import ./keys { first_difference }
import ./lists
import ./order { names_of, shared_size }
import ./prefixsort { Found, Place, Range, Refusal }
import ./sorted { is_chain, is_sorted }

// Which side of a query's matches to search for, or where among them.
pub type Edge =
  | start
  | end_of_name      // Just after the names that equal the query.
  | end_of_prefix    // Just after those that begin with it.
  | own_index(Size)  // Just after those that equal it and have a smaller index than this.

// The gap just before position `at`, and how many bytes a query shares with the name on each side
// of it. That's 0 where there's no name.
pub data Gap { at: Size, shared_before: Size, shared_after: Size }

Gap is lists.Item { size_in_bytes = 24 }

// Whether the name with this index lies before this edge of the query's matches.
pub spec fn goes_before(edge: Edge, index: Int, name: [u8], query: [u8]) -> Bool {
  name.less(query)
    or (edge is :end_of_name and name == query)
    or (edge is :end_of_prefix and name.starts_with(query))
    or (edge is :own_index(own) and name == query and index < own)
}

// Whether the name just before `at` is before the edge, and shares this much with the query.
pub spec fn is_floor(
  names: [[u8]],
  places: [Place],
  query: [u8],
  edge: Edge,
  at: Int,
  shared: Int,
) -> Bool {
  if at == 0 { return shared == 0 }

  0 < at <= places.size
    and places[at - 1].index < names.size
    and goes_before(edge, places[at - 1].index, names[places[at - 1].index], query)
    and shared == shared_size(names[places[at - 1].index], query)
}

// Whether the name at `at` is past the edge, and shares this much with the query.
pub spec fn is_ceiling(
  names: [[u8]],
  places: [Place],
  query: [u8],
  edge: Edge,
  at: Int,
  shared: Int,
) -> Bool {
  if at == places.size { return shared == 0 }

  0 <= at < places.size
    and places[at].index < names.size
    and not goes_before(edge, places[at].index, names[places[at].index], query)
    and shared == shared_size(names[places[at].index], query)
}

pub spec fn is_gap(names: [[u8]], places: [Place], query: [u8], edge: Edge, gap: Gap) -> Bool {
  is_floor(names, places, query, edge, gap.at, gap.shared_before)
    and is_ceiling(names, places, query, edge, gap.at, gap.shared_after)
}

// Whether `matched` is the most bytes that any name shares with the query, or 0 with no names.
pub spec fn is_best_match(names: [[u8]], query: [u8], matched: Int) -> Bool {
  (every name in names { shared_size(name, query) <= matched })
    and (matched == 0 or any name in names { shared_size(name, query) == matched })
}

pub fn look_up<T: Any>(
  items: [T],
  name_of: pure fn(T) -> [u8],
  places: [Place],
  query: [u8],
  end: Edge,
) -> Found fails Refusal {
  spec names = names_of(items, name_of)
  claim if is_sorted(names, places) {
    succeeds
      and result.range.start <= places.size
      and result.range.end <= places.size
      and is_best_match(names, query, result.matched)
      and every at, place in places {
        (at < result.range.start) == goes_before(:start, place.index, names[place.index], query)
          and (at < result.range.end) == goes_before(end, place.index, names[place.index], query)
      }
  }

  first = find_gap(items, name_of, places, query, :start)
  last = find_gap(items, name_of, places, query, end)
  proof gap_divides(names, places, query, :start, first)
  proof gap_divides(names, places, query, end, last)
  proof neighbours_match_best(names, places, query, first)

  // No name shares more with the query than one of the two that it would go between.
  matched = max(first.shared_before, first.shared_after)
  Found { range: Range { start: first.at, end: last.at }, matched }
}

// Reads one name each time that it halves the places.
pub fn find_gap<T: Any>(
  items: [T],
  name_of: pure fn(T) -> [u8],
  places: [Place],
  query: [u8],
  edge: Edge,
) -> Gap fails Refusal {
  spec names = names_of(items, name_of)
  claim if succeeds { result.at <= places.size }
  claim if is_chain(names, places) { succeeds and is_gap(names, places, query, edge, result) }

  var low: Size = 0, high: Size = places.size, shared_before: Size = 0, shared_after: Size = 0
  while low < high {
    invariant if is_chain(names, places) {
      is_floor(names, places, query, edge, low, shared_before)
        and is_ceiling(names, places, query, edge, high, shared_after)
    }

    middle = (low + high) / 2

    // One of these two is the next middle, whose place can be fetched while this name is.
    places.prefetch((low + middle) / 2)
    places.prefetch((middle + 1 + high) / 2)
    name = name_at(items, name_of, places, middle)

    // A name between two others begins with the bytes that both of them share with the query.
    known = min(shared_before, shared_after)
    prove if is_chain(names, places) { known <= shared_size(name, query) } by {
      sorted.are_ordered(names, places)
    }

    if name.size < known { fail :out_of_order }

    shared = first_difference(name, query, known)
    if is_before(edge, places[middle].index, name, query, shared) {
      low = middle + 1
      shared_before = shared
    } else {
      high = middle
      shared_after = shared
    }
  }

  Gap { at: low, shared_before, shared_after }
}

// `shared` is where the name first differs from the query.
inline fn is_before(edge: Edge, index: Size, name: [u8], query: [u8], shared: Size) -> Bool {
  require shared <= name.size, shared <= query.size
  claim if shared == shared_size(name, query) { result == goes_before(edge, index, name, query) }

  if shared < query.size { return shared == name.size or name[shared] < query[shared] }

  match edge {
    :start => false
    :end_of_name => shared == name.size
    :end_of_prefix => true
    :own_index(own) => shared == name.size and index < own
  }
}
