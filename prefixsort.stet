// A stable merge sort for long, nearly identical strings. It remembers how much of each name
// matches the one before it, so that merges skip those bytes, and it returns those lengths too.

pub module

import ./passes

// One place in the sorted order. `index` is the name's position in the input, and `shared` is the
// number of leading bytes that it has in common with the name before it, or 0 for the first.
pub data Place { index: Size, shared: Size }

// Returns a Place for each name, in bytewise order. Equal names keep the order that they came in.
pub fn sort(names: [Str]) -> List<Place> {
  // These are `sort_by`'s claims, for the whole of each name just as it was given.
  claim result.size == names.size and every place in result { place.index < names.size }
  claim if result.first() is some(first) { first.shared == 0 }
  claim every at in 1..result.size {
    (before, after) = (result[at - 1].index, result[at].index)
    (a, b) = (names[before].bytes, names[after].bytes)
    (a.less(b) or (a == b and before < after)) and result[at].shared == a.common_prefix(b).size
  }

  // No guard can fail.
  claim never panics except ["deep recursion"]
  claim terminates

  sort_by(names, name => name.bytes)
}

// Like `sort`, for items of any type. `name_of` lends an item's name, which can be any bytes.
pub fn sort_by<T: Any>(items: [T], name_of: pure fn(T) -> [u8]) -> List<Place> {
  // No name is lost. None is repeated either, since the order below is strict.
  claim result.size == items.size and every place in result { place.index < items.size }

  // The order is bytewise and stable, and the shared lengths are exact.
  claim if result.first() is some(first) { first.shared == 0 }
  claim every at in 1..result.size {
    (before, after) = (result[at - 1].index, result[at].index)
    (a, b) = (name_of(items[before]), name_of(items[after]))
    (a.less(b) or (a == b and before < after)) and result[at].shared == a.common_prefix(b).size
  }

  passes.sort(items, name_of, passes.block_size_for(items.size))
}
