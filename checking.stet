// Tests the places that a caller hands back, which may have been damaged or gone out of date.

import bitset { BitSet }
import parallel
import ./keys { first_difference, key_at }
import ./order { names_of }
import ./prefixsort { Place, Refusal }
import ./sorted { has_each_once, is_first_wrong, is_right_at }

// Nearly every name that the check reads is a cache miss, so the cores share the places in
// stretches of this size.
const stretch_size = 4096

// Returns the items that the places cover, which leaves out the batch.
pub fn covered<T: Any>(items: [T], places: [Place]) -> [T] fails Refusal {
  if places.size > items.size { fail :too_many_places }
  items[..places.size]
}

pub inline fn name_at<T: Any>(
  items: [T],
  name_of: pure fn(T) -> [u8],
  places: [Place],
  at: Size,
) -> [u8] fails Refusal {
  index = places[at].index
  if index >= items.size { fail :index_too_large(at) }
  name_of(items[index])
}

// Fails unless the places have each index once. It reads no names.
pub fn refuse_bad_indexes(places: [Place]) fails Refusal {
  claim succeeds == has_each_once(places)

  var seen = BitSet()
  for at, place in places {
    invariant every index: Int {
      seen.has(index) == any i in 0..at { places[i].index == index }
    }

    invariant every j in 0..at {
      places[j].index < places.size and every i in 0..j { places[i].index != places[j].index }
    }

    if place.index >= places.size { fail :index_too_large(at) }
    if not seen.add(place.index) { fail :index_repeated(at) }
  }
}

pub fn first_wrong<T: Any>(items: [T], name_of: pure fn(T) -> [u8], places: [Place]) -> Size? {
  spec names = names_of(items, name_of)
  claim is_first_wrong(names, places, 0, places.size, result)

  firsts = parallel.filled_by(places.size.ceil_div(stretch_size), k => {
    first_wrong_in(
      items,
      name_of,
      places,
      k * stretch_size,
      min((k + 1) * stretch_size, places.size),
    )
  })

  for k, first in firsts {
    invariant every at in 0..min(k * stretch_size, places.size) { is_right_at(names, places, at) }

    if first is not none { return first }
  }

  none
}

fn first_wrong_in<T: Any>(
  items: [T],
  name_of: pure fn(T) -> [u8],
  places: [Place],
  start: Size,
  end: Size,
) -> Size? {
  require end <= places.size
  claim is_first_wrong(names_of(items, name_of), places, start, end, result)

  for at in start..end {
    if not is_right(items, name_of, places, at) { return at }
  }

  none
}

inline fn is_right<T: Any>(
  items: [T],
  name_of: pure fn(T) -> [u8],
  places: [Place],
  at: Size,
) -> Bool {
  require at < places.size
  claim result == is_right_at(names_of(items, name_of), places, at)

  place = places[at]
  if place.index >= items.size { return false }
  if at == 0 { return place.shared == 0 }

  // The place before may be in another stretch, so it needn't have passed.
  earlier = places[at - 1].index
  if earlier >= items.size { return false }

  (before, name) = (name_of(items[earlier]), name_of(items[place.index]))
  shared = first_difference(before, name, 0)
  (before_key, key) = (key_at(before, shared), key_at(name, shared))
  place.shared == shared and (before_key > key or (before_key == key and earlier < place.index))
}
