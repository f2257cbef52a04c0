// What the claims mean by right places, and what follows from that. None of this is compiled, and
// it calls none of the code that it judges.

import ./order { precedes, shared_size }
import ./prefixsort { Place }

// Whether the places are right, which is to say just what sorting these names gives.
pub spec fn is_sorted(names: [[u8]], places: [Place]) -> Bool {
  places.size == names.size and is_chain(names, places)
}

// Whether the places are right, though some names may be missing.
pub spec fn is_chain(names: [[u8]], places: [Place]) -> Bool {
  every at in 0..places.size { is_right_at(names, places, at) }
}

// Whether a position's index is a name's, its name follows the one before, and its length is exact.
pub spec fn is_right_at(names: [[u8]], places: [Place], at: Int) -> Bool {
  0 <= at < places.size
    and places[at].index < names.size
    and if at == 0 {
      places[at].shared == 0
    } else {
      precedes(names, places[at - 1].index, places[at].index)
        and places[at].shared == shared_size(names[places[at - 1].index], names[places[at].index])
    }
}

// Whether `found` is the first wrong position from `start` up to `end`, or none if there isn't one.
pub spec fn is_first_wrong(
  names: [[u8]],
  places: [Place],
  start: Int,
  end: Int,
  found: Size?,
) -> Bool {
  if found is some(wrong) {
    start <= wrong < end
      and not is_right_at(names, places, wrong)
      and every at in start..wrong { is_right_at(names, places, at) }
  } else {
    every at in start..end { is_right_at(names, places, at) }
  }
}

// The name at a position, or an empty one if wrong places have none there.
pub spec fn name_in(names: [[u8]], places: [Place], at: Int) -> [u8] {
  if 0 <= at < places.size and places[at].index < names.size { names[places[at].index] } else { [] }
}

// Whether each index below the number of places is in just one of them.
pub spec fn has_each_once(places: [Place]) -> Bool {
  every j in 0..places.size {
    places[j].index < places.size and every i in 0..j { places[i].index != places[j].index }
  }
}

pub proof fn are_ordered(names: [[u8]], places: [Place]) {
  require is_chain(names, places)
  claim every j in 0..places.size {
    every i in 0..j { precedes(names, places[i].index, places[j].index) }
  }

  claim if places.size == names.size { has_each_once(places) }
}

pub proof fn have_each_name(names: [[u8]], places: [Place]) {
  require is_sorted(names, places)
  claim every index in 0..names.size {
    any place in places { place.index == index }
  }

  are_ordered(names, places)
  pigeonhole_in_range(places, place => place.index, 0, names.size)
}

// A list of names has only one list of right places.
pub proof fn are_unique(names: [[u8]], a: [Place], b: [Place]) {
  require is_sorted(names, a), is_sorted(names, b)
  claim a == b

  agree_up_to(names, a, b, names.size)
}

proof fn agree_up_to(names: [[u8]], a: [Place], b: [Place], end: Int) {
  require is_sorted(names, a), is_sorted(names, b), 0 <= end <= names.size
  claim every at in 0..end { a[at].index == b[at].index }
  decreases end

  if end > 0 {
    agree_up_to(names, a, b, end - 1)
    are_ordered(names, a)
    are_ordered(names, b)
    have_each_name(names, a)
    have_each_name(names, b)
    prove any place in b { place.index == a[end - 1].index }
    prove any place in a { place.index == b[end - 1].index }
  }
}
