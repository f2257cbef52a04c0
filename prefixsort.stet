// A stable merge sort for long, nearly identical strings. It remembers how much of each name
// matches the one before it, so that merges skip those bytes, and it returns those lengths too.
//
// The other requests take a list with the places that were returned for it. N places cover the
// list's first N names, and any later ones are the batch. A position counts places from 0.

pub module

import ./adding
import ./checking
import ./correcting { differ_only_at, other_indexes }
import ./lists
import ./order { names_of }
import ./passes
import ./repeats { are_repeats }
import ./search { is_best_match }
import ./sizes
import ./sorted { has_each_once, is_first_wrong, is_sorted }

// One place in the sorted order. `index` is the name's position in the input, and `shared` is the
// number of leading bytes that it has in common with the name before it, or 0 for the first.
pub data Place { index: Size, shared: Size }

Place is lists.Item, lists.Zeroable {
  size_in_bytes = 16
  zero = Place { index: 0, shared: 0 }
}

// The positions from `start` up to `end`, which is left out.
pub data Range { start: Size, end: Size }

// A lookup's answer. If no name matches, `range` is empty, and lies where the query would go.
// `matched` is the most leading bytes that any covered name shares with the query.
pub data Found { range: Range, matched: Size }

// Why a request can't use what it was given. A number is the position of the bad place.
pub type Refusal =
  | too_many_places
  | index_too_large(Size)
  | index_repeated(Size)
  | out_of_order
  | edited_index_too_large

Refusal is Shown {
  fn text(self) -> LogLine {
    match self {
      :too_many_places => "there are more places than names"
      :index_too_large(at) => "the index at position {at} isn't below the number of places"
      :index_repeated(at) => "the index at position {at} is also at an earlier one"
      :out_of_order => "the places aren't in the order of their names"
      :edited_index_too_large => "the edited index isn't below the number of places"
    }
  }
}

// The `name_of` for text. Each closure would get its own copy of the sort, and of its proofs.
inline fn bytes_of(name: Str) -> [u8] { name.bytes }

// Returns a Place for each name, in bytewise order. Equal names keep the order that they came in.
pub fn sort(names: [Str]) -> List<Place> {
  // These are `sort_by`'s claims, for the whole of each name just as it was given.
  claim result.size == names.size and every place in result { place.index < names.size }
  claim if result.first() is some(first) { first.shared == 0 }
  claim every at in 1..result.size {
    (before, after) = (result[at - 1].index, result[at].index)
    (a, b) = (names[before].bytes, names[after].bytes)
    (a.less(b) or (a == b and before < after)) and result[at].shared == a.common_prefix(b).size
  }

  // No guard can fail.
  claim never panics except ["deep recursion"]
  claim terminates

  sort_by(names, bytes_of)
}

// Like `sort`, for items of any type. `name_of` lends an item's name, which can be any bytes.
pub fn sort_by<T: Any>(items: [T], name_of: pure fn(T) -> [u8]) -> List<Place> {
  // No name is lost. None is repeated either, since the order below is strict.
  claim result.size == items.size and every place in result { place.index < items.size }

  // The order is bytewise and stable, and the shared lengths are exact.
  claim if result.first() is some(first) { first.shared == 0 }
  claim every at in 1..result.size {
    (before, after) = (result[at - 1].index, result[at].index)
    (a, b) = (name_of(items[before]), name_of(items[after]))
    (a.less(b) or (a == b and before < after)) and result[at].shared == a.common_prefix(b).size
  }

  passes.sort(items, name_of, sizes.block_size_for(items.size))
}

// Adds the batch, and returns the places that sorting the whole list would.
pub fn add(names: [Str], places: [Place]) -> List<Place> fails Refusal {
  claim never panics except ["deep recursion"]
  claim terminates

  add_by(names, places, bytes_of)
}

// Like `add`, for items of any type.
pub fn add_by<T: Any>(items: [T], places: [Place], name_of: pure fn(T) -> [u8]) -> List<Place>
    fails Refusal {
  spec names = names_of(items, name_of)
  claim if places.size > items.size { fails :too_many_places }

  // Bad indexes are refused. Whatever else is wrong, no name is lost or repeated.
  claim if succeeds {
    has_each_once(places) and result.size == items.size and has_each_once(result)
  }

  claim if places.size <= items.size and is_sorted(names[..places.size], places) {
    succeeds and is_sorted(names, result)
  }

  adding.add(items, name_of, places)
}

// Returns the places that sorting the covered names would, now that the name at index `edited` has
// been changed. `places` are from before that change, so call this before any other edit or
// request. A lookup gives a position, whose name's index is `places[position].index`.
pub fn correct(names: [Str], places: [Place], edited: Size) -> List<Place> fails Refusal {
  claim never panics
  claim terminates

  correct_by(names, places, edited, bytes_of)
}

// Like `correct`, for items of any type.
pub fn correct_by<T: Any>(
  items: [T],
  places: [Place],
  edited: Size,
  name_of: pure fn(T) -> [u8],
) -> List<Place> fails Refusal {
  claim if places.size > items.size { fails :too_many_places }
  claim if places.size <= items.size and edited >= places.size { fails :edited_index_too_large }

  // Bad indexes are refused. Whatever else is wrong, no name is lost or repeated, and the others
  // keep their order.
  claim if succeeds {
    has_each_once(places) and result.size == places.size and has_each_once(result)
  }

  claim if succeeds {
    other_indexes(result, edited) == other_indexes(places, edited)
  }

  // `before` is the covered names as they were, whatever the old spelling was.
  claim if places.size <= items.size {
    names = names_of(items[..places.size], name_of)
    every before: [[u8]] {
      if is_sorted(before, places) and differ_only_at(before, names, edited) {
        succeeds and is_sorted(names, result)
      }
    }
  }

  correcting.correct(checking.covered(items, places), name_of, places, edited)
}

// Returns the positions of the names that equal `query`, which may be text or bytes.
pub fn find(names: [Str], places: [Place], query: [u8]) -> Found fails Refusal {
  claim never panics
  claim terminates

  find_by(names, places, query, bytes_of)
}

// Like `find`, for items of any type.
pub fn find_by<T: Any>(
  items: [T],
  places: [Place],
  query: [u8],
  name_of: pure fn(T) -> [u8],
) -> Found fails Refusal {
  claim if places.size > items.size { fails :too_many_places }
  claim if places.size <= items.size {
    names = names_of(items[..places.size], name_of)
    if is_sorted(names, places) {
      succeeds
        and result.range.start <= result.range.end <= places.size
        and is_best_match(names, query, result.matched)
        and every at, place in places {
          name = names[place.index]
          (at < result.range.start) == name.less(query)
            and (result.range.start <= at < result.range.end) == (name == query)
        }
    }
  }

  search.look_up(checking.covered(items, places), name_of, places, query, :end_of_name)
}

// Returns the positions of the names that begin with `prefix`, which may be text or bytes.
pub fn find_prefix(names: [Str], places: [Place], prefix: [u8]) -> Found fails Refusal {
  claim never panics
  claim terminates

  find_prefix_by(names, places, prefix, bytes_of)
}

// Like `find_prefix`, for items of any type.
pub fn find_prefix_by<T: Any>(
  items: [T],
  places: [Place],
  prefix: [u8],
  name_of: pure fn(T) -> [u8],
) -> Found fails Refusal {
  claim if places.size > items.size { fails :too_many_places }
  claim if places.size <= items.size {
    names = names_of(items[..places.size], name_of)
    if is_sorted(names, places) {
      succeeds
        and result.range.start <= result.range.end <= places.size
        and is_best_match(names, prefix, result.matched)
        and every at, place in places {
          name = names[place.index]
          (at < result.range.start) == name.less(prefix)
            and (result.range.start <= at < result.range.end) == (name.starts_with(prefix))
        }
    }
  }

  search.look_up(checking.covered(items, places), name_of, places, prefix, :end_of_prefix)
}

// Returns the whole range of each name that occurs more than once, in order.
pub fn duplicates(names: [Str], places: [Place]) -> List<Range> fails Refusal {
  claim never panics
  claim terminates

  duplicates_by(names, places, bytes_of)
}

// Like `duplicates`, for items of any type.
pub fn duplicates_by<T: Any>(
  items: [T],
  places: [Place],
  name_of: pure fn(T) -> [u8],
) -> List<Range> fails Refusal {
  claim if places.size > items.size { fails :too_many_places }
  claim if places.size <= items.size {
    names = names_of(items[..places.size], name_of)
    if is_sorted(names, places) { succeeds and are_repeats(names, places, places.size, result) }
  }

  repeats.list(checking.covered(items, places), name_of, places)
}

// Returns the first position that's wrong, or none if the places are just what sorting the covered
// names gives. The other requests trust their places, so check doubtful ones with this first.
pub fn first_wrong(names: [Str], places: [Place]) -> Size? fails Refusal {
  claim never panics
  claim terminates

  first_wrong_by(names, places, bytes_of)
}

// Like `first_wrong`, for items of any type.
pub fn first_wrong_by<T: Any>(items: [T], places: [Place], name_of: pure fn(T) -> [u8]) -> Size?
    fails Refusal {
  claim fails == (places.size > items.size)
  claim if succeeds {
    is_first_wrong(names_of(items[..places.size], name_of), places, 0, places.size, result)
  }

  checking.first_wrong(checking.covered(items, places), name_of, places)
}
