// The package's rules for any bytes, and not only for text. This file is only here for its proofs,
// and isn't compiled.

import ./order { precedes }
import ./prefixsort { Found, Place, Range, Refusal }
import ./sorted { is_sorted }

fn bytes_of(name: List<u8>) -> [u8] { name }

// A generic function is proved for the types and closures that it's given. This call covers
// `sort_by`'s claims for names of any bytes.
pub fn sort_bytes(names: [List<u8>]) -> List<Place> {
  // Each name comes back exactly once.
  claim result.size == names.size
  claim every index in 0..names.size {
    any place in result { place.index == index }
  }

  // No name is ever after a greater one, or after an equal one that was given later.
  claim every j in 0..result.size {
    every i in 0..j { precedes(names, result[i].index, result[j].index) }
  }

  claim is_sorted(names, result)
  claim never panics except ["deep recursion"]
  claim terminates

  places = prefixsort.sort_by(names, bytes_of)
  proof pigeonhole_in_range(places, place => place.index, 0, names.size)
  places
}

// Adding to the places that a sort gives is the same as sorting afresh. So by induction, so is
// adding any number of batches in turn.
pub fn add_bytes(names: [List<u8>], places: [Place]) -> List<Place> fails Refusal {
  claim if places.size <= names.size and places == sort_bytes(names[..places.size]) {
    succeeds and result == sort_bytes(names)
  }

  claim never panics except ["deep recursion"]
  claim terminates

  added = prefixsort.add_by(names, places, bytes_of)
  prove if is_sorted(names, added) { added == sort_bytes(names) } by {
    sorted.are_unique(names, added, sort_bytes(names))
  }

  added
}

// Editing one name of a sorted list, and then correcting it, is the same as sorting afresh.
pub fn correct_bytes(
  before: [List<u8>],
  names: [List<u8>],
  places: [Place],
  edited: Size,
) -> List<Place> fails Refusal {
  claim if edited < before.size <= names.size
      and places == sort_bytes(before)
      and (every index in 0..before.size { index == edited or names[index] == before[index] }) {
    succeeds and result == sort_bytes(names[..before.size])
  }

  claim never panics
  claim terminates

  corrected = prefixsort.correct_by(names, places, edited, bytes_of)
  spec covered = names[..places.size]
  prove if is_sorted(covered, corrected) { corrected == sort_bytes(covered) } by {
    sorted.are_unique(covered, corrected, sort_bytes(covered))
  }

  corrected
}

// What a caller can do to a list, with the request that README.md's rule asks for after it.
pub type Change =
  | append(List<u8>)
  | add
  | respell(Size, List<u8>)  // The name at this index, which may be in the batch.
  | rewrite(List<List<u8>>)  // Any other change, which leaves this list.

// Whatever changes are made by that rule, nothing is refused, and the places are always right for
// the covered names. Only one list of places is (`sorted.are_unique`), so it's what a sort gives.
pub fn follow_rule(changes: [Change]) -> (List<List<u8>>, List<Place>) fails Refusal {
  claim succeeds
    and result.1.size <= result.0.size
    and is_sorted(result.0[..result.1.size], result.1)

  var names = List<List<u8>>(), places = sort_bytes(names)
  for change in changes {
    invariant places.size <= names.size and is_sorted(names[..places.size], places)

    match change {
      :append(name) => names.push(name)
      :add => places = prefixsort.add_by(names, places, bytes_of)
      :respell(index, name) => if index < names.size {
        names[index] = name
        if index < places.size {
          places = prefixsort.correct_by(names, places, index, bytes_of)
        }
      }
      :rewrite(list) => {
        names = list
        places = sort_bytes(names)
      }
    }
  }

  (names, places)
}

// The check passes the places that sorting the covered names gives, and no others.
pub fn check_bytes(names: [List<u8>], places: [Place]) -> Size? fails Refusal {
  claim fails == (places.size > names.size)
  claim if succeeds {
    (result is none) == (places == sort_bytes(names[..places.size]))
  }

  claim never panics
  claim terminates

  wrong = prefixsort.first_wrong_by(names, places, bytes_of)
  spec covered = names[..places.size]
  prove if wrong is none { places == sort_bytes(covered) } by {
    sorted.are_unique(covered, places, sort_bytes(covered))
  }

  wrong
}

// These calls cover the claims of the lookups and of the duplicates, for names of any bytes.
pub fn find_bytes(names: [List<u8>], places: [Place], query: [u8]) -> Found fails Refusal {
  claim never panics
  claim terminates

  prefixsort.find_by(names, places, query, bytes_of)
}

pub fn find_prefix_bytes(names: [List<u8>], places: [Place], prefix: [u8]) -> Found fails Refusal {
  claim never panics
  claim terminates

  prefixsort.find_prefix_by(names, places, prefix, bytes_of)
}

pub fn duplicate_bytes(names: [List<u8>], places: [Place]) -> List<Range> fails Refusal {
  claim never panics
  claim terminates

  prefixsort.duplicates_by(names, places, bytes_of)
}
