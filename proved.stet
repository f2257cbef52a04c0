// The sort's rules for any bytes, and not only for text. This file is only here for its proofs, and
// isn't compiled.

import ./order { precedes }
import ./prefixsort { Place }

// A generic function is proved for the types and closures that it's given. This call covers
// `sort_by`'s claims for names of any bytes.
pub fn sort_bytes(names: [List<u8>]) -> List<Place> {
  // Each name comes back exactly once.
  claim result.size == names.size
  claim every index in 0..names.size {
    any place in result { place.index == index }
  }

  // No name is ever after a greater one, or after an equal one that was given later.
  claim every j in 0..result.size {
    every i in 0..j { precedes(names, result[i].index, result[j].index) }
  }

  claim never panics except ["deep recursion"]
  claim terminates

  places = prefixsort.sort_by(names, name => name[..])
  proof pigeonhole_in_range(places, place => place.index, 0, names.size)
  places
}
