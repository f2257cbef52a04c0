// Why a merge may trust the keys. This file is only here for its proofs, and isn't compiled.

import ./cache { max_names, reach }
import ./keys { first_difference, has_ended, key_at, shared_length }
import ./slots

// Whether `name` is equal to `base` or sorts after it, and shares exactly `shared` bytes with it.
pub spec fn follows(base: [u8], name: [u8], shared: Int) -> Bool {
  0 <= shared <= base.size
    and shared <= name.size
    and (every at in 0..shared { base[at] == name[at] })
    and (shared == base.size or (shared < name.size and base[shared] < name[shared]))
}

// Keys that differ give the order, and the loser's shared length is right for its new base.
pub proof fn greater_key_goes_first(base: [u8], a: [u8], a_shared: Size, b: [u8], b_shared: Size) {
  require follows(base, a, a_shared), follows(base, b, b_shared)

  claim if key_at(a, a_shared) > key_at(b, b_shared) { follows(a, b, b_shared) and a != b }
}

// Keys that tie mean equal names if they've ended, and otherwise that the skipped bytes match.
pub proof fn tied_keys_match(base: [u8], a: [u8], a_shared: Size, b: [u8], b_shared: Size) {
  require follows(base, a, a_shared), follows(base, b, b_shared)

  claim if key_at(a, a_shared) == key_at(b, b_shared) {
    key = key_at(a, a_shared)
    start = shared_length(key) + 1
    if has_ended(key) { a == b } else { start <= min(a.size, b.size) and a[..start] == b[..start] }
  }
}

// Resuming after bytes that match gives the order, and the exact shared length.
pub proof fn resuming_breaks_a_tie(a: [u8], b: [u8], start: Size) {
  require start <= a.size, start <= b.size, a[..start] == b[..start]

  claim {
    shared = first_difference(a, b, start)
    if key_at(a, shared) >= key_at(b, shared) {
      follows(a, b, shared)
    } else {
      follows(b, a, shared) and a != b
    }
  }
}

// For names with no zero byte where they leave their base, slots give the order that keys do, and
// leave a tie to the indexes. So the rules above hold in the lanes too.
pub proof fn slots_agree_with_keys(
  a: [u8],
  a_shared: Size,
  i: u32,
  b: [u8],
  b_shared: Size,
  j: u32,
) {
  require a_shared <= min(a.size, reach), a.get(a_shared) != 0, i < max_names
  require b_shared <= min(b.size, reach), b.get(b_shared) != 0, j < max_names

  claim {
    a_slot = slots.new(u32(a_shared), a.get(a_shared) else 0, i)
    b_slot = slots.new(u32(b_shared), b.get(b_shared) else 0, j)
    (a_key, b_key) = (key_at(a, a_shared), key_at(b, b_shared))
    (a_slot < b_slot) == (a_key > b_key or (a_key == b_key and i < j))
  }
}
