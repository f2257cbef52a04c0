// A slot is a key and an index packed into 32 bits, so that one vector holds many of them. It
// describes a name's cached form (cache.stet), next to that of its base. From the top, it has:
// - 8 bits for the shared length, counted down from `reach`
// - 8 bits for the first byte after those, which is 0 if the name has ended
// - 16 bits for the name's index in the cache
//
// So of two names with the same base, the one with the smaller slot goes first, unless their keys
// tie. That includes equal names that have ended, which are left to their indexes.

part proofs/slots

must only panic explicitly

import masks
import cpu/simd512
import ./cache { Cache, cached_byte, is_form, is_line_of, line_size, plane_count, reach }
import ./order { precedes, shared_size }

pub type Slot = u32

// The number of merges that run side by side. A row has one number for each.
pub const lane_count = 64
pub type Row = [u32; lane_count]

// A run's first name shares nothing with its base. Its slot has all ones in place of that length,
// so that it loses to every slot that's left of the runs before.
pub const run_start: Slot = 0xff00_0000

const index_mask: Slot = 0xffff
const byte_mask: Slot = 0xff_0000

// The top field: how far the shared length is short of `reach`.
type Unshared = u32 where it <= reach

pub inline fn new(shared: u32, byte: u8, index: u32) -> Slot {
  require shared <= reach, index <= index_mask
  claim result == slot_of(reach - shared, byte, index)

  of_fields(reach - shared, byte, index)
}

// The slot of a name that begins a run.
pub inline fn first(byte: u8, index: u32) -> Slot {
  require index <= index_mask
  claim result == slot_of(255, byte, index)

  run_start | new(0, byte, index)
}

inline fn of_fields(unshared: Unshared, byte: u8, index: u32) -> Slot {
  claim if index <= index_mask { result == slot_of(unshared, byte, index) }

  (unshared << 24) | (u32(byte) << 16) | index
}

pub inline fn shared_of(slot: Slot) -> Int { reach - Int(opened(slot) >> 24) }

pub inline fn byte_of(slot: Slot) -> u8 {
  claim result == byte_in(slot)

  u8((slot & byte_mask) >> 16)
}

pub inline fn index_of(slot: Slot) -> u32 {
  claim result == index_in(slot)

  slot & index_mask
}

// Returns the slot without its mark, if it begins a run.
pub inline fn opened(slot: Slot) -> Slot {
  claim result == unmarked(slot)

  if slot >= run_start { slot ^ (1 << 24) } else { slot }
}

pub inline fn with_index_of(slot: Slot, other: Slot) -> Slot {
  claim result == slot - index_in(slot) + index_in(other)

  (slot & ~index_mask) | index_of(other)
}

// Compares each lane's two names from their start. Only the slots' indexes are read. Afterward
// the smaller slot goes first, and each has the other name as its base.
internal simd fn compare(cache: Cache, edit a: Row, edit b: Row) {
  proved require every k in 0..lane_count {
    index_in(a[k]) < cache.forms.size and index_in(b[k]) < cache.forms.size
  }

  claim every k in 0..lane_count {
    are_compared(cache.forms, index_in((old a)[k]), index_in((old b)[k]), a[k], b[k])
  }

  simd512.enable()
  for k in 0..lane_count {
    (a[k], b[k]) = (new(0, 1, index_of(a[k])), new(0, 1, index_of(b[k])))
  }

  break_ties(cache, edit a, edit b)
}

// In each lane whose keys tie, moves both keys on to where the names really differ or end.
//
// The ties are gathered into a mask and then taken one after another, so that no branch depends on
// one lane, and their reads overlap. Each pass looks at just the line that has the next unknown
// byte. If that whole line matches, the keys tie again at its last byte, and there's another pass.
internal inline fn break_ties(cache: Cache, edit a: Row, edit b: Row) {
  proved require every k in 0..lane_count {
    is_safe(cache.forms, a[k]) and is_safe(cache.forms, b[k])
  }

  claim every k in 0..lane_count {
    is_moved_on(cache.forms, (old a)[k], (old b)[k], a[k], b[k]) and not is_tie(a[k], b[k])
  }

  bytes = cache.bytes[..]
  proof cache.has_forms()
  for pass in 0..plane_count {
    invariant every k in 0..lane_count {
      is_moved_on(cache.forms, (old a)[k], (old b)[k], a[k], b[k])
    }

    invariant every k in 0..lane_count {
      if is_tie(a[k], b[k]) { plane_of(a[k]) >= pass }
    }

    var gaps = [u32(0); lane_count]
    for k in 0..lane_count {
      invariant every i in 0..k { (gaps[i] <= index_mask) == is_tie(a[i], b[i]) }

      gaps[k] = gap_between(a[k], b[k])
    }

    var ties = lanes_where(k => gaps[k] <= index_mask)
    if ties == 0 { return }

    var unshared = [Unshared(0); lane_count]
    var a_lines = [u32(0); lane_count]
    var b_lines = [u32(0); lane_count]
    for k in 0..lane_count {
      invariant every i in 0..k {
        unshared[i] == reach - plane_of(a[i]) * line_size
          and a_lines[i] == cache.line_start(plane_of(a[i]), index_in(a[i]))
          and b_lines[i] == cache.line_start(plane_of(a[i]), index_in(b[i]))
      }

      plane = next_plane(a[k])
      unshared[k] = reach - plane * line_size
      a_lines[k] = cache.line(plane, index_of(a[k]))
      b_lines[k] = cache.line(plane, index_of(b[k]))
    }

    var a_bytes = [u8(0); lane_count], b_bytes = [u8(0); lane_count], furthest = 0
    while ties != 0 {
      invariant every i in 0..lane_count {
        if has_bit(ties, i) {
          is_tie(a[i], b[i]) and unshared[i] == reach - plane_of(a[i]) * line_size
        } else {
          not is_tie(a[i], b[i])
            or is_scanned(
              cache.forms,
              a[i],
              b[i],
              reach - unshared[i],
              a_bytes[i],
              b_bytes[i],
              furthest,
            )
        }
      }

      k = masks.first_set_bit(ties)
      ties = masks.clear_first_set_bit(ties)
      proof {
        cache.has_line(plane_of(a[k]), index_in(a[k]))
        cache.has_line(plane_of(a[k]), index_in(b[k]))
      }

      (a_at, b_at) = (Int(a_lines[k]), Int(b_lines[k]))
      (a_line, b_line) = (bytes[a_at..a_at + line_size], bytes[b_at..b_at + line_size])
      at = first_stop(a_line, b_line)
      proof stop_in_line(
        cache.forms[index_in(a[k])],
        cache.forms[index_in(b[k])],
        plane_of(a[k]) * line_size,
        a_line,
        b_line,
        at,
      )
      (unshared[k], a_bytes[k], b_bytes[k]) = (unshared[k] - u32(at), a_line[at], b_line[at])
      furthest = max(furthest, at)
    }

    for k in 0..lane_count {
      proof if is_tie(a[k], b[k]) {
        scan_moves_on(
          cache.forms,
          (old a)[k],
          (old b)[k],
          a[k],
          b[k],
          reach - unshared[k],
          a_bytes[k],
          b_bytes[k],
          furthest,
        )
      }

      a_slot = of_fields(unshared[k], a_bytes[k], index_of(a[k]))
      b_slot = of_fields(unshared[k], b_bytes[k], index_of(b[k]))
      a[k] = if gaps[k] <= index_mask { a_slot } else { a[k] }
      b[k] = if gaps[k] <= index_mask { b_slot } else { b[k] }
    }

    if furthest < line_size - 1 { return }
  }
}

// The result is at most `index_mask` if the slots' keys tie.
inline fn gap_between(a: Slot, b: Slot) -> u32 {
  claim (result <= index_mask) == is_tie(a, b)

  if (a & byte_mask) != 0 { a ^ b } else { byte_mask }
}

// Returns the plane that has the first unknown byte. The top byte, inverted, is the shared length
// plus one.
inline fn next_plane(slot: Slot) -> u32 {
  claim result == plane_of(slot)

  ~slot >> 30
}

// Returns the first position at which two lines differ or end, or else their last position.
inline fn first_stop(a: [u8], b: [u8]) -> Int {
  require a.size == line_size, b.size == line_size
  claim is_first_stop(a, b, result)

  stops = masks.bitmask_x64(at => (a[at] != b[at]) | (a[at] == 0))
  masks.first_set_bit(stops | (u64(1) << 63))
}

// Returns a bit for each lane. Going by sixteens saves narrowing the row to bytes first.
pub inline fn lanes_where(is_set: fn(Int) -> Bool) -> u64 {
  claim every k in 0..lane_count { has_bit(result, k) == is_set(k) }

  var mask: u64 = 0
  for part in 0..lane_count / 16 {
    mask |= u64(masks.bitmask_x16(k => is_set(16 * part + k))) << (16 * part)
  }

  mask
}
