// A slot is a key and an index packed into 32 bits, so that one vector holds many of them. It
// describes a name's cached form (cache.stet), next to that of its base. From the top, it has:
// - 8 bits for the shared length, counted down from `reach`
// - 8 bits for the first byte after those, which is 0 if the name has ended
// - 16 bits for the name's index in the cache
//
// So of two names with the same base, the one with the smaller slot goes first, unless their keys
// tie. That includes equal names that have ended, which are left to their indexes.

import masks
import cpu/simd512
import ./cache { Cache, line_size, reach }

pub type Slot = u32

// The number of merges that run side by side. A row has one number for each.
pub const lane_count = 64
pub type Row = [u32; lane_count]

// A run's first name shares nothing with its base. Its slot has all ones in place of that length,
// so that it loses to every slot that's left of the runs before.
pub const run_start: Slot = 0xff00_0000

const index_mask: Slot = 0xffff
const byte_mask: Slot = 0xff_0000

// The top field: how far the shared length is short of `reach`.
type Unshared = u32 where it <= reach

pub inline fn new(shared: u32, byte: u8, index: u32) -> Slot {
  require shared <= reach, index <= index_mask

  of_fields(reach - shared, byte, index)
}

inline fn of_fields(unshared: Unshared, byte: u8, index: u32) -> Slot {
  (unshared << 24) | (u32(byte) << 16) | index
}

pub inline fn shared_of(slot: Slot) -> Int { reach - Int(opened(slot) >> 24) }

pub inline fn byte_of(slot: Slot) -> u8 { u8((slot & byte_mask) >> 16) }

pub inline fn index_of(slot: Slot) -> u32 { slot & index_mask }

// Returns the slot without its mark, if it begins a run.
pub inline fn opened(slot: Slot) -> Slot {
  if slot >= run_start { slot ^ (1 << 24) } else { slot }
}

pub inline fn with_index_of(slot: Slot, other: Slot) -> Slot {
  (slot & ~index_mask) | index_of(other)
}

// Compares each lane's two names from their start. Only the slots' indexes are read. Afterward
// the smaller slot goes first, and each has the other name as its base.
pub simd fn compare(cache: Cache, edit a: Row, edit b: Row) {
  simd512.enable()
  for k in 0..lane_count {
    (a[k], b[k]) = (new(0, 1, index_of(a[k])), new(0, 1, index_of(b[k])))
  }

  break_ties(cache, edit a, edit b)
}

// In each lane whose keys tie, moves both keys on to where the names really differ or end.
//
// The ties are gathered into a mask and then taken one after another, so that no branch depends on
// one lane, and their reads overlap. Each pass looks at just the line that has the next unknown
// byte. If that whole line matches, the keys tie again at its last byte, and there's another pass.
pub inline fn break_ties(cache: Cache, edit a: Row, edit b: Row) {
  bytes = cache.bytes[..]
  loop {
    var gaps = [u32(0); lane_count]
    for k in 0..lane_count {
      gaps[k] = if (a[k] & byte_mask) != 0 { a[k] ^ b[k] } else { byte_mask }
    }

    var ties = lanes_where(k => gaps[k] <= index_mask)
    if ties == 0 { return }

    var unshared = [Unshared(0); lane_count]
    var a_lines = [u32(0); lane_count]
    var b_lines = [u32(0); lane_count]
    for k in 0..lane_count {
      // The top byte, inverted, is the shared length plus one.
      plane = ~a[k] >> 30
      unshared[k] = reach - plane * line_size
      a_lines[k] = cache.line(plane, index_of(a[k]))
      b_lines[k] = cache.line(plane, index_of(b[k]))
    }

    var a_bytes = [u8(0); lane_count], b_bytes = [u8(0); lane_count], furthest = 0
    while ties != 0 {
      k = masks.first_set_bit(ties)
      ties = masks.clear_first_set_bit(ties)
      (a_at, b_at) = (Int(a_lines[k]), Int(b_lines[k]))
      (a_line, b_line) = (bytes[a_at..a_at + line_size], bytes[b_at..b_at + line_size])
      at = first_stop(a_line, b_line)
      (unshared[k], a_bytes[k], b_bytes[k]) = (unshared[k] - u32(at), a_line[at], b_line[at])
      furthest = max(furthest, at)
    }

    for k in 0..lane_count {
      a_slot = of_fields(unshared[k], a_bytes[k], index_of(a[k]))
      b_slot = of_fields(unshared[k], b_bytes[k], index_of(b[k]))
      a[k] = if gaps[k] <= index_mask { a_slot } else { a[k] }
      b[k] = if gaps[k] <= index_mask { b_slot } else { b[k] }
    }

    if furthest < line_size - 1 { return }
  }
}

// Returns the first position at which two lines differ or end, or else their last position.
inline fn first_stop(a: [u8], b: [u8]) -> Int {
  require a.size == line_size, b.size == line_size

  stops = masks.bitmask_x64(at => (a[at] != b[at]) | (a[at] == 0))
  masks.first_set_bit(stops | (u64(1) << 63))
}

// Returns a bit for each lane. Going by sixteens saves narrowing the row to bytes first.
pub inline fn lanes_where(is_set: fn(Int) -> Bool) -> u64 {
  var mask: u64 = 0
  for part in 0..lane_count / 16 {
    mask |= u64(masks.bitmask_x16(k => is_set(16 * part + k))) << (16 * part)
  }

  mask
}
