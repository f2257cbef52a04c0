// A key holds what's known about a name next to an earlier one, its base: how many bytes they
// share, and the name's first byte after those.
//
// Of two names with the same base, the one with the greater key sorts first. Either it stays with
// the base for longer, or it leaves at the same place with a smaller byte. So the shared length is
// in the high bits, and below it is the byte, counted down from 255. A name that has no byte left
// gets 256, which puts it before every name that it's a prefix of.

import ./order { byte_at, shared_size }

pub type Key = Int where it >= 0

const byte_bits = 9
const ended = 256

// Returns the key of a name whose first `shared` bytes are those of its base. With 0, the base is
// the empty name, which is how each sorted run begins.
pub inline fn key_at(name: [u8], shared: Size) -> Key {
  require shared <= name.size
  claim result == shared * 512 + 255 - byte_at(name, shared)

  (shared << byte_bits) + if shared < name.size { 255 - Int(name[shared]) } else { ended }
}

// The same, for a name that isn't at hand. `byte` is none if it ends after the shared bytes.
pub inline fn key_of(shared: Size, byte: u8?) -> Key {
  claim result == shared * 512 + if byte is some(next) { 255 - Int(next) } else { 256 }

  (shared << byte_bits) + if byte is some(next) { 255 - Int(next) } else { ended }
}

pub inline fn shared_length(key: Key) -> Size { key >> byte_bits }

// Whether the name has no bytes after the shared ones, so that it's equal to its base.
pub inline fn has_ended(key: Key) -> Bool {
  claim result == (key % 512 >= 256)

  (key & ended) != 0
}

// Returns the first position from `start` on at which the names differ, or one of them ends.
pub inline fn first_difference(a: [u8], b: [u8], start: Size) -> Size {
  require start <= a.size, start <= b.size
  claim result == start + shared_size(a[start..], b[start..])
  claim if start <= shared_size(a, b) { result == shared_size(a, b) }

  start + a[start..].common_prefix(b[start..]).size
}
