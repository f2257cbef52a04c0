// The words that the claims use for the order of names and for what they share, and the facts that
// every merge rests on. None of this is compiled.

// How many leading bytes two names have in common.
pub spec fn shared_size(a: [u8], b: [u8]) -> Int {
  opaque

  claim 0 <= result <= min(a.size, b.size)
  claim every at in 0..result { a[at] == b[at] }
  claim result == min(a.size, b.size) or a[result] != b[result]

  if a.size == 0 or b.size == 0 or a[0] != b[0] { 0 } else { 1 + shared_size(a[1..], b[1..]) }
}

// The end of a name counts as -1, which is before every byte.
pub spec fn byte_at(name: [u8], at: Int) -> Int {
  if 0 <= at < name.size { Int(name[at]) } else { -1 }
}

// The key (keys.stet) that a name has with this base.
pub spec fn key_after(base: [u8], name: [u8]) -> Int {
  shared_size(base, name) * 512 + 255 - byte_at(name, shared_size(base, name))
}

pub spec fn names_of<T: Any>(items: [T], name_of: pure fn(T) -> [u8]) -> [[u8]] {
  opaque

  claim result.size == items.size
  claim every at in 0..items.size { result[at] == name_of(items[at]) }

  items.map(item => name_of(item))
}

// Whether `found` has the name at each of these indexes.
pub spec fn are_names_at(names: [[u8]], indexes: [Size], found: [[u8]]) -> Bool {
  found.size == indexes.size
    and every at in 0..indexes.size { indexes[at] < names.size and found[at] == names[indexes[at]] }
}

// The stable order, of the names at two indexes.
pub spec fn precedes(names: [[u8]], i: Int, j: Int) -> Bool {
  0 <= i < names.size
    and 0 <= j < names.size
    and (names[i].less(names[j]) or (names[i] == names[j] and i < j))
}

// Whether all of the names begin with the same `skip` bytes.
pub spec fn share_a_stem(names: [[u8]], skip: Int) -> Bool {
  every i in 0..names.size {
    every j in 0..names.size { skip <= shared_size(names[i], names[j]) }
  }
}

pub proof fn first_difference_decides(a: [u8], b: [u8]) {
  spec shared = shared_size(a, b)
  claim shared_size(b, a) == shared
  claim a.less(b) == (byte_at(a, shared) < byte_at(b, shared))
  claim b.less(a) == (byte_at(b, shared) < byte_at(a, shared))
  claim (a == b) == (byte_at(a, shared) == byte_at(b, shared))
}

// Of two names that follow a base, the one with the greater key goes first, and the other's key is
// still right with that one as its base. A tie means equal names, or one more byte that matches.
pub proof fn keys_decide(base: [u8], a: [u8], b: [u8]) {
  require not a.less(base), not b.less(base)

  spec shared = shared_size(base, a)
  claim if key_after(base, a) > key_after(base, b) {
    a.less(b) and key_after(a, b) == key_after(base, b)
  }

  claim if key_after(base, a) == key_after(base, b) {
    if shared == a.size {
      a == b and key_after(a, b) == key_after(base, b)
    } else {
      shared_size(a, b) > shared
    }
  }
}

// Leaving out bytes that two names share doesn't change their order.
pub proof fn stem_is_ignored(a: [u8], b: [u8], skip: Int) {
  require 0 <= skip <= shared_size(a, b)
  claim shared_size(a[skip..], b[skip..]) == shared_size(a, b) - skip
  claim a[skip..].less(b[skip..]) == a.less(b) and (a[skip..] == b[skip..]) == (a == b)
}
