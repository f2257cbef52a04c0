// Holds the characters that one group's ties will need, in aligned lines of 64 bytes. A tie there
// is a single vector comparison, with no pointer to follow and no length to look at.
//
// A name's cached form begins after the bytes that the whole group shares, and is ended by a zero
// byte. So a name that's longer than `reach`, or has a zero of its own, is only seen up to there.
//
// Every name's first line is in one plane, its second line in the next plane, and so on. That keeps
// the lines that a level of merging uses close together, and a few wide names don't spread them
// out.

part proofs/cache

must only panic explicitly

import cpu/simd512

pub const line_size = 64
const half_line = line_size / 2

// A slot (slots.stet) can hold a shared length up to the first of these, and an index below the
// second. The cache takes fewer names than that (`room_for`).
pub const reach = 254
pub const index_limit = 1 << 16

pub const plane_count = reach / line_size + 1

// The most names that are cached at once. Most buckets of the usual size fit (sizes.stet).
pub const capacity = 27 * 1024

// A name is wide if it has this many bytes to cache, and so needs over half of the planes.
pub const wide_size = plane_count / 2 * line_size

// How many names ahead their text is prefetched.
const lookahead = 24

type PlaneSize = u32 where it <= (index_limit + 1) * line_size

pub type Cache {
  pub readonly plane_size: PlaneSize = 0,
  pub readonly bytes: List<u8> = [],
  pub readonly forms: ProofOnly<List<List<u8>>> = proof_only([]),
}
  claim holds_forms(@bytes, @plane_size, @forms)
  // Each core has a cache, so it has to stay small whatever the names are.
  claim @bytes.size <= 3584 << 10

pub fn Cache.new() -> Cache { Cache {} }

// A cache for many groups in turn. It never has to move, which would hold its memory twice over.
pub fn Cache.with_full_room() -> Cache {
  var bytes = List<u8>()
  bytes.reserve(plane_count * (capacity / 2 + 1) * line_size)
  Cache { bytes }
}

// Returns how many of these names can be cached at once, without the first `skip` bytes of each.
// One wide name makes its whole group use the later planes, so half as many fit in the same memory.
pub fn room_for(names: [[u8]], skip: Size) -> Size {
  claim has_room(names, skip, result) and (result > 0 or names.is_empty())

  if names.size <= capacity / 2 { return names.size }
  if names.all(name => name.size - skip < wide_size) { capacity } else { capacity / 2 }
}

// Whether any `count` of these names fit in a cache.
pub spec fn has_room(names: [[u8]], skip: Int, count: Int) -> Bool {
  count <= capacity / 2
    or (count <= capacity and every name in names { name.size - skip < wide_size })
}

// Returns where a name's line begins in `bytes`. A plane's first line is spare.
pub inline fn Cache.line(self, plane: u32, index: u32) -> u32 {
  require plane < plane_count, index < index_limit

  plane * @plane_size + (index + 1) * line_size
}

// Replaces the cached names, and leaves out the first `skip` bytes of each.
internal simd fn Cache.load(edit self, names: [[u8]], skip: Size) {
  require names.size <= capacity
  proved require has_room(names, skip, names.size), every name in names { skip <= name.size }
  claim @forms == forms_of(names, skip)
  claim never panics
  claim terminates

  simd512.enable()
  var longest = skip
  for at, name in names {
    invariant longest >= skip and every i in 0..at { names[i].size <= longest }
    invariant names.size <= capacity / 2 or longest - skip < wide_size

    longest = max(longest, name.size)
  }

  plane_size = (names.size + 1) * line_size
  @plane_size = PlaneSize(plane_size)
  @forms = proof_only(forms_of(names, skip))
  @bytes.grow_to((min(longest - skip, reach) / line_size + 1) * plane_size, 0)

  // This goes backward, because `store` may write over the line before a name's own.
  edit bytes = @bytes[..]
  for index, name in reverse names {
    invariant every i in index..names.size {
      is_stored(
        bytes,
        (i + 1) * line_size,
        plane_size,
        names[i][skip..min(names[i].size, skip + reach)],
      )
    }

    if names.get(index - lookahead) is some(next) { prefetch(next, skip) }
    store(name.first_items(skip + reach), skip, edit bytes, (index + 1) * line_size, plane_size)
  }
}

inline fn prefetch(name: [u8], skip: Size) {
  end = min(name.size, skip + reach)
  name.prefetch(end - 1)
  name.prefetch(min(skip + line_size, end - 1))
  name.prefetch(min(skip, end - half_line))
}

inline fn store(name: [u8], skip: Size, edit bytes: [u8], first_line: Size, plane_size: Size) {
  proved require skip <= name.size <= skip + reach,
    line_size <= first_line <= plane_size - line_size
  proved require place_of(first_line, plane_size, (name.size - skip) / line_size * line_size)
      + line_size
    <= bytes.size
  claim is_stored(bytes, first_line, plane_size, name[skip..])
  claim every at in 0..bytes.size {
    is_near(first_line, plane_size, at) or bytes[at] == (old bytes)[at]
  }

  var from = skip, line = first_line
  while name.size - from >= line_size {
    invariant skip <= from <= name.size and (from - skip) % line_size == 0
    invariant line == place_of(first_line, plane_size, from - skip)
    invariant every at in 0..from - skip {
      bytes[place_of(first_line, plane_size, at)] == name[skip + at]
    }

    invariant every at in 0..bytes.size {
      is_near(first_line, plane_size, at) or bytes[at] == (old bytes)[at]
    }

    copy_bytes<line_size>(name, from, edit bytes, line)
    from += line_size
    line += plane_size
  }

  // Two overlapping halves cover what's left, with no branch on its length. If that's under half a
  // line, they begin before it.
  end = line + name.size - from
  if name.size >= half_line {
    first = min(from, name.size - half_line)
    copy_bytes<half_line>(name, first, edit bytes, line - (from - first))
    copy_bytes<half_line>(name, name.size - half_line, edit bytes, end - half_line)
  } else {
    bytes[line..end].copy_from(name[from..])
  }

  bytes[end] = 0
}

inline fn copy_bytes<n>(name: [u8], from: Int, edit bytes: [u8], to: Int) {
  claim every at in 0..bytes.size {
    bytes[at] == if to <= at < to + n { name[from + at - to] } else { (old bytes)[at] }
  }

  source = name[from..from + n]
  edit target = bytes[to..to + n]
  for k in 0..n { target[k] = source[k] }
}
