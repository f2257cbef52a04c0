// Merges sorted runs of names, on one thread.
//
// In a run, each entry's key has the name before it as its base, and the first entry's has the
// empty name. Merging keeps that true, so the keys of the last run hold the shared lengths. Equal
// names are in the order of their indexes, and `name_at` lends the name that has an index.

import ./keys { Key, first_difference, has_ended, key_at, shared_length }

pub data Entry { key: Key, index: Size }

// Returns a single run of all the names.
pub fn sort(names: [[u8]]) -> List<Entry> {
  singles = List.filled_by(names.size, index => Entry { key: key_at(names[index], 0), index })
  merge_all(index => names[index], singles, List.filled_by(names.size + 1, at => at))
}

// Merges runs that lie end to end, where run k is `entries[bounds[k]..bounds[k + 1]]` and none is
// empty.
pub fn merge_all(
  name_at: pure fn(Size) -> [u8],
  take entries: List<Entry>,
  bounds: [Int],
) -> List<Entry> {
  var merged = entries, spare = copy merged
  merge_halves(name_at, bounds, edit spare, edit merged)
  merged
}

// Merges a few runs of any sizes but zero. The two shortest go first each time, so that a long run
// is copied as seldom as it can be.
pub simd fn merge_uneven(
  name_at: pure fn(Size) -> [u8],
  take runs: List<List<Entry>>,
) -> List<Entry> {
  loop {
    runs.sort_by(run => -run.size)
    left = runs.pop() else return []
    right = runs.pop() else return left
    var merged = List.filled(left.size + right.size, Entry { key: 0, index: 0 })
    merge(name_at, left, right, edit merged)
    runs.push(merged)
  }
}

// Both lists start with the same runs, and `merged` ends with the result. They swap roles at each
// level, so nothing is copied back. `simd` is for the newer bit instructions that it allows.
simd fn merge_halves(
  name_at: pure fn(Size) -> [u8],
  bounds: [Int],
  edit spare: [Entry],
  edit merged: [Entry],
) {
  decreases bounds.size

  if bounds.size <= 2 { return }
  half = bounds.size / 2

  // allow(deep-input): each level halves the number of runs.
  merge_halves(name_at, bounds[..=half], edit merged, edit spare)
  merge_halves(name_at, bounds[half..], edit merged, edit spare)

  (start, middle, end) = (bounds[0], bounds[half], bounds[bounds.size - 1])
  merge(name_at, spare[start..middle], spare[middle..end], edit merged[start..end])
}

// Returns how many entries of `run` go before each entry of `marks`, which is a run too.
pub simd fn ranks(name_at: pure fn(Size) -> [u8], run: [Entry], marks: [Entry]) -> List<Size> {
  require run.size > 0

  var counts = List<Size>(), at: Size = 0, head = run[0]
  counts.reserve(marks.size)
  for entry in marks {
    var mark = entry
    while at < run.size and goes_first(name_at, edit head, edit mark) {
      at += 1
      if at < run.size { head = run[at] }
    }

    counts.push(at)
  }

  counts
}

// Takes two heads with the same base, and gives the loser the winner as its base. If their keys
// differ, the loser parts from the winner exactly where it parted from that base, so its key is
// still right. Only a tie needs the text.
inline fn goes_first(name_at: pure fn(Size) -> [u8], edit a: Entry, edit b: Entry) -> Bool {
  if a.key != b.key { return a.key > b.key }
  if has_ended(a.key) { return a.index < b.index }

  (a_name, b_name) = (name_at(a.index), name_at(b.index))
  shared = first_difference(a_name, b_name, shared_length(a.key) + 1)
  (a_key, b_key) = (key_at(a_name, shared), key_at(b_name, shared))
  is_first = a_key > b_key or (a_key == b_key and a.index < b.index)
  if is_first { b.key = b_key } else { a.key = a_key }
  is_first
}

// The heads `a` and `b` always have the same base, which is the name that was written last.
//
// The branches are deliberate. A version without them was slower, since it kept the processor from
// running ahead to the text of the next tie.
inline fn merge(name_at: pure fn(Size) -> [u8], left: [Entry], right: [Entry], edit out: [Entry]) {
  require left.size > 0, right.size > 0, out.size == left.size + right.size

  var i = 0, j = 0, a = left[0], b = right[0]
  loop {
    decreases out.size - i - j

    if goes_first(name_at, edit a, edit b) {
      out[i + j] = a
      i += 1
      if i == left.size { return finish(b, right[j + 1..], edit out[i + j..]) }
      a = left[i]
    } else {
      out[i + j] = b
      j += 1
      if j == right.size { return finish(a, left[i + 1..], edit out[i + j..]) }
      b = right[j]
    }
  }
}

// Writes what's left of a run. Its head is passed apart, since a tie may have changed that key.
inline fn finish(head: Entry, rest: [Entry], edit out: [Entry]) {
  require out.size == rest.size + 1

  out[0] = head
  for at, entry in rest { out[at + 1] = entry }
}
