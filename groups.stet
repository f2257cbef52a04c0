// Sorts a group of names on one thread, in vector lanes if there are enough to fill them.

import ./cache { Cache, max_names }
import ./keys { key_at, key_of, shared_length }
import ./lanes
import ./runs { Entry }
import ./slots { Slot }

// Fewer names than this are sorted sooner by one merge at a time.
const least_for_lanes = 600

// Returns a single run of the names, which all begin with the same `skip` bytes. The cache is only
// scratch space.
pub fn sort(names: [[u8]], skip: Size, edit cache: Cache) -> List<Entry> {
  if names.size < least_for_lanes { return runs.sort(names) }
  if names.size <= max_names { return sort_in_lanes(names, skip, edit cache) }
  sort_in_parts(names, skip, edit cache, max_names)
}

// Returns how many leading bytes can be skipped in all of the names. Finding that out means reading
// them all, so it gives up with 0 as soon as there's little to gain.
pub fn skip_for(names: [[u8]]) -> Size {
  first = names.first() else return 0
  var skip = first.size
  for name in names {
    if not name.starts_with(first[..skip]) { skip = name.common_prefix(first[..skip]).size }
    if skip < cache.line_size / 2 { return 0 }
  }

  skip
}

fn sort_in_parts(names: [[u8]], skip: Size, edit cache: Cache, part_size: Size) -> List<Entry> {
  var entries = List<Entry>(), bounds: List<Int> = [0]
  for part in names.chunks(part_size) {
    start = entries.size
    for entry in sort_in_lanes(part, skip, edit cache) {
      entries.push(Entry { ..entry, index: start + entry.index })
    }

    bounds.push(entries.size)
  }

  runs.merge_all(index => names[index], entries, bounds)
}

fn sort_in_lanes(names: [[u8]], skip: Size, edit cache: Cache) -> List<Entry> {
  cache.load(names, skip)
  sorted = lanes.sort(cache, names.size)
  var run = sorted.map(slot => entry_of(slot, skip))

  // Names with equal cached forms are now together, and each but the first seems to have ended.
  var end = 1
  while sorted[end..].find_where(slot => slots.byte_of(slot) == 0) is some(gap) {
    start = end + gap - 1
    end = start + 2
    while end < sorted.size and slots.byte_of(sorted[end]) == 0 { end += 1 }
    finish_lookalikes(names, edit run[start..end])
  }

  run[0].key = key_at(names[run[0].index], 0)
  run
}

inline fn entry_of(slot: Slot, skip: Size) -> Entry {
  byte = slots.byte_of(slot)
  key = key_of(skip + slots.shared_of(slot), if byte == 0 { none } else { byte })
  Entry { key, index: slots.index_of(slot) }
}

// Takes names whose cached forms are equal. Usually the names are too, but any that go on past the
// cache's reach, or past a zero byte, still have to be sorted by their text. They all part from
// the names around them earlier than that, so the first key and the next name's key stay right.
fn finish_lookalikes(names: [[u8]], edit run: [Entry]) {
  require run.size >= 2

  seen = shared_length(run[1].key)
  if run.all(entry => names[entry.index].size == seen) { return }

  (first_key, indexes) = (run[0].key, run.map(entry => entry.index))
  for at, entry in runs.sort(indexes.map(index => names[index][seen..])) {
    shared = seen + shared_length(entry.key)
    run[at] = Entry {
      key: key_at(names[indexes[entry.index]], shared),
      index: indexes[entry.index],
    }
  }

  run[0].key = first_key
}
