// Sorts a group of names on one thread, in vector lanes if there are enough to fill them.

part proofs/groups

import masks
import cpu/simd512
import ./cache { Cache, form_of, forms_of, has_room, room_for }
import ./keys { key_at, key_of, shared_length }
import ./lanes
import ./level { is_linked }
import ./lists
import ./order { share_a_stem, shared_size }
import ./runs { Entry, are_runs, follows, holds, index_before, is_run }
import ./slots { Slot, byte_in, index_in, top_in }

// Fewer names than this are sorted sooner by one merge at a time.
const least_for_lanes = 400

// The most lookalikes that get another turn in the lanes. Each turn keeps its lists through all the
// later ones, so this sets their memory.
const most_for_another_turn = 7 * 1024

// Names are compared this many bytes at a time, and their text is prefetched this many names ahead.
const vector_size = 64
const lookahead = 24

// Returns a single run of the names. The cache is only scratch space.
pub fn sort(names: [[u8]], edit cache: Cache) -> List<Entry> {
  claim result.size == names.size and is_run(names, result)
  decreases (names.size, 5)

  if names.size < least_for_lanes { return runs.sort(names) }

  // allow(deep-input): finish_lookalikes comes back with at most 3/4 of the names.
  run_if_sorted(names) else sort_after(names, skip_for(names), edit cache)
}

// The same, for a group that has no other to share a cache with.
pub fn sort_with_new_cache(names: [[u8]]) -> List<Entry> {
  claim result.size == names.size and is_run(names, result)

  var cache = Cache.new()
  sort(names, edit cache)
}

// Like `sort`, for names that are known to begin with the same `skip` bytes.
internal fn sort_after(names: [[u8]], skip: Size, edit cache: Cache) -> List<Entry> {
  proved require share_a_stem(names, skip)
  claim result.size == names.size and is_run(names, result)
  decreases (names.size, 4)

  if names.size < least_for_lanes { return runs.sort(names) }
  part_size = room_for(names, skip)
  if names.size <= part_size { return sort_in_lanes(names, skip, edit cache) }
  sort_in_parts(names, skip, edit cache, part_size)
}

// Gives up at the first name that's out of order, so it costs little unless it succeeds.
simd fn run_if_sorted(names: [[u8]]) -> List<Entry>? {
  claim if result is some(run) { run.size == names.size and is_run(names, run) }

  simd512.enable()
  var run = lists.reserved<Entry>(names.size), before: [u8] = []
  for index, name in names {
    invariant run.size == index
      and is_run(names, run)
      and every at in 0..index { run[at].index == at }
    invariant before == runs.name_or_empty(names, index - 1)

    proof order.first_difference_decides(before, name)
    prefetch(names, index + lookahead)
    shared = shared_prefix(before, name)
    key = key_at(name, shared)
    if key > key_at(before, shared) { return none }
    run.push(Entry { key, index })
    before = name
  }

  run
}

// Returns how many leading bytes can be skipped in all of the names. Finding that out means reading
// them all, so it gives up with 0 as soon as there's little to gain.
simd fn skip_for(names: [[u8]]) -> Size {
  claim share_a_stem(names, result)

  simd512.enable()
  first = names.first() else return 0
  var skip = first.size
  for index, name in names {
    prefetch(names, index + lookahead)
    skip = shared_prefix(first[..skip], name)
    if skip < cache.line_size / 2 { return 0 }
  }

  skip
}

inline fn prefetch(names: [[u8]], index: Int) {
  if names.get(index) is some(name) {
    name.prefetch(0)
    name.prefetch(min(vector_size, name.size - 1))
  }
}

// This is faster than `common_prefix` where most of both names is expected to match.
inline fn shared_prefix(a: [u8], b: [u8]) -> Size {
  claim result == a.common_prefix(b).size
  claim result == shared_size(a, b)

  size = min(a.size, b.size)
  if size < vector_size { return a.common_prefix(b).size }

  var at: Size = 0
  loop {
    differences = masks.bitmask_x64(k => a[at + k] != b[at + k])
    if differences != 0 { return at + masks.first_set_bit(differences) }
    if at == size - vector_size { return size }
    at = min(at + vector_size, size - vector_size)
  }
}

fn sort_in_parts(names: [[u8]], skip: Size, edit cache: Cache, part_size: Size) -> List<Entry> {
  require part_size > 0
  proved require share_a_stem(names, skip), has_room(names, skip, part_size)
  claim result.size == names.size and is_run(names, result)
  decreases (names.size, 3)

  var entries = lists.reserved<Entry>(names.size), bounds: List<Int> = [0]
  while entries.size < names.size {
    // Each part so far is a run of its own.
    invariant are_runs(names, entries, bounds)
    decreases names.size - entries.size

    start = entries.size
    piece = names[start..min(start + part_size, names.size)]
    run = sort_in_lanes(piece, skip, edit cache)
    entries.append(run.map(entry => Entry { ..entry, index: start + entry.index }))
    bounds.push(entries.size)
  }

  runs.merge_all(names, entries, bounds)
}

fn sort_in_lanes(names: [[u8]], skip: Size, edit cache: Cache) -> List<Entry> {
  require names.size > 0
  proved require share_a_stem(names, skip), has_room(names, skip, names.size)
  claim result.size == names.size and is_run(names, result)
  decreases (names.size, 2)

  cache.load(names, skip)
  sorted = lanes.sort(cache, names.size)
  proof cache.has_forms()
  prove is_sorted_by_form(names, skip, sorted)
  var run = sorted.map(slot => entry_of(slot, skip))
  finish_all_lookalikes(names, proof_only(skip), sorted, edit run, edit cache)
  run[0].key = key_at(names[run[0].index], 0)
  run
}

inline fn entry_of(slot: Slot, skip: Size) -> Entry {
  claim result.index == index_in(slot)
    and (slot >= slots.run_start or result.key == key_in(slot, skip))

  byte = slots.byte_of(slot)
  key = key_of(skip + slots.shared_of(slot), if byte == 0 { none } else { byte })
  Entry { key, index: slots.index_of(slot) }
}

// Lookalikes are names whose cached forms are equal. The lanes leave them together in `sorted`, and
// each but the first seems to have ended. This finds each such stretch, and finishes it in `run`.
fn finish_all_lookalikes(
  names: [[u8]],
  skip: ProofOnly<Size>,
  sorted: [Slot],
  edit run: [Entry],
  edit cache: Cache,
) {
  require run.size == sorted.size > 0
  proved require is_sorted_by_form(names, skip, sorted), is_finished_to(names, skip, sorted, run, 1)
  claim run[0].index < names.size
  claim every at in 1..run.size { follows(names, run[at - 1].index, run[at]) }
  decreases (names.size, 1)

  var end = 1
  while sorted[end..].find_where(slot => slots.byte_of(slot) == 0) is some(gap) {
    invariant 1 <= end <= sorted.size
      and (end == 1 or end == sorted.size or byte_in(sorted[end]) != 0)

    // The lookalikes before `end` are in order, and the later ones are as the lanes left them.
    invariant is_finished_to(names, skip, sorted, run, end)
    decreases sorted.size - end

    spec (done, before) = (end, run)
    start = end + gap - 1
    end = start + 2
    while end < sorted.size and slots.byte_of(sorted[end]) == 0 { end += 1 }

    proof lookalikes_are_found(names, skip, sorted, run, done, start, end)
    finish_lookalikes(names, edit run[start..end], edit cache)
    proof lookalikes_are_finished(names, skip, sorted, before, run, done, start, end)
  }

  proof all_are_finished(names, skip, sorted, run, end)
}

// Lookalikes are usually equal, but any that go on past the cache's reach, or past a zero byte,
// still have to be sorted by their text. They all part from the names around them earlier than
// that, so the first key and the next name's key stay right.
fn finish_lookalikes(names: [[u8]], edit run: [Entry], edit cache: Cache) {
  require run.size >= 2
  proved require are_lookalikes(names, run)
  claim is_resorted(names, old run, run)

  // Each turn has at most three quarters of the names, so no input can make the recursion deep.
  claim before sort(rests, _) { 4 * rests.size <= 3 * names.size }
  decreases (names.size, 0)

  seen = shared_length(run[1].key)
  if run.all(entry => names[entry.index].size == seen) {
    proof equal_lookalikes(names, run)
    return
  }

  rests = run.map(entry => names[entry.index][seen..])

  // The lanes get another turn only if this one set at least a quarter of the names aside, and the
  // rest are few enough for the limit on memory. Otherwise the plain merge sorts them.
  has_turn = 4 * run.size <= 3 * names.size and run.size <= most_for_another_turn
  sorted = if has_turn { sort(rests, edit cache) } else { runs.sort(rests) }

  // These are saved only now, so that they aren't held through all the later turns.
  (first_key, indexes) = (run[0].key, run.map(entry => entry.index))
  for at, entry in sorted {
    invariant every i in 0..at { is_put_back(names, indexes, seen, sorted[i], run[i]) }

    shared = seen + shared_length(entry.key)
    run[at] = Entry {
      key: key_at(names[indexes[entry.index]], shared),
      index: indexes[entry.index],
    }
  }

  run[0].key = first_key
  proof rests_decide(names, old run, indexes, rests, sorted, run)
}
