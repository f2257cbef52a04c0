// Merges sorted runs of names, on one thread.
//
// In a run, each entry's key has the name before it as its base, and the first entry's has the
// empty name. Merging keeps that true, so the keys of the last run hold the shared lengths. Equal
// names are in the order of their indexes, which are positions in `items`.

part proofs/runs

import ./keys { Key, first_difference, has_ended, key_at, shared_length }
import ./lists
import ./order { key_after, names_of, precedes }
import ./prefixsort { Place }

pub data Entry { key: Key, index: Size }

Entry is lists.Item { size_in_bytes = 16 }

// Whether an entry may come right after the name at index `before`, or begin a run if that's -1.
pub spec fn follows(names: [[u8]], before: Int, entry: Entry) -> Bool {
  entry.index < names.size
    and if before == -1 {
      entry.key == key_after([], names[entry.index])
    } else {
      precedes(names, before, entry.index)
        and entry.key == key_after(names[before], names[entry.index])
    }
}

pub spec fn is_run(names: [[u8]], run: [Entry]) -> Bool {
  every at in 0..run.size { follows(names, index_before(run, at), run[at]) }
}

// The `name_of` for items that are names already.
pub inline fn itself(name: [u8]) -> [u8] { name }

pub inline fn place_of(entry: Entry) -> Place {
  Place { index: entry.index, shared: shared_length(entry.key) }
}

// Returns a single run of all the names.
pub fn sort(names: [[u8]]) -> List<Entry> {
  claim result.size == names.size and is_run(names, result)

  singles = List.filled_by(names.size, index => Entry { key: key_at(names[index], 0), index })
  merge_all(names, singles, List.filled_by(names.size + 1, at => at))
}

// Merges runs that lie end to end, where run k is `entries[bounds[k]..bounds[k + 1]]` and none is
// empty.
internal fn merge_all(names: [[u8]], take entries: List<Entry>, bounds: [Int]) -> List<Entry> {
  proved require bounds.size > 0, bounds[0] == 0, bounds[bounds.size - 1] == entries.size
  proved require are_runs(names, entries, bounds)
  claim result.size == (old entries).size and is_run(names, result)

  var merged = entries, spare = lists.reserved<Entry>(merged.size)
  spare.extend(merged)
  merge_halves(names, bounds, edit spare, edit merged)
  merged
}

// Merges a few runs of any sizes but zero. The two shortest go first each time, so that a long run
// is copied as seldom as it can be.
internal simd fn merge_uneven<T: Any>(
  items: [T],
  name_of: pure fn(T) -> [u8],
  take runs: List<List<Entry>>,
) -> List<Entry> {
  spec names = names_of(items, name_of)
  proved require every run in runs { run.size > 0 and is_run(names, run) }
  proved require every j in 0..runs.size {
    every i in 0..j { are_apart(runs[i], runs[j]) }
  }

  claim is_run(names, result) and result.size == (old runs).sum(run => run.size)
  claim every entry in result {
    any run in old runs { holds(run, entry.index) }
  }

  loop {
    invariant every run in runs { run.size > 0 and is_run(names, run) }
    invariant every j in 0..runs.size {
      every i in 0..j { are_apart(runs[i], runs[j]) }
    }

    invariant runs.sum(run => run.size) == (old runs).sum(run => run.size)
    invariant every run in runs {
      every entry in run {
        any given in old runs { holds(given, entry.index) }
      }
    }

    decreases runs.size

    runs.sort_by(run => -run.size)
    left = runs.pop() else return []
    right = runs.pop() else return left
    var merged = List.filled(left.size + right.size, Entry { key: 0, index: 0 })
    merge(items, name_of, left, right, edit merged)
    runs.push(merged)
  }
}

// Both lists start with the same runs, and `merged` ends with the result. They swap roles at each
// level, so nothing is copied back. `simd` is for the newer bit instructions that it allows.
simd fn merge_halves(names: [[u8]], bounds: [Int], edit spare: [Entry], edit merged: [Entry]) {
  spec first = bounds[0]
  spec last = bounds[bounds.size - 1]
  require bounds.size > 0, spare.size == merged.size
  proved require are_runs(names, merged, bounds), 0 <= first <= last <= merged.size
  proved require every at in first..last { spare[at] == merged[at] }
  claim bounds.size == 1 or is_run_of_range(names, merged, first, last)
  claim every at in 0..merged.size {
    first <= at < last or (merged[at] == (old merged)[at] and spare[at] == (old spare)[at])
  }

  decreases bounds.size

  if bounds.size <= 2 { return }
  half = bounds.size / 2
  proof bounds_rise(bounds)

  // allow(deep-input): each level halves the number of runs.
  merge_halves(names, bounds[..=half], edit merged, edit spare)
  merge_halves(names, bounds[half..], edit merged, edit spare)

  (start, middle, end) = (bounds[0], bounds[half], bounds[bounds.size - 1])
  merge(names, itself, spare[start..middle], spare[middle..end], edit merged[start..end])
}

// Returns how many entries of `run` go before each entry of `marks`, which is a run too.
internal simd fn ranks<T: Any>(
  items: [T],
  name_of: pure fn(T) -> [u8],
  run: [Entry],
  marks: [Entry],
) -> List<Size> {
  spec names = names_of(items, name_of)
  require run.size > 0
  proved require is_run(names, run), are_marks(names, marks)
  claim result.size == marks.size
  claim every k in 0..marks.size { is_rank(names, run, marks[k].index, result[k]) }

  var counts = List<Size>(), at: Size = 0, head = run[0]
  counts.reserve(marks.size)
  proof run_is_ordered(names, run)
  for k, entry in marks {
    invariant counts.size == k and at <= run.size
    invariant every i in 0..at { precedes(names, run[i].index, index_before(marks, k)) }
    invariant at == run.size
      or (head.index == run[at].index
        and has_base(names, name_or_empty(names, index_before(marks, k)), head))

    var mark = entry
    spec var last = index_before(marks, k)
    while at < run.size and goes_first(items, name_of, edit head, edit mark, proof_only(last)) {
      invariant at == run.size
        or (head.index == run[at].index
          and has_base(names, name_or_empty(names, last), head)
          and has_base(names, name_or_empty(names, last), mark))

      spec last = head.index
      at += 1
      if at < run.size { head = run[at] }
    }

    counts.push(at)
  }

  counts
}

// Takes two heads with the same base, and gives the loser the winner as its base. If their keys
// differ, the loser parts from the winner exactly where it parted from that base, so its key is
// still right. Only a tie needs the text.
inline fn goes_first<T: Any>(
  items: [T],
  name_of: pure fn(T) -> [u8],
  edit a: Entry,
  edit b: Entry,
  before: ProofOnly<Int>,
) -> Bool {
  spec names = names_of(items, name_of)
  spec base = name_or_empty(names, before)
  proved require has_base(names, base, a), has_base(names, base, b)
  claim result == precedes(names, a.index, b.index)
  claim a.index == (old a).index and b.index == (old b).index
  claim if result {
    a == old a and has_base(names, names[a.index], b)
  } else {
    b == old b and has_base(names, names[b.index], a)
  }

  // Only a tie compares text, and it begins just past the bytes that are known to match.
  claim before first_difference(_, _, start) {
    (old a).key == (old b).key and start == shared_length((old a).key) + 1
  }

  // The rule for keys applies both ways round.
  proof {
    order.keys_decide(base, names[a.index], names[b.index])
    order.keys_decide(base, names[b.index], names[a.index])
  }

  if a.key != b.key { return a.key > b.key }
  if has_ended(a.key) { return a.index < b.index }

  (a_name, b_name) = (name_of(items[a.index]), name_of(items[b.index]))
  shared = first_difference(a_name, b_name, shared_length(a.key) + 1)
  (a_key, b_key) = (key_at(a_name, shared), key_at(b_name, shared))
  is_first = a_key > b_key or (a_key == b_key and a.index < b.index)
  if is_first { b.key = b_key } else { a.key = a_key }
  is_first
}

// The heads `a` and `b` always have the same base, which is the name that was written last.
//
// The branches are deliberate. A version without them was slower, since it kept the processor from
// running ahead to the text of the next tie.
inline fn merge<T: Any>(
  items: [T],
  name_of: pure fn(T) -> [u8],
  left: [Entry],
  right: [Entry],
  edit out: [Entry],
) {
  spec names = names_of(items, name_of)
  require left.size > 0, right.size > 0, out.size == left.size + right.size
  proved require is_run(names, left), is_run(names, right), are_apart(left, right)
  claim is_run(names, out)
  claim every entry in out { holds(left, entry.index) or holds(right, entry.index) }

  var i = 0, j = 0, a = left[0], b = right[0]
  loop {
    invariant 0 <= i < left.size and 0 <= j < right.size
    invariant a.index == left[i].index and b.index == right[j].index
    invariant follows(names, index_before(out, i + j), a)
      and follows(names, index_before(out, i + j), b)
    invariant every at in 0..i + j { follows(names, index_before(out, at), out[at]) }
    decreases out.size - i - j

    if goes_first(items, name_of, edit a, edit b, proof_only(index_before(out, i + j))) {
      out[i + j] = a
      i += 1
      if i == left.size { return finish(b, right[j + 1..], edit out[i + j..]) }
      a = left[i]
    } else {
      out[i + j] = b
      j += 1
      if j == right.size { return finish(a, left[i + 1..], edit out[i + j..]) }
      b = right[j]
    }
  }
}

// Writes what's left of a run. Its head is passed apart, since a tie may have changed that key.
inline fn finish(head: Entry, rest: [Entry], edit out: [Entry]) {
  require out.size == rest.size + 1
  claim out[0] == head and every at in 1..out.size { out[at] == rest[at - 1] }

  out[0] = head
  for at, entry in rest { out[at + 1] = entry }
}
