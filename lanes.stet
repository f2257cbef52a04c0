// A merge sort of the names in a cache, which runs 64 merges side by side in vector lanes.
//
// One merge by itself can't know which run's head goes next, or when the keys will tie, so it
// mispredicts about every other step. Here a step is the same instructions for all lanes.
//
// Each level merges the first half of the runs with the second half, pair by pair. That makes it
// one long merge of two streams, in which the marks on the runs' first slots keep the pairs apart.
// Each lane writes an equal part of the output. Equal names are ordered by index, so the sort is
// stable even though the runs in a pair weren't neighbours.

import masks
import cpu/simd
import cpu/simd512
import ./cache { Cache }
import ./slots { Row, Slot, lane_count, run_start }

// The lanes' output is turned from rows into parts after this many steps.
const tile = 16
type Tile = [[Slot; tile]; tile]

// Pair k has the runs that begin at `left[k]` and `right[k]`, and is written at `merged[k]`. Each
// list ends with the end of its last run.
type Pairs { left: [u32], right: [u32], merged: List<u32> }

// Each lane's two heads, which have the same base, and their positions in the level's input.
type Heads { a: Row, b: Row, a_at: Row, b_at: Row }

// Returns a single run of the cache's names, of which there are `count`.
pub fn sort(cache: Cache, count: Size) -> List<Slot> {
  require count > 0

  // Lanes that are past the end keep stepping, so they get empty runs to read and room to write.
  room = (steps_for(count) * (lane_count + 1)) + 1
  var from = List.filled(room, run_start), to = List.filled(room, run_start)
  var bounds = find_runs(cache, count, edit from)
  while bounds.size > 2 {
    from[count..].fill(run_start)
    bounds = merge_level(cache, from, bounds, edit to)
    swap(edit from, edit to)
  }

  from.truncate(count)
  from
}

fn steps_for(count: Size) -> Size { count.ceil_div(lane_count * tile) * tile }

// Gives each name a slot by comparing it with the one before, and returns the bounds of the runs
// that are already in order.
simd fn find_runs(cache: Cache, count: Size, edit out: [Slot]) -> List<u32> {
  require count > 0

  simd512.enable()
  var bounds = List<u32>()
  bounds.reserve(count + 1)
  for start in 0..count by lane_count {
    var before = [u32(0); lane_count], after = [u32(0); lane_count]
    for k in 0..lane_count {
      after[k] = min(u32(start) + u32(k), u32(count - 1))
      before[k] = max(after[k], 1) - 1
    }

    // The very first name is compared with itself, so it begins a run too.
    slots.compare(cache, edit before, edit after)
    out[start..][..lane_count].copy_from(after)
    var starts = slots.lanes_where(k => before[k] >= after[k])
    while starts != 0 {
      at = start + masks.first_set_bit(starts)
      if at >= count { break }
      starts = masks.clear_first_set_bit(starts)
      first_byte = cache.bytes[Int(cache.line(0, u32(at)))]
      out[at] = run_start | slots.new(0, first_byte, u32(at))
      bounds.push(u32(at))
    }
  }

  bounds.push(u32(count))
  bounds
}

// Returns the bounds of the merged runs.
simd fn merge_level(cache: Cache, from: [Slot], bounds: [u32], edit to: [Slot]) -> List<u32> {
  require bounds.size > 2

  count = (bounds.size - 1) / 2
  (left, right) = (bounds[..=count], bounds[bounds.size - 1 - count..])
  pairs = Pairs {
    left,
    right,
    merged: List.filled_by(count + 1, k => left[k] + (right[k] - right[0])),
  }

  total = Int(pairs.merged[count])
  steps = steps_for(total)
  merge(cache, from, first_heads(cache, from, pairs, steps), edit to[..steps * lane_count])

  // Of an odd number of runs, the middle one has no partner.
  var merged = take pairs.merged
  spare = from[Int(left[count])..Int(right[0])]
  if not spare.is_empty() {
    to[total..][..spare.size].copy_from(spare)
    merged.push(right[count])
  }

  merged
}

simd fn merge(cache: Cache, from: [Slot], heads: Heads, edit to: [Slot]) {
  simd512.enable()
  simd.enable_gathers()
  steps = to.size / lane_count
  var a = heads.a, b = heads.b, a_at = heads.a_at, b_at = heads.b_at
  var rows = [[Slot(0); lane_count]; tile]
  for step in 0..steps {
    // The winner is written with the key that it has now, since a tie changes its base.
    var row = [Slot(0); lane_count]
    for k in 0..lane_count {
      row[k] = min(a[k], b[k])
      if row[k] >= run_start { (a[k], b[k]) = (slots.opened(a[k]), slots.opened(b[k])) }
    }

    slots.break_ties(cache, edit a, edit b)

    // The loser is kept in `b`, whichever stream it's from, so that only `a` has to be read.
    for k in 0..lane_count {
      row[k] = slots.with_index_of(row[k], min(a[k], b[k]))
      next_at = (if a[k] < b[k] { a_at[k] } else { b_at[k] }) + 1
      b_at[k] = if a[k] < b[k] { b_at[k] } else { a_at[k] }
      b[k] = max(a[k], b[k])
      a_at[k] = next_at
    }

    for k in 0..lane_count { a[k] = from[Int(a_at[k])] }

    rows[step % tile] = row
    if step % tile == tile - 1 { write_rows(rows, steps, edit to[step + 1 - tile..]) }
  }
}

// Writes each lane's column of the rows to its own part, which is `steps` after the one before.
simd fn write_rows(rows: [Row; tile], steps: Size, edit to: [Slot]) {
  simd512.enable()
  for part in 0..lane_count / tile {
    var square: Tile = [[0; tile]; tile]
    for r in 0..tile {
      for k in 0..tile { square[r][k] = rows[r][part * tile + k] }
    }

    columns = interleaved(interleaved(interleaved(interleaved(square))))
    for r in 0..tile {
      edit column = to[(part * tile + r) * steps..][..tile]
      for k in 0..tile { column[k] = columns[r][k] }
    }
  }
}

// Interleaves the top half with the bottom half. Doing that four times transposes the square.
inline fn interleaved(square: Tile) -> Tile {
  half = tile / 2
  var out: Tile = [[0; tile]; tile]
  for r in 0..half {
    for side in 0..2 {
      for k in 0..tile {
        at = side * half + k / 2
        out[2 * r + side][k] = if k % 2 == 0 { square[r][at] } else { square[r + half][at] }
      }
    }
  }

  out
}

// Returns the heads that a single merge would have, on reaching each lane's part of the output.
simd fn first_heads(cache: Cache, from: [Slot], pairs: Pairs, steps: Size) -> Heads {
  simd512.enable()
  (left, right, merged) = (pairs.left, pairs.right, pairs.merged[..])
  var starts = [u32(0); lane_count]
  for k in 0..lane_count {
    starts[k] = u32(min(k * steps, Int(merged[merged.size - 1])))
  }

  // A lane's two positions have a known sum, so only the left one has to be searched for.
  pair = pairs_at(merged, starts)
  var sum = [u32(0); lane_count], low = [u32(0); lane_count], span = [u32(0); lane_count]
  for k, p in pair {
    written = starts[k] - merged[p]
    sum[k] = left[p] + right[p] + written
    low[k] = left[p] + written - min(written, right[p + 1] - right[p])
    span[k] = min(left[p] + written, left[p + 1]) - low[k]
  }

  a_at = left_positions(cache, from, sum, low, span)
  var heads = Heads { a: a_at, b: a_at, a_at, b_at: a_at }
  var a_before = [u32(0); lane_count], b_before = [u32(0); lane_count]
  for k in 0..lane_count {
    heads.b_at[k] = sum[k] - a_at[k]
    (i, j) = (Int(a_at[k]), Int(heads.b_at[k]))
    (heads.a[k], heads.b[k]) = (from[i], from[j])
    (a_before[k], b_before[k]) = (from[max(i - 1, 0)], from[j - 1])
  }

  // One head comes right after the name that would have been written last. The other one needs
  // that name as its base too, unless the pair hasn't begun or that head's run is used up.
  slots.compare(cache, edit a_before, edit b_before)
  var last = [u32(0); lane_count], other = [u32(0); lane_count], is_a_last = [false; lane_count]
  for k, p in pair {
    is_a_last[k] = (heads.b_at[k] == right[p]) | ((a_at[k] > left[p]) & (a_before[k] > b_before[k]))
    last[k] = if is_a_last[k] { a_before[k] } else { b_before[k] }
    other[k] = if is_a_last[k] { heads.b[k] } else { heads.a[k] }
  }

  slots.compare(cache, edit last, edit other)
  for k, p in pair {
    has_begun = starts[k] > merged[p]
    if has_begun & is_a_last[k] & (heads.b_at[k] < right[p + 1]) { heads.b[k] = other[k] }
    if has_begun & (not is_a_last[k]) & (a_at[k] < left[p + 1]) { heads.a[k] = other[k] }
  }

  heads
}

// Returns the last pair that begins at or before each of the positions.
inline fn pairs_at(merged: [u32], positions: Row) -> [Int; lane_count] {
  var pair = [0; lane_count], span = merged.size - 1
  while span > 1 {
    half = span / 2
    for k in 0..lane_count {
      pair[k] += half * Int(merged[pair[k] + half] <= positions[k])
    }

    span -= half
  }

  pair
}

// A binary search in every lane at once, over `span` positions from `low`. It finds the first slot
// on the left that goes after the last one that would be taken from the right.
inline fn left_positions(
  cache: Cache,
  from: [Slot],
  sum: Row,
  take low: Row,
  take span: Row,
) -> Row {
  while slots.lanes_where(k => span[k] > 0) != 0 {
    var a = [Slot(0); lane_count], b = [Slot(0); lane_count]
    for k in 0..lane_count {
      middle = low[k] + span[k] / 2
      (a[k], b[k]) = (from[Int(middle)], from[Int(sum[k] - middle - 1)])
    }

    slots.compare(cache, edit a, edit b)
    for k in 0..lane_count {
      is_taken = (span[k] > 0) & (a[k] < b[k])
      low[k] += if is_taken { span[k] / 2 + 1 } else { 0 }
      span[k] = (if is_taken { span[k] - 1 } else { span[k] }) / 2
    }
  }

  low
}
