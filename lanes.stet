// A merge sort of the names in a cache, which runs 64 merges side by side in vector lanes.
//
// One merge by itself can't know which run's head goes next, or when the keys will tie, so it
// mispredicts about every other step. Here a step is the same instructions for all lanes.
//
// Each level merges the first half of the runs with the second half, pair by pair. That makes it
// one long merge of two streams, in which the marks on the runs' first slots keep the pairs apart.
// Each lane writes an equal part of the output. Equal names are ordered by index, so the sort is
// stable even though the runs in a pair weren't neighbours.

part proofs/lanes

must only panic explicitly

import masks
import cpu/simd
import cpu/simd512
import ./cache { Cache }
import ./level {
  Level, are_runs, are_settled, is_in_a_run, is_linked, is_rising, is_start, is_written,
  opened_beside,
}
import ./order { precedes }
import ./slots { Row, Slot, index_in, is_safe, lane_count, run_start }

// The lanes' output is turned from rows into parts after this many steps.
const tile = 16
type Tile = [[Slot; tile]; tile]

// Pair k has the runs that begin at `left[k]` and `right[k]`, and is written at `merged[k]`. Each
// list ends with the end of its last run.
type Pairs { left: [u32], right: [u32], merged: List<u32> }

// Each lane's two heads, which have the same base, and their positions in the level's input.
type Heads { a: Row, b: Row, a_at: Row, b_at: Row }

// Returns a single run of the cache's names, of which there are `count`.
internal fn sort(cache: Cache, count: Size) -> List<Slot> {
  require count > 0
  proved require count == cache.forms.size
  claim result.size == count and is_start(cache.forms, result[0])
  claim every at in 1..count { is_linked(cache.forms, result, at) }
  claim never panics
  claim terminates

  // Lanes that are past the end keep stepping, so they get empty runs to read and room to write.
  room = (steps_for(count) * (lane_count + 1)) + 1
  var from = List.filled(room, run_start), to = List.filled(room, run_start)
  var bounds = find_runs(cache, count, edit from)
  while bounds.size > 2 {
    invariant from.size == room and to.size == room and are_runs(cache.forms, from, bounds)
    decreases bounds.size

    from[count..].fill(run_start)
    bounds = merge_level(cache, from, bounds, edit to)
    swap(edit from, edit to)
  }

  from.truncate(count)
  from
}

fn steps_for(count: Size) -> Size { count.ceil_div(lane_count * tile) * tile }

// Gives each name a slot by comparing it with the one before, and returns the bounds of the runs
// that are already in order.
simd fn find_runs(cache: Cache, count: Size, edit out: [Slot]) -> List<u32> {
  require count > 0
  proved require count == cache.forms.size, out.size >= count.ceil_div(lane_count) * lane_count
  claim are_runs(cache.forms, out, result)

  simd512.enable()
  var bounds = List<u32>()
  bounds.reserve(count + 1)
  proof cache.has_forms()
  for start in 0..count by lane_count {
    invariant are_found(cache.forms, out, bounds, min(start, count))

    var before = [u32(0); lane_count], after = [u32(0); lane_count]
    for k in 0..lane_count {
      after[k] = min(u32(start) + u32(k), u32(count - 1))
      before[k] = max(after[k], 1) - 1
    }

    // The very first name is compared with itself, so it begins a run too.
    slots.compare(cache, edit before, edit after)
    out[start..][..lane_count].copy_from(after)
    prove every at in start..min(start + lane_count, count) { out[at] == after[at - start] }
    var starts = slots.lanes_where(k => before[k] >= after[k])
    while starts != 0 {
      invariant is_rising(bounds)
        and every bound in bounds { bound < min(count, start + masks.first_set_bit(starts)) }
      invariant every at in 0..min(start + lane_count, count) {
        index_in(out[at]) == at
          and ((at >= start and has_bit(starts, at - start))
            or is_in_a_run(cache.forms, out, bounds, at))
      }

      decreases starts

      at = start + masks.first_set_bit(starts)
      if at >= count { break }
      starts = masks.clear_first_set_bit(starts)
      first_byte = cache.bytes[Int(cache.line(0, u32(at)))]
      proof cache.has_line(0, at)
      out[at] = slots.first(first_byte, u32(at))
      bounds.push(u32(at))
    }
  }

  prove are_found(cache.forms, out, bounds, count)
  proof found_runs(cache.forms, out, bounds)
  bounds.push(u32(count))
  bounds
}

// Returns the bounds of the merged runs.
simd fn merge_level(cache: Cache, from: [Slot], bounds: [u32], edit to: [Slot]) -> List<u32> {
  spec level = Level { forms: cache.forms, from, bounds }
  require bounds.size > 2
  proved require level.is_valid(), has_room(cache.forms.size, from.size), to.size == from.size
  claim are_runs(cache.forms, to, result) and result.size < bounds.size

  proof level.has_shape()

  count = (bounds.size - 1) / 2
  (left, right) = (bounds[..=count], bounds[bounds.size - 1 - count..])
  pairs = Pairs {
    left,
    right,
    merged: List.filled_by(count + 1, k => left[k] + (right[k] - right[0])),
  }

  total = Int(pairs.merged[count])
  steps = steps_for(total)
  heads = first_heads(cache, from, pairs, steps, proof_only(bounds))
  merge(cache, from, heads, edit to[..steps * lane_count], proof_only(bounds))

  // Of an odd number of runs, the middle one has no partner.
  var merged = take pairs.merged
  spare = from[Int(left[count])..Int(right[0])]
  if not spare.is_empty() {
    to[total..][..spare.size].copy_from(spare)
    merged.push(right[count])
  }

  proof level.gives_runs(to, merged)

  merged
}

simd fn merge(
  cache: Cache,
  from: [Slot],
  heads: Heads,
  edit to: [Slot],
  bounds: ProofOnly<List<u32>>,
) {
  spec level = Level { forms: cache.forms, from, bounds }
  spec part_size = to.size / lane_count
  proved require level.is_valid(), to.size % (lane_count * tile) == 0, level.total() <= to.size
  proved require cache.forms.size + part_size < from.size <= 1 << 20
  proved require are_lanes(level, part_size, 0, heads.a, heads.b, heads.a_at, heads.b_at)
  claim every at in 0..level.total() { level.is_output(at, to[at]) }

  simd512.enable()
  simd.enable_gathers()
  steps = to.size / lane_count
  var a = heads.a, b = heads.b, a_at = heads.a_at, b_at = heads.b_at
  var rows = [[Slot(0); lane_count]; tile]
  for step in 0..steps {
    // Each lane has the heads that the single merge would have at that point of the output.
    invariant are_lanes(level, steps, step, a, b, a_at, b_at)

    invariant every k in 0..lane_count {
      every r in 0..step % tile {
        is_right(level, part_start(k, steps) + step - step % tile + r, rows[r][k])
      }
    }

    invariant every k in 0..lane_count {
      every done in 0..step - step % tile {
        is_right(level, part_start(k, steps) + done, slot_in(to, k, steps, done))
      }
    }

    rows[step % tile] = take_step(
      cache,
      from,
      edit a,
      edit b,
      edit a_at,
      edit b_at,
      bounds,
      proof_only(steps),
      proof_only(step),
    )
    if step % tile == tile - 1 { write_rows(rows, steps, step + 1 - tile, edit to) }
  }

  prove every at in 0..level.total() { level.is_output(at, to[at]) } by { part_of(at, steps) }
}

// Returns the slot that each lane writes next, and moves its heads on.
inline fn take_step(
  cache: Cache,
  from: [Slot],
  edit a: Row,
  edit b: Row,
  edit a_at: Row,
  edit b_at: Row,
  bounds: ProofOnly<List<u32>>,
  steps: ProofOnly<Int>,
  step: ProofOnly<Int>,
) -> Row {
  spec level = Level { forms: cache.forms, from, bounds }
  proved require level.is_valid(),
    0 <= step < steps,
    cache.forms.size + steps < from.size <= 1 << 20
  proved require are_lanes(level, steps, step, a, b, a_at, b_at)
  claim are_lanes(level, steps, step + 1, a, b, a_at, b_at)
  claim every k in 0..lane_count { is_right(level, part_start(k, steps) + step, result[k]) }

  // The winner is written with the key that it has now, since a tie changes its base.
  var row = [Slot(0); lane_count]
  for k in 0..lane_count {
    row[k] = min(a[k], b[k])
    if row[k] >= run_start { (a[k], b[k]) = (slots.opened(a[k]), slots.opened(b[k])) }
  }

  prove every k in 0..lane_count {
    row[k] == min((old a)[k], (old b)[k])
      and a[k] == opened_beside((old a)[k], (old b)[k])
      and b[k] == opened_beside((old b)[k], (old a)[k])
  }

  slots.break_ties(cache, edit a, edit b)
  spec settled_a = a
  spec settled_b = b

  // The loser is kept in `b`, whichever stream it's from, so that only `a` has to be read.
  for k in 0..lane_count {
    row[k] = slots.with_index_of(row[k], min(a[k], b[k]))
    next_at = (if a[k] < b[k] { a_at[k] } else { b_at[k] }) + 1
    b_at[k] = if a[k] < b[k] { b_at[k] } else { a_at[k] }
    b[k] = max(a[k], b[k])
    a_at[k] = next_at
  }

  prove every k in 0..lane_count {
    is_written((old a)[k], (old b)[k], settled_a[k], settled_b[k], row[k])
  }

  prove every k in 0..lane_count {
    b[k] == max(settled_a[k], settled_b[k])
      and if settled_a[k] < settled_b[k] {
        a_at[k] == (old a_at)[k] + 1 and b_at[k] == (old b_at)[k]
      } else {
        a_at[k] == (old b_at)[k] + 1 and b_at[k] == (old a_at)[k]
      }
  }

  for k in 0..lane_count { a[k] = from[Int(a_at[k])] }

  proof level.slots_are_safe()
  prove every k in 0..lane_count {
    is_lane_at(level, part_start(k, steps), step + 1, a[k], b[k], a_at[k], b_at[k])
      and is_right(level, part_start(k, steps) + step, row[k])
  } by {
    at = part_start(k, steps) + step
    if at < level.total() {
      level.lane_steps(
        at,
        (old a)[k],
        (old b)[k],
        (old a_at)[k],
        (old b_at)[k],
        settled_a[k],
        settled_b[k],
        row[k],
      )
    }
  }

  row
}

// Writes each lane's column of the rows to its own part of `steps` slots, from `start` on.
simd fn write_rows(rows: [Row; tile], steps: Size, start: Size, edit to: [Slot]) {
  require start + tile <= steps, to.size >= steps * lane_count
  claim are_columns_written(rows, steps, start, old to, to, lane_count)

  simd512.enable()
  for part in 0..lane_count / tile {
    var square: Tile = [[0; tile]; tile]
    for r in 0..tile {
      invariant every i in 0..r {
        every j in 0..tile { square[i][j] == rows[i][part * tile + j] }
      }

      for k in 0..tile { square[r][k] = rows[r][part * tile + k] }
    }

    columns = transposed(square)
    for r in 0..tile {
      spec before = to
      edit column = to[(part * tile + r) * steps + start..][..tile]
      for k in 0..tile { column[k] = columns[r][k] }
      proof column_is_written(rows, steps, start, old to, before, to, part * tile + r)
    }
  }
}

inline fn transposed(square: Tile) -> Tile {
  claim every r in 0..tile {
    every k in 0..tile { result[r][k] == square[k][r] }
  }

  interleaved(interleaved(interleaved(interleaved(square))))
}

// Interleaves the top half with the bottom half. Doing that four times transposes the square.
inline fn interleaved(square: Tile) -> Tile {
  claim every r in 0..tile {
    every k in 0..tile { result[r][k] == interleaved_at(square, r, k) }
  }

  half = tile / 2
  var out: Tile = [[0; tile]; tile]
  for r in 0..half {
    for side in 0..2 {
      for k in 0..tile {
        at = side * half + k / 2
        out[2 * r + side][k] = if k % 2 == 0 { square[r][at] } else { square[r + half][at] }
      }
    }
  }

  out
}

// Returns the heads that a single merge would have, on reaching each lane's part of the output.
simd fn first_heads(
  cache: Cache,
  from: [Slot],
  pairs: Pairs,
  steps: Size,
  bounds: ProofOnly<List<u32>>,
) -> Heads {
  spec level = Level { forms: cache.forms, from, bounds }
  proved require level.is_valid(), are_pairs_of(level, pairs)
  claim are_lanes(level, steps, 0, result.a, result.b, result.a_at, result.b_at)

  simd512.enable()
  proof {
    level.has_shape()
    level.slots_are_safe()
  }

  (left, right, merged) = (pairs.left, pairs.right, pairs.merged[..])
  var starts = [u32(0); lane_count]
  for k in 0..lane_count {
    starts[k] = u32(min(k * steps, Int(merged[merged.size - 1])))
  }

  // A lane's two positions have a known sum, so only the left one has to be searched for.
  pair = pairs_at(merged, starts)
  prove every k in 0..lane_count {
    0 <= pair[k] < level.pair_count()
      and level.merged(pair[k]) <= starts[k] <= level.merged(pair[k] + 1)
  }

  var sum = [u32(0); lane_count], low = [u32(0); lane_count], span = [u32(0); lane_count]
  for k, p in pair {
    invariant every i in 0..k {
      is_search(level, pair[i], starts[i], sum[i], low[i], span[i])
    }

    written = starts[k] - merged[p]
    sum[k] = left[p] + right[p] + written
    low[k] = left[p] + written - min(written, right[p + 1] - right[p])
    span[k] = min(left[p] + written, left[p + 1]) - low[k]
  }

  a_at = left_positions(cache, from, sum, low, span)
  prove every k in 0..lane_count { level.splits_pair(pair[k], a_at[k], sum[k] - a_at[k]) }
  var heads = Heads { a: a_at, b: a_at, a_at, b_at: a_at }
  var a_before = [u32(0); lane_count], b_before = [u32(0); lane_count]
  for k in 0..lane_count {
    heads.b_at[k] = sum[k] - a_at[k]
    (i, j) = (Int(a_at[k]), Int(heads.b_at[k]))
    (heads.a[k], heads.b[k]) = (from[i], from[j])
    (a_before[k], b_before[k]) = (from[max(i - 1, 0)], from[j - 1])
  }

  // One head comes right after the name that would have been written last. The other one needs
  // that name as its base too, unless the pair hasn't begun or that head's run is used up.
  slots.compare(cache, edit a_before, edit b_before)
  var last = [u32(0); lane_count], other = [u32(0); lane_count], is_a_last = [false; lane_count]
  for k, p in pair {
    invariant every n in 0..k {
      is_a_last[n] == level.is_left_last(pair[n], a_at[n], heads.b_at[n])
        and index_in(last[n])
          == level.index(if is_a_last[n] { max(a_at[n] - 1, 0) } else { heads.b_at[n] - 1 })
        and other[n] == level.slot(if is_a_last[n] { heads.b_at[n] } else { a_at[n] })
        and index_in(last[n]) < cache.forms.size
        and index_in(other[n]) < cache.forms.size
    }

    is_a_last[k] = (heads.b_at[k] == right[p]) | ((a_at[k] > left[p]) & (a_before[k] > b_before[k]))
    last[k] = if is_a_last[k] { a_before[k] } else { b_before[k] }
    other[k] = if is_a_last[k] { heads.b[k] } else { heads.a[k] }
  }

  slots.compare(cache, edit last, edit other)
  spec found = heads
  for k, p in pair {
    invariant every n in k..lane_count { heads.a[n] == found.a[n] and heads.b[n] == found.b[n] }

    has_begun = starts[k] > merged[p]
    if has_begun & is_a_last[k] & (heads.b_at[k] < right[p + 1]) { heads.b[k] = other[k] }
    if has_begun & (not is_a_last[k]) & (a_at[k] < left[p + 1]) { heads.a[k] = other[k] }
    proof level.lane_starts(p, a_at[k], heads.b_at[k], heads.a[k], heads.b[k])
    prove is_lane_at(
      level,
      part_start(k, steps),
      0,
      heads.a[k],
      heads.b[k],
      heads.a_at[k],
      heads.b_at[k],
    )
  }

  heads
}

// Returns the last pair that begins at or before each of the positions.
inline fn pairs_at(merged: [u32], positions: Row) -> [Int; lane_count] {
  proved require merged.size >= 2, is_rising(merged), merged[0] == 0
  proved require every k in 0..lane_count { positions[k] <= merged[merged.size - 1] }
  claim every k in 0..lane_count { is_within(merged, result[k], 1, positions[k]) }

  var pair = [0; lane_count], span = merged.size - 1
  while span > 1 {
    invariant span >= 1
      and every k in 0..lane_count { is_within(merged, pair[k], span, positions[k]) }

    half = span / 2
    for k in 0..lane_count {
      pair[k] += half * Int(merged[pair[k] + half] <= positions[k])
    }

    span -= half
  }

  pair
}

// A binary search in every lane at once, over `span` positions from `low`. It finds the first slot
// on the left that goes after the last one that would be taken from the right.
inline fn left_positions(
  cache: Cache,
  from: [Slot],
  sum: Row,
  take low: Row,
  take span: Row,
) -> Row {
  proved require every slot in from { index_in(slot) < cache.forms.size }
  proved require every k in 0..lane_count {
    low[k] + span[k] < min(sum[k], from.size) and sum[k] - low[k] < from.size
  }

  claim every k in 0..lane_count {
    is_narrowed(cache.forms, from, sum[k], (old low)[k], (old span)[k], result[k], 0)
  }

  var longest = u32(0)
  for k in 0..lane_count { longest = max(longest, span[k]) }

  while longest > 0 {
    invariant every k in 0..lane_count {
      span[k] <= longest
        and is_narrowed(cache.forms, from, sum[k], (old low)[k], (old span)[k], low[k], span[k])
    }

    decreases longest

    var a = [Slot(0); lane_count], b = [Slot(0); lane_count]
    for k in 0..lane_count {
      middle = low[k] + span[k] / 2
      (a[k], b[k]) = (from[Int(middle)], from[Int(sum[k] - middle - 1)])
    }

    slots.compare(cache, edit a, edit b)
    for k in 0..lane_count {
      is_taken = (span[k] > 0) & (a[k] < b[k])
      low[k] += if is_taken { span[k] / 2 + 1 } else { 0 }
      span[k] = (if is_taken { span[k] - 1 } else { span[k] }) / 2
    }

    longest /= 2
  }

  low
}
