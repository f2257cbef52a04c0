// What each stage of the lanes keeps true. level.stet has the merge that they follow.

part of lanes

spec fn has_room(count: Int, room: Int) -> Bool {
  room == count.ceil_div(lane_count * tile) * tile * (lane_count + 1) + 1
}

// Whether the first `count` names are in runs that begin at these bounds.
spec fn are_found(forms: [[u8]], out: [Slot], bounds: [u32], count: Int) -> Bool {
  count <= out.size
    and is_rising(bounds)
    and (every bound in bounds { bound < count })
    and every at in 0..count {
      index_in(out[at]) == at and is_in_a_run(forms, out, bounds, at)
    }
}

proof fn found_runs(forms: [[u8]], out: [Slot], bounds: [u32]) {
  require 0 < forms.size <= cache.index_limit, are_found(forms, out, bounds, forms.size)

  spec all = bounds + [u32(forms.size)]
  claim are_runs(forms, out, all)
}

spec fn are_pairs_of(level: Level, pairs: Pairs) -> Bool {
  spec size = level.pair_count() + 1
  pairs.left.size == size
    and pairs.right.size == size
    and pairs.merged.size == size
    and is_rising(pairs.merged)
    and every k in 0..size {
      pairs.left[k] == level.left(k)
        and pairs.right[k] == level.right(k)
        and pairs.merged[k] == level.merged(k)
    }
}

// Where a lane's part of the output begins.
spec fn part_start(lane: Int, steps: Int) -> Int {
  opaque

  claim if lane >= 0 and steps >= 0 { result >= 0 }

  lane * steps
}

proof fn part_of(at: Int, steps: Int) {
  require 0 <= at < steps * lane_count
  claim 0 <= at / steps < lane_count
    and 0 <= at % steps < steps
    and part_start(at / steps, steps) + at % steps == at
}

spec fn slot_in(to: [Slot], lane: Int, steps: Int, step: Int) -> Slot {
  to.get(part_start(lane, steps) + step) else 0
}

// What's written past the end of the pairs doesn't matter.
spec fn is_right(level: Level, at: Int, slot: Slot) -> Bool {
  at >= level.total() or level.is_output(at, slot)
}

// A lane that's past the end only has to stay inside the cache and the padding.
spec fn is_lane_at(
  level: Level,
  start: Int,
  step: Int,
  a: Slot,
  b: Slot,
  a_at: Int,
  b_at: Int,
) -> Bool {
  is_safe(level.forms, a)
    and is_safe(level.forms, b)
    and max(a_at, b_at) <= level.forms.size + step
    and (start + step >= level.total() or level.is_lane(start + step, a, b, a_at, b_at))
}

spec fn are_lanes(
  level: Level,
  steps: Int,
  step: Int,
  a: Row,
  b: Row,
  a_at: Row,
  b_at: Row,
) -> Bool {
  every k in 0..lane_count {
    is_lane_at(level, part_start(k, steps), step, a[k], b[k], a_at[k], b_at[k])
  }
}

// Whether the first `count` lanes' columns have been written, and nothing else has changed.
spec fn are_columns_written(
  rows: [Row; tile],
  steps: Int,
  start: Int,
  was: [Slot],
  to: [Slot],
  count: Int,
) -> Bool {
  every k in 0..lane_count {
    every step in 0..steps {
      slot_in(to, k, steps, step)
        == if k < count and start <= step < start + tile {
          rows[step - start][k]
        } else {
          slot_in(was, k, steps, step)
        }
    }
  }
}

proof fn column_is_written(
  rows: [Row; tile],
  steps: Int,
  start: Int,
  was: [Slot],
  before: [Slot],
  to: [Slot],
  lane: Int,
) {
  spec first = lane * steps + start

  require 0 <= lane < lane_count,
    0 <= start <= steps - tile,
    to.size == before.size,
    first + tile <= to.size
  require are_columns_written(rows, steps, start, was, before, lane)
  require every at in 0..to.size {
    to[at] == if first <= at < first + tile { rows[at - first][lane] } else { before[at] }
  }

  claim are_columns_written(rows, steps, start, was, to, lane + 1)
}

spec fn interleaved_at(square: Tile, r: Int, k: Int) -> Slot {
  require 0 <= r < tile, 0 <= k < tile

  square[k % 2 * 8 + r / 2][r % 2 * 8 + k / 2]
}

// Whether a position is in the `span` pairs that begin with `pair`.
spec fn is_within(merged: [u32], pair: Int, span: Int, position: Int) -> Bool {
  0 <= pair <= pair + span < merged.size and merged[pair] <= position <= merged[pair + span]
}

// Whether the search is over all the left positions that a lane beginning at `start` could have.
spec fn is_search(level: Level, pair: Int, start: Int, sum: Int, low: Int, span: Int) -> Bool {
  sum == start + level.right(0)
    and low == max(level.left(pair), sum - level.right(pair + 1))
    and low + span == min(level.left(pair + 1), sum - level.right(pair))
}

// Whether a search has come down to this span, and each end that has moved has been compared.
spec fn is_narrowed(
  forms: [[u8]],
  from: [Slot],
  sum: Int,
  first_low: Int,
  first_span: Int,
  low: Int,
  span: Int,
) -> Bool {
  spec high = low + span
  0 <= first_low <= low <= high <= first_low + first_span < min(sum, from.size)
    and sum - first_low < from.size
    and (low == first_low or precedes(forms, index_in(from[low - 1]), index_in(from[sum - low])))
    and (high == first_low + first_span
      or not precedes(forms, index_in(from[high]), index_in(from[sum - high - 1])))
}
