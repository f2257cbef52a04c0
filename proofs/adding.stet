// Why weaving a batch into its gaps gives the whole order.

part of adding

// Whether the old places and the batch are both right, and each new name has its own gap.
spec fn are_gaps(names: [[u8]], places: [Place], batch: [Place], gaps: [Gap]) -> Bool {
  places.size <= names.size
    and is_sorted(names[..places.size], places)
    and is_sorted(names[places.size..], batch)
    and gaps.size == batch.size
    and every k in 0..gaps.size {
      is_gap(
        names[..places.size],
        places,
        names[places.size + batch[k].index],
        :end_of_name,
        gaps[k],
      )
    }
}

// Whether `out` repeats no index, and has none of those that are still to come.
spec fn are_apart(out: [Place], places: [Place], copied: Size, batch: [Place], k: Size) -> Bool {
  every j in 0..out.size {
    out[j].index < places.size + batch.size
      and (every i in 0..j { out[i].index != out[j].index })
      and (every i in copied..places.size { places[i].index != out[j].index })
      and every i in k..batch.size { places.size + batch[i].index != out[j].index }
  }
}

// Whether `out` is `before` and then the stretch, with another length in its first place.
spec fn is_extended(before: [Place], stretch: [Place], first_shared: Int, out: [Place]) -> Bool {
  out.size == before.size + stretch.size
    and (every at in 0..before.size { out[at] == before[at] })
    and every at in before.size..out.size {
      out[at].index == stretch[at - before.size].index
        and out[at].shared
          == if at == before.size { first_shared } else { stretch[at - before.size].shared }
    }
}

proof fn gaps_are_in_order(places: [Place], batch: [Place], gaps: [Gap], k: Int) {
  claim every names: [[u8]] {
    if are_gaps(names, places, batch, gaps) and 0 < k < gaps.size { gaps[k - 1].at <= gaps[k].at }
  } by {
    sorted.are_ordered(names[..places.size], places)
  }
}

// The old places between two gaps are still right after the new name that was put in the first.
proof fn stretch_follows(
  places: [Place],
  batch: [Place],
  gaps: [Gap],
  k: Int,
  start: Int,
  end: Int,
  first_shared: Int,
  before: [Place],
  out: [Place],
) {
  require 0 <= start <= end <= places.size, 0 <= k <= gaps.size, gaps.size == batch.size
  require is_extended(before, places[start..end], first_shared, out)
  require if k == 0 {
    start == 0 and first_shared == 0 and before.size == 0
  } else {
    start == gaps[k - 1].at
      and first_shared == gaps[k - 1].shared_after
      and before.size > 0
      and before[before.size - 1].index == places.size + batch[k - 1].index
  }

  claim every names: [[u8]] {
    if are_gaps(names, places, batch, gaps) and is_chain(names, before) { is_chain(names, out) }
  }
}
