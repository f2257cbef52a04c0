// Why the buckets, end to end, are the whole order.

part of buckets

// Whether the places are right, apart from the shared lengths at the positions in `left_out`.
spec fn is_sorted_but_for(names: [[u8]], places: [Place], left_out: [Int]) -> Bool {
  places.size == names.size
    and every at in 0..places.size { is_right_but_for(names, places, left_out, at) }
}

spec fn is_right_but_for(names: [[u8]], places: [Place], left_out: [Int], at: Int) -> Bool {
  is_right_at(names, places, at)
    or (0 < at < places.size
      and left_out.has(at)
      and precedes(names, places[at - 1].index, places[at].index))
}

// Whether a stretch of the places has names of this bucket, sorted as if they were all there is.
spec fn is_bucket(
  names: [[u8]],
  splitters: [Entry],
  bucket: Int,
  places: [Place],
  start: Int,
  end: Int,
) -> Bool {
  0 <= start <= end <= places.size and every at in start..end {
    is_in_bucket(names, splitters, bucket, places[at].index)
      and if at == start { places[at].shared == 0 } else { is_right_at(names, places, at) }
  }
}

spec fn bucket_at(bounds: [Int], at: Int) -> Int {
  opaque

  require bounds.size > 0, bounds[0] <= at < bounds[bounds.size - 1]
  claim 0 <= result < bounds.size - 1 and bounds[result] <= at < bounds[result + 1]
  decreases bounds.size

  if bounds[bounds.size - 2] <= at {
    bounds.size - 2
  } else {
    bucket_at(bounds[..bounds.size - 1], at)
  }
}

proof fn buckets_are_joined(names: [[u8]], splitters: [Entry], bounds: [Int], places: [Place]) {
  require are_marks(names, splitters), places.size == names.size
  require bounds.size == splitters.size + 2, bounds[0] == 0, bounds[bounds.size - 1] == places.size
  require every j in 0..bounds.size {
    every i in 0..=j { bounds[i] <= bounds[j] }
  }

  require every bucket in 0..=splitters.size {
    is_bucket(names, splitters, bucket, places, bounds[bucket], bounds[bucket + 1])
  }

  claim is_sorted_but_for(names, places, bounds)

  prove every at in 0..places.size { is_right_but_for(names, places, bounds, at) } by {
    bucket = bucket_at(bounds, at)
    if at > 0 and at == bounds[bucket] {
      before = bucket_at(bounds, at - 1)
      runs.marks_are_ordered(names, splitters, before, bucket - 1)
    }
  }
}

// What a bucket has from the names before `end`: runs that are apart, and a list of other indexes
// in which equal names are in order.
spec fn are_gathered(
  names: [[u8]],
  splitters: [Entry],
  bucket: Int,
  end: Int,
  long: [List<Entry>],
  indexes: [Size],
) -> Bool {
  (every run in long { run.size > 0 and is_run(names, run) })
    and (every run in long {
      every entry in run {
        entry.index < end and is_in_bucket(names, splitters, bucket, entry.index)
      }
    })
    and (every j in 0..long.size {
      every i in 0..j { are_apart(long[i], long[j]) }
    })
    and (every run in long {
      every entry in run {
        every index in indexes { entry.index != index }
      }
    })
    and (every index in indexes {
      index < end and is_in_bucket(names, splitters, bucket, index)
    })
    and keeps_ties_in_order(names, indexes)
}

spec fn keeps_ties_in_order(names: [[u8]], indexes: [Size]) -> Bool {
  every j in 0..indexes.size {
    every i in 0..j {
      indexes[i] < indexes[j] or precedes(names, indexes[i], indexes[j])
    }
  }
}

// Whether the indexes are those from before, and then the first `count` of the piece's.
spec fn is_extended(before: [Size], piece: Piece, count: Int, indexes: [Size]) -> Bool {
  indexes.size == before.size + count and every at in 0..indexes.size {
    indexes[at] == if at < before.size { before[at] } else { piece.index_at(at - before.size) }
  }
}

// Whether the names at these indexes all begin with the same `skip` bytes.
spec fn have_a_stem(names: [[u8]], indexes: [Size], skip: Int) -> Bool {
  (every index in indexes { index < names.size }) and every i in indexes {
    every j in indexes { skip <= shared_size(names[i], names[j]) }
  }
}

proof fn bucket_has_stem(
  names: [[u8]],
  splitters: [Entry],
  bucket: Int,
  skip: Int,
  indexes: [Size],
) {
  require are_marks(names, splitters), bucket >= 0
  require every index in indexes { is_in_bucket(names, splitters, bucket, index) }
  require skip == if bucket < splitters.size { splitters[bucket].key / 512 } else { 0 }
  claim have_a_stem(names, indexes, skip)

  if bucket < splitters.size {
    low = runs.name_or_empty(names, index_before(splitters, bucket))
    prove every index in indexes { skip <= shared_size(low, names[index]) } by {
      order.keys_decide(low, names[splitters[bucket].index], names[index])
    }
  }
}
