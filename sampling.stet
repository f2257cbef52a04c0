// Chooses the splitters (passes.stet) from a sample of the names. The first sample is taken from
// the input. If that leaves a bucket crowded, a second one is taken from the sorted blocks.

import random
import ./blocks { are_picks }
import ./groups
import ./keys { first_difference, key_at }
import ./lists
import ./order { are_names_at, names_of, precedes }
import ./runs { Entry, are_marks }
import ./sizes { BlockSize, count_buckets }

// With this many samples for each, few buckets come out over twice their usual size.
const samples_per_bucket = 16

// The second sample is one name in this many. Each piece has fewer than this many names that its
// samples don't stand for. `block_size_for` allows few enough blocks for those to fit in the room
// that `most_in_bucket` leaves, whatever the input is.
pub const sample_stride = 16

// Returns an index from each stretch of the input. It's picked at random, since generated names
// often repeat in a cycle that a fixed stride could fall in step with.
pub fn first_sample(count: Size, block_size: BlockSize) -> List<Size> {
  require count > 0
  claim are_picks(result, count) and result.size > 0

  sample_count = min(count, count_buckets(count, block_size) * samples_per_bucket)
  var rng = random.new(0), picks = List<Size>()
  for k in 0..sample_count {
    invariant picks.size == k and are_picks(picks, count * k / sample_count)

    picks.push(rng.between(share(count, k, sample_count), share(count, k + 1, sample_count) - 1))
  }

  picks
}

// Returns the splitters, as a run, given a sample's indexes in rising order. They only decide how
// evenly the work is shared, and any others would give the same result. Their indexes spread copies
// of one name over several buckets.
internal fn choose_splitters<T: Any>(
  items: [T],
  name_of: pure fn(T) -> [u8],
  picks: [Size],
  bucket_count: Size,
) -> List<Entry> {
  require picks.size > 0, bucket_count > 0
  proved require are_picks(picks, items.size)
  claim result.size == bucket_count - 1 and are_marks(names_of(items, name_of), result)

  var names = lists.reserved<[u8]>(picks.size)
  for at, index in picks {
    invariant are_names_at(names_of(items, name_of), picks[..at], names)

    names.push(name_of(items[index]))
  }

  sample = groups.sort_with_new_cache(names)
  proof runs.run_is_ordered(names, sample)

  indexes = List.filled_by(
    bucket_count - 1,
    k => picks[sample[share(picks.size, k + 1, bucket_count)].index],
  )
  run_of(items, name_of, indexes)
}

// Gives keys to items that are already in order.
internal fn run_of<T: Any>(
  items: [T],
  name_of: pure fn(T) -> [u8],
  indexes: [Size],
) -> List<Entry> {
  spec names = names_of(items, name_of)
  proved require every index in indexes { index < items.size }
  proved require every at in 1..indexes.size { not precedes(names, indexes[at], indexes[at - 1]) }
  claim result.size == indexes.size and are_marks(names, result)

  List.filled_by(indexes.size, at => {
    name = name_of(items[indexes[at]])
    shared = if at == 0 { 0 } else { first_difference(name_of(items[indexes[at - 1]]), name, 0) }
    Entry { key: key_at(name, shared), index: indexes[at] }
  })
}

// Returns how much of `total` is in the first `taken` of `parts` nearly equal parts.
fn share(total: Size, taken: Size, parts: Size) -> Size {
  require parts > 0, taken <= parts
  claim result == total * taken / parts

  Size(i128(total) * taken / parts)
}
