// Sorts a long list in two passes, each of which runs on all cores.
//
// A tie has to read text, and in one large merge nearly every such read would miss the cache. So
// the merging is done in groups whose text fits there:
// 1. Each block of neighbours in the input is sorted, and then cut into pieces at the splitters,
//    which are names that divide the whole order about evenly (blocks.stet).
// 2. Each bucket, which is all that lies between two splitters, is merged from one piece of each
//    block. The buckets, end to end, are the result.

import parallel
import random
import ./blocks { BlockSize, Blocks }
import ./cache { Cache }
import ./groups
import ./keys { first_difference, key_at, shared_length }
import ./prefixsort { Place }
import ./runs { Entry }

// The lanes are full at a multiple of 1,024. An odd multiple keeps their parts of a list from
// competing for the same places in the processor's cache.
const usual_block_size = 7 * 1024

// A bucket can have more names than a block, since it caches less of each. Sizes from half to twice
// these took up to a tenth longer, on names of a hundred bytes.
const blocks_per_bucket = 3

// A pass is shared among the cores in at most this many batches, which each reuse one Cache.
pub const batch_count = 128

// A bucket has at most this many long pieces, so each holds at least that share of it.
const most_long_pieces = 32

// How far ahead a bucket's pieces and items are prefetched.
const pieces_ahead = 8
const items_ahead = 32

// With this many samples for each, few buckets come out over twice their usual size.
const samples_per_bucket = 16

// A bucket is merged on one core, with over ten words for each of its names. So if one comes out at
// more than this many times the usual size, the splitters are chosen again.
const most_crowding = 3

// They then come from one name in this many of the sorted blocks. Each piece has fewer than this
// many names that its samples don't stand for. `block_size_for` allows few enough blocks for those
// to fit in the room that `most_crowding` leaves, whatever the input is.
const sample_stride = 16

// The table of cuts has four bytes for each pair of a block and a bucket. Blocks grow for very long
// lists, to keep that to a third of a byte for each name.
pub fn block_size_for(count: Size) -> BlockSize { max(usual_block_size, 2 * count.isqrt()) }

pub fn sort<T: Any>(items: [T], name_of: pure fn(T) -> [u8], block_size: BlockSize) -> List<Place> {
  bucket_size = blocks_per_bucket * block_size
  if items.size <= bucket_size {
    return sort_group(items.map(item => name_of(item))).map(entry => {
      Place { index: entry.index, shared: shared_length(entry.key) }
    })
  }

  (splitters, sorted) = sort_blocks(items, name_of, block_size)
  merge_buckets(items, name_of, splitters, sorted)
}

// Returns the splitters, and the sorted blocks that they cut.
fn sort_blocks<T: Any>(
  items: [T],
  name_of: pure fn(T) -> [u8],
  block_size: BlockSize,
) -> (List<Entry>, Blocks) {
  require items.size > 0

  bucket_count = count_buckets(items.size, block_size)
  splitters = choose_splitters(items, name_of, first_sample(items.size, block_size), bucket_count)
  sorted = blocks.sort(items, name_of, block_size, splitters)
  if sorted.largest_bucket() <= most_crowding * blocks_per_bucket * block_size {
    return (splitters, sorted)
  }

  better = choose_splitters(items, name_of, sorted.sample(sample_stride), bucket_count)
  (better, blocks.sort(items, name_of, block_size, better))
}

fn count_buckets(count: Size, block_size: BlockSize) -> Size {
  count.ceil_div(blocks_per_bucket * block_size)
}

fn sort_group(names: [[u8]]) -> List<Entry> {
  var cache = Cache.new()
  groups.sort(names, edit cache)
}

// Returns an index from each stretch of the input. It's picked at random, since generated names
// often repeat in a cycle that a fixed stride could fall in step with.
pub fn first_sample(count: Size, block_size: BlockSize) -> List<Size> {
  sample_count = min(count, count_buckets(count, block_size) * samples_per_bucket)
  var rng = random.new(0)
  List.filled_by(sample_count, k => {
    Size(rng.between(share(count, k, sample_count), share(count, k + 1, sample_count) - 1))
  })
}

// Returns the splitters, as a run, given a sample's indexes in rising order. They only decide how
// evenly the work is shared, and any others would give the same result. Their indexes spread copies
// of one name over several buckets.
fn choose_splitters<T: Any>(
  items: [T],
  name_of: pure fn(T) -> [u8],
  picks: [Size],
  bucket_count: Size,
) -> List<Entry> {
  require picks.size > 0, bucket_count > 0

  sample = sort_group(picks.map(index => name_of(items[index])))
  run_of(items, name_of, List.filled_by(bucket_count - 1, k => {
    picks[sample[share(picks.size, k + 1, bucket_count)].index]
  }))
}

// Gives keys to items that are already in order.
fn run_of<T: Any>(items: [T], name_of: pure fn(T) -> [u8], indexes: [Size]) -> List<Entry> {
  List.filled_by(indexes.size, at => {
    name = name_of(items[indexes[at]])
    shared = if at == 0 { 0 } else { first_difference(name_of(items[indexes[at - 1]]), name, 0) }
    Entry { key: key_at(name, shared), index: indexes[at] }
  })
}

// Returns how much of `total` is in the first `taken` of `parts` nearly equal parts.
fn share(total: Size, taken: Size, parts: Size) -> Size {
  require parts > 0

  Size(i128(total) * taken / parts)
}

fn merge_buckets<T: Any>(
  items: [T],
  name_of: pure fn(T) -> [u8],
  splitters: [Entry],
  sorted: Blocks,
) -> List<Place> {
  bounds = sorted.bucket_bounds()
  var places = List.filled(items.size, Place { index: 0, shared: 0 })

  batch_size = sorted.bucket_count.ceil_div(batch_count)
  batch_bounds =
    List.filled_by(batch_count + 1, batch => bounds[min(batch * batch_size, sorted.bucket_count)])

  // allow(slow-guard): the bounds are checked once for the whole sort.
  parallel.parts(edit places, batch_bounds, (batch, edit batch_places) => {
    var cache = Cache.new()
    for bucket in batch * batch_size..min((batch + 1) * batch_size, sorted.bucket_count) {
      edit out =
        batch_places[bounds[bucket] - batch_bounds[batch]..bounds[bucket + 1] - batch_bounds[batch]]
      merge_bucket(items, name_of, sorted, bucket, skip_in(splitters, bucket), edit cache, edit out)
    }
  })

  // A bucket's first name hasn't yet been compared with the last one of the bucket before.
  for at in bounds {
    if 0 < at < places.size {
      (before, after) = (items[places[at - 1].index], items[places[at].index])
      places[at].shared = first_difference(name_of(before), name_of(after), 0)
    }
  }

  places
}

// Every name between two splitters begins with the bytes that those two share.
fn skip_in(splitters: [Entry], bucket: Int) -> Size {
  if bucket < splitters.size { shared_length(splitters[bucket].key) } else { 0 }
}

fn merge_bucket<T: Any>(
  items: [T],
  name_of: pure fn(T) -> [u8],
  sorted: Blocks,
  bucket: Int,
  skip: Size,
  edit cache: Cache,
  edit out: [Place],
) {
  var long_pieces = List<List<Entry>>(), indexes = List<Size>()
  indexes.reserve(out.size)
  for block in 0..sorted.count {
    if block + pieces_ahead < sorted.count { sorted.piece(block + pieces_ahead, bucket).prefetch() }
    piece = sorted.piece(block, bucket)
    if is_long(piece.size(), out.size, sorted.count) {
      long_pieces.push(piece.run(items, name_of))
    } else {
      for at in 0..piece.size() { indexes.push(piece.index(at)) }
    }
  }

  // The short pieces' names are scattered over the input, so they get their own list, and `indexes`
  // leads back. Taking the blocks in order is what keeps the sort stable.
  var rest = groups.sort_after(names_at(items, name_of, indexes), skip, edit cache)
  for edit entry in rest { entry.index = indexes[entry.index] }

  var parts = long_pieces
  if not rest.is_empty() { parts.push(rest) }
  for at, entry in runs.merge_uneven(items, name_of, parts) {
    out[at] = Place { index: entry.index, shared: shared_length(entry.key) }
  }
}

fn names_at<T: Any>(items: [T], name_of: pure fn(T) -> [u8], indexes: [Size]) -> List<[u8]> {
  List.filled_by(indexes.size, at => {
    if indexes.get(at + items_ahead) is some(index) { items.prefetch(index) }
    name_of(items[indexes[at]])
  })
}

// Input that has some order in it gives a bucket a few pieces that are far longer than a shuffle
// would. Those seldom tie, so they're merged by their keys, without fetching all their text again.
fn is_long(piece_size: Size, bucket_size: Size, block_count: Size) -> Bool {
  piece_size > 0 and piece_size * min(most_long_pieces, block_count / 4) >= bucket_size
}
