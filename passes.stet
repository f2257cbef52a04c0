// Sorts a long list in two passes, each of which runs on all cores.
//
// A tie has to read text, and in one large merge nearly every such read would miss the cache. So
// the merging is done in groups whose text fits there:
// 1. Each block of neighbours in the input is sorted, and then cut into pieces at the splitters,
//    which are names that divide the whole order about evenly.
// 2. Each bucket, which is all that lies between two splitters, is merged from one piece of each
//    block. The buckets, end to end, are the result.

import parallel
import random
import ./cache { Cache }
import ./groups
import ./keys { first_difference, key_at, shared_length }
import ./prefixsort { Place }
import ./runs { Entry }

// The lanes are full at a multiple of 1,024. An odd multiple keeps their parts of a list from
// competing for the same places in the processor's cache.
const usual_block_size = 15 * 1024

// A pass is shared among the cores in at most this many batches, which each reuse one Cache.
const batch_count = 128

// A long piece has at least this fraction of its bucket.
const most_long_pieces = 32

// With this many samples for each, few buckets come out over twice the size of a block.
const samples_per_bucket = 16

// Each block has `size` entries, apart from the last, and a row of `cuts` with its pieces' bounds.
type Blocks { size: Size, count: Size, bucket_count: Size, entries: List<Entry>, cuts: List<Int> }

// The table of cuts has a word for each pair of a block and a bucket. Blocks grow for very long
// lists, to keep that to about a quarter of a word for each name.
pub fn block_size_for(count: Size) -> Size { max(usual_block_size, 2 * count.isqrt()) }

pub fn sort<T: Any>(items: [T], name_of: pure fn(T) -> [u8], block_size: Size) -> List<Place> {
  require block_size > 0

  if items.size <= block_size {
    return sort_group(items.map(item => name_of(item))).map(entry => {
      Place { index: entry.index, shared: shared_length(entry.key) }
    })
  }

  splitters = choose_splitters(items, name_of, items.size.ceil_div(block_size))
  merge_buckets(items, name_of, splitters, sort_blocks(items, name_of, block_size, splitters))
}

fn sort_group(names: [[u8]]) -> List<Entry> {
  var cache = Cache.new()
  groups.sort(names, edit cache)
}

// Returns the splitters, as a run. They only decide how evenly the work is shared, and any others
// would give the same result. Their indexes spread copies of one name over several buckets.
fn choose_splitters<T: Any>(
  items: [T],
  name_of: pure fn(T) -> [u8],
  bucket_count: Size,
) -> List<Entry> {
  require 0 < bucket_count <= items.size

  // One name is picked from each stretch of the input, at random, since generated names often
  // repeat in a cycle that a fixed stride could fall in step with.
  sample_count = min(items.size, bucket_count * samples_per_bucket)
  var rng = random.new(0)
  picks = List.filled_by(sample_count, k => {
    rng.between(share(items.size, k, sample_count), share(items.size, k + 1, sample_count) - 1)
  })

  sample = sort_group(picks.map(index => name_of(items[index])))
  run_of(items, name_of, List.filled_by(bucket_count - 1, k => {
    Size(picks[sample[share(sample_count, k + 1, bucket_count)].index])
  }))
}

// Gives keys to items that are already in order.
fn run_of<T: Any>(items: [T], name_of: pure fn(T) -> [u8], indexes: [Size]) -> List<Entry> {
  List.filled_by(indexes.size, at => {
    name = name_of(items[indexes[at]])
    shared = if at == 0 { 0 } else { first_difference(name_of(items[indexes[at - 1]]), name, 0) }
    Entry { key: key_at(name, shared), index: indexes[at] }
  })
}

// Returns how much of `total` is in the first `taken` of `parts` nearly equal parts.
fn share(total: Size, taken: Size, parts: Size) -> Size {
  require parts > 0

  Size(i128(total) * taken / parts)
}

fn sort_blocks<T: Any>(
  items: [T],
  name_of: pure fn(T) -> [u8],
  size: Size,
  splitters: [Entry],
) -> Blocks {
  require size > 0

  (count, bucket_count) = (items.size.ceil_div(size), splitters.size + 1)
  var entries = List.filled(items.size, Entry { key: 0, index: 0 })
  var cuts = List.filled(count * (bucket_count + 1), 0)
  batch_size = count.ceil_div(batch_count)
  parallel.each_index(count.ceil_div(batch_size), batch => {
    edit batch_entries = entries.chunk_up_to(batch, batch_size * size)
    edit batch_cuts = cuts.chunk_up_to(batch, batch_size * (bucket_count + 1))
    var cache = Cache.new()
    for k in 0..batch_entries.size.ceil_div(size) {
      edit run = batch_entries.chunk_up_to(k, size)
      edit row = batch_cuts.chunk(k, bucket_count + 1)
      sort_block(
        items,
        name_of,
        (batch * batch_size + k) * size,
        splitters,
        edit cache,
        edit run,
        edit row,
      )
    }
  })

  Blocks { size, count, bucket_count, entries, cuts }
}

// Sorts the names that begin at `start` in the input, and cuts them while their text is in cache.
fn sort_block<T: Any>(
  items: [T],
  name_of: pure fn(T) -> [u8],
  start: Size,
  splitters: [Entry],
  edit cache: Cache,
  edit run: [Entry],
  edit cuts: [Int],
) {
  require run.size > 0, cuts.size == splitters.size + 2

  names = items[start..start + run.size].map(item => name_of(item))
  for at, entry in groups.sort(names, edit cache) {
    run[at] = Entry { ..entry, index: start + entry.index }
  }

  cuts[0] = 0
  for k, rank in runs.ranks(index => name_of(items[index]), run, splitters) { cuts[k + 1] = rank }
  cuts[splitters.size + 1] = run.size
}

fn Blocks.piece(self, block: Int, bucket: Int) -> [Entry] {
  cut = block * (@bucket_count + 1) + bucket
  @entries[block * @size..][@cuts[cut]..@cuts[cut + 1]]
}

// Returns where each bucket begins in the result, and where the last one ends.
fn Blocks.bucket_bounds(self) -> List<Int> {
  var bounds = List.filled(@bucket_count + 1, 0)
  for row in @cuts.chunks(bounds.size) {
    for k, cut in row { bounds[k] += cut }
  }

  bounds
}

fn merge_buckets<T: Any>(
  items: [T],
  name_of: pure fn(T) -> [u8],
  splitters: [Entry],
  blocks: Blocks,
) -> List<Place> {
  bounds = blocks.bucket_bounds()
  var places = List.filled(items.size, Place { index: 0, shared: 0 })

  batch_size = blocks.bucket_count.ceil_div(batch_count)
  batch_bounds =
    List.filled_by(batch_count + 1, batch => bounds[min(batch * batch_size, blocks.bucket_count)])

  // allow(slow-guard): the bounds are checked once for the whole sort.
  parallel.parts(edit places, batch_bounds, (batch, edit batch_places) => {
    var cache = Cache.new()
    for bucket in batch * batch_size..min((batch + 1) * batch_size, blocks.bucket_count) {
      edit out =
        batch_places[bounds[bucket] - batch_bounds[batch]..bounds[bucket + 1] - batch_bounds[batch]]
      merge_bucket(items, name_of, blocks, bucket, skip_in(splitters, bucket), edit cache, edit out)
    }
  })

  // A bucket's first name hasn't yet been compared with the last one of the bucket before.
  for at in bounds {
    if 0 < at < places.size {
      (before, after) = (items[places[at - 1].index], items[places[at].index])
      places[at].shared = first_difference(name_of(before), name_of(after), 0)
    }
  }

  places
}

// Every name between two splitters begins with the bytes that those two share.
fn skip_in(splitters: [Entry], bucket: Int) -> Size {
  if bucket < splitters.size { shared_length(splitters[bucket].key) } else { 0 }
}

fn merge_bucket<T: Any>(
  items: [T],
  name_of: pure fn(T) -> [u8],
  blocks: Blocks,
  bucket: Int,
  skip: Size,
  edit cache: Cache,
  edit out: [Place],
) {
  var long_pieces = List<List<Entry>>(), indexes = List<Size>()
  indexes.reserve(out.size)
  for block in 0..blocks.count {
    piece = blocks.piece(block, bucket)
    if is_long(piece.size, out.size, blocks.count) {
      // The name before the piece went to another bucket, so the piece has to begin a new run.
      var run = piece.list()
      run[0].key = key_at(name_of(items[run[0].index]), 0)
      long_pieces.push(run)
    } else {
      for entry in piece { indexes.push(entry.index) }
    }
  }

  // The short pieces' names are scattered over the input, so they get their own list, and `indexes`
  // leads back. Taking the blocks in order is what keeps the sort stable.
  var rest = groups.sort_after(indexes.map(index => name_of(items[index])), skip, edit cache)
  for edit entry in rest { entry.index = indexes[entry.index] }

  var parts = long_pieces
  if not rest.is_empty() { parts.push(rest) }
  for at, entry in runs.merge_uneven(index => name_of(items[index]), parts) {
    out[at] = Place { index: entry.index, shared: shared_length(entry.key) }
  }
}

// Input that has some order in it gives a bucket a few pieces that are far longer than a shuffle
// would. Those seldom tie, so they're merged by their keys, without fetching all their text again.
fn is_long(piece_size: Size, bucket_size: Size, block_count: Size) -> Bool {
  piece_size > 0 and piece_size * min(most_long_pieces, block_count / 4) >= bucket_size
}
