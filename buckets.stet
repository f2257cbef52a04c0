// The second pass (passes.stet). It merges each bucket from one piece of each sorted block.

part proofs/buckets

import parallel
import ./blocks { Blocks, Piece, is_in_bucket }
import ./cache { Cache }
import ./groups
import ./keys { first_difference, shared_length }
import ./lists
import ./order { are_names_at, names_of, precedes, shared_size }
import ./prefixsort { Place }
import ./runs { Entry, are_apart, are_marks, index_before, is_run, place_of }
import ./sizes { batch_count }
import ./sorted { is_right_at, is_sorted }

// A bucket has at most this many long pieces, so each holds at least that share of it.
const most_long_pieces = 32

// How far ahead a bucket's pieces and items are prefetched.
const pieces_ahead = 8
const items_ahead = 32

internal fn merge_buckets<T: Any>(
  items: [T],
  name_of: pure fn(T) -> [u8],
  splitters: [Entry],
  sorted: Blocks,
) -> List<Place> {
  spec names = names_of(items, name_of)
  proved require are_marks(names, splitters), sorted.is_cut(names, splitters)
  claim is_sorted(names, result)

  bounds = sorted.bucket_bounds()
  var places = lists.zeros<Place>(items.size)

  batch_size = sorted.bucket_count.ceil_div(batch_count)
  firsts = List.filled_by(batch_count + 1, batch => min(batch * batch_size, sorted.bucket_count))
  batch_bounds = firsts.map(bucket => bounds[bucket])
  prove every k in 0..batch_count { 0 <= firsts[k] <= firsts[k + 1] <= sorted.bucket_count }

  // allow(slow-guard): the bounds are checked once for the whole sort.
  parallel.parts(edit places, batch_bounds, (batch, edit batch_places) => {
    invariant every bucket in 0..firsts[batch] {
      is_bucket(names, splitters, bucket, places, bounds[bucket], bounds[bucket + 1])
    }

    merge_batch(
      items,
      name_of,
      splitters,
      sorted,
      bounds,
      firsts[batch],
      firsts[batch + 1],
      edit batch_places,
    )
  })

  proof buckets_are_joined(names, splitters, bounds, places)
  join_buckets(items, name_of, bounds, edit places)
  places
}

// Merges the buckets from `first` up to `end`, whose places are `out`.
fn merge_batch<T: Any>(
  items: [T],
  name_of: pure fn(T) -> [u8],
  splitters: [Entry],
  sorted: Blocks,
  bounds: [Int],
  first: Int,
  end: Int,
  edit out: [Place],
) {
  spec names = names_of(items, name_of)
  require 0 <= first <= end < bounds.size
  proved require are_marks(names, splitters),
    sorted.is_cut(names, splitters),
    sorted.are_bounds(bounds)
  proved require out.size == bounds[end] - bounds[first]
  claim every bucket in first..end {
    is_bucket(
      names,
      splitters,
      bucket,
      out,
      bounds[bucket] - bounds[first],
      bounds[bucket + 1] - bounds[first],
    )
  }

  var cache = Cache.with_full_room()
  for bucket in first..end {
    invariant every done in first..bucket {
      is_bucket(
        names,
        splitters,
        done,
        out,
        bounds[done] - bounds[first],
        bounds[done + 1] - bounds[first],
      )
    }

    edit places = out[bounds[bucket] - bounds[first]..bounds[bucket + 1] - bounds[first]]
    merge_bucket(items, name_of, splitters, sorted, bucket, edit cache, edit places)
  }
}

// A bucket's first name hasn't yet been compared with the last one of the bucket before.
fn join_buckets<T: Any>(
  items: [T],
  name_of: pure fn(T) -> [u8],
  bounds: [Int],
  edit places: [Place],
) {
  spec names = names_of(items, name_of)
  proved require is_sorted_but_for(names, places, bounds)
  claim is_sorted(names, places)

  for k, at in bounds {
    invariant is_sorted_but_for(names, places, bounds[k..])

    if 0 < at < places.size {
      (before, after) = (items[places[at - 1].index], items[places[at].index])
      places[at].shared = first_difference(name_of(before), name_of(after), 0)
    }
  }
}

// Sorts the short pieces together, and merges that run with the long ones.
fn merge_bucket<T: Any>(
  items: [T],
  name_of: pure fn(T) -> [u8],
  splitters: [Entry],
  sorted: Blocks,
  bucket: Int,
  edit cache: Cache,
  edit out: [Place],
) {
  spec names = names_of(items, name_of)
  require 0 <= bucket <= splitters.size
  proved require are_marks(names, splitters), sorted.is_cut(names, splitters)
  proved require out.size
    == sorted.total(bucket + 1, sorted.count) - sorted.total(bucket, sorted.count)
  claim is_bucket(names, splitters, bucket, out, 0, out.size)

  (long, short) = gather(items, name_of, proof_only(splitters), sorted, bucket, out.size)
  skip = skip_in(splitters, bucket)
  proof bucket_has_stem(names, splitters, bucket, skip, short)
  rest = sort_short_pieces(items, name_of, short, skip, edit cache)
  var parts = long
  if not rest.is_empty() { parts.push(rest) }
  prove every run in parts {
    every entry in run { is_in_bucket(names, splitters, bucket, entry.index) }
  }

  merged = runs.merge_uneven(items, name_of, parts)
  for at, entry in merged {
    invariant every i in 0..at { out[i] == place_of(merged[i]) }

    out[at] = place_of(entry)
  }
}

// Takes a bucket's piece from each block. Returns a run for each long piece, and one list of the
// indexes in all the short ones. `size` is the number of names in the bucket.
fn gather<T: Any>(
  items: [T],
  name_of: pure fn(T) -> [u8],
  splitters: ProofOnly<[Entry]>,
  sorted: Blocks,
  bucket: Int,
  size: Size,
) -> (List<List<Entry>>, List<Size>) {
  spec names = names_of(items, name_of)
  proved require 0 <= bucket <= splitters.size, sorted.is_cut(names, splitters)
  claim are_gathered(names, splitters, bucket, sorted.start(sorted.count), result.0, result.1)
  claim result.0.sum(run => run.size) + result.1.size
    == sorted.total(bucket + 1, sorted.count) - sorted.total(bucket, sorted.count)

  var long = List<List<Entry>>(), short = List<Size>()
  short.reserve(size)
  for block in 0..sorted.count {
    invariant are_gathered(names, splitters, bucket, sorted.start(block), long, short)

    if block + pieces_ahead < sorted.count { sorted.piece(block + pieces_ahead, bucket).prefetch() }
    piece = sorted.piece(block, bucket)
    proof sorted.has_piece(names, splitters, block, bucket, piece)
    if is_long(piece.size(), size, sorted.count) {
      long.push(piece.run(items, name_of))
    } else {
      add_indexes(piece, edit short)
    }
  }

  (long, short)
}

// Input that has some order in it gives a bucket a few pieces that are far longer than a shuffle
// would. Those seldom tie, so they're merged by their keys, without fetching all their text again.
fn is_long(piece_size: Size, bucket_size: Size, block_count: Size) -> Bool {
  piece_size > 0 and piece_size * min(most_long_pieces, block_count / 4) >= bucket_size
}

inline fn add_indexes(piece: Piece, edit indexes: List<Size>) {
  claim is_extended(old indexes, piece, piece.size(), indexes)

  for at in 0..piece.size() { indexes.push(piece.index(at)) }
}

// Every name between two splitters begins with the bytes that those two share.
fn skip_in(splitters: [Entry], bucket: Int) -> Size {
  require bucket >= 0

  if bucket < splitters.size { shared_length(splitters[bucket].key) } else { 0 }
}

// The short pieces' names are scattered over the input, so they get their own list, and `indexes`
// leads back. Taking the blocks in order is what keeps the sort stable.
fn sort_short_pieces<T: Any>(
  items: [T],
  name_of: pure fn(T) -> [u8],
  indexes: [Size],
  skip: Size,
  edit cache: Cache,
) -> List<Entry> {
  spec names = names_of(items, name_of)
  proved require keeps_ties_in_order(names, indexes), have_a_stem(names, indexes, skip)
  claim result.size == indexes.size and is_run(names, result)
  claim every entry in result { indexes.has(entry.index) }

  var run = groups.sort_after(names_at(items, name_of, indexes), skip, edit cache)
  for edit entry in run { entry.index = indexes[entry.index] }
  run
}

fn names_at<T: Any>(items: [T], name_of: pure fn(T) -> [u8], indexes: [Size]) -> List<[u8]> {
  proved require every index in indexes { index < items.size }
  claim are_names_at(names_of(items, name_of), indexes, result)

  List.filled_by(indexes.size, at => {
    if indexes.get(at + items_ahead) is some(index) { items.prefetch(index) }
    name_of(items[indexes[at]])
  })
}
