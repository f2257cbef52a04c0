// The first pass (passes.stet). It sorts each block of neighbours in the input, cuts it into pieces
// at the splitters, and keeps the result in four bytes for each name.

part proofs/blocks

import parallel
import ./cache { Cache }
import ./groups
import ./keys { Key, first_difference, key_at }
import ./lists
import ./order { key_after, names_of, precedes }
import ./runs { Entry, are_marks, is_rank, is_run }
import ./sizes { BlockSize, batch_count, most_blocks }

// An entry in 32 bits: its key, and below that its index in its block. With blocks of the usual
// size, that leaves room for about 500 shared bytes. A key that doesn't fit is stored as all ones.
type Packing { index_bits: Int where 0 <= it <= 30 }

fn packing_for(size: BlockSize) -> Packing {
  claim size <= 1 << result.index_bits

  Packing { index_bits: u64(size - 1).bit_width() }
}

inline fn Packing.unknown_key(self) -> Key { Int(u32.max_value()) >> @index_bits }

inline fn Packing.pack(self, entry: Entry) -> u32 {
  claim if entry.index < 1 << @index_bits {
    @key(result) == min(entry.key, @unknown_key()) and @index(result) == entry.index
  }

  u32((min(entry.key, @unknown_key()) << @index_bits) + entry.index)
}

inline fn Packing.key(self, packed: u32) -> Key { packed >> @index_bits }

inline fn Packing.index(self, packed: u32) -> Size { Int(packed) & ((1 << @index_bits) - 1) }

// Each block has `size` entries, apart from the last, and a row of `cuts` with its pieces' bounds.
pub type Blocks {
  size: BlockSize,
  pub readonly count: Size,
  pub readonly bucket_count: Size,
  packing: Packing,
  entries: List<u32>,
  cuts: List<u32>,
}
  claim @is_shaped()

internal fn sort<T: Any>(
  items: [T],
  name_of: pure fn(T) -> [u8],
  size: BlockSize,
  splitters: [Entry],
) -> Blocks {
  spec job = Job { names: names_of(items, name_of), splitters, size, packing: packing_for(size) }
  require items.size > 0
  proved require items.size.ceil_div(size) < most_blocks, splitters.size + 1 < most_blocks
  proved require are_marks(names_of(items, name_of), splitters)
  claim result.is_cut(names_of(items, name_of), splitters)

  (count, bucket_count) = (items.size.ceil_div(size), splitters.size + 1)
  packing = packing_for(size)
  var entries = lists.zeros<u32>(items.size)
  var cuts = List.filled(count * (bucket_count + 1), u32(0))
  batch_size = count.ceil_div(batch_count)
  parallel.each_index(count.ceil_div(batch_size), batch => {
    invariant every done in 0..batch { job.is_batch_in(entries, cuts, batch_size, done) }

    edit batch_entries = entries.chunk_up_to(batch, batch_size * size)
    edit batch_cuts = cuts.chunk_up_to(batch, batch_size * (bucket_count + 1))
    proof batch_fits(items.size, size, bucket_count + 1, batch_size, batch)
    start = batch * (batch_size * size)
    sort_batch(items, name_of, splitters, size, packing, start, edit batch_entries, edit batch_cuts)
  })

  prove every block in 0..count { job.is_block_in(0, entries, cuts, block) } by {
    job.block_of_batch(entries, cuts, batch_size, block)
  }

  Blocks { size, count, bucket_count, packing, entries, cuts }
}

// Sorts the blocks that begin at `start`, one after another.
fn sort_batch<T: Any>(
  items: [T],
  name_of: pure fn(T) -> [u8],
  splitters: [Entry],
  size: BlockSize,
  packing: Packing,
  start: Size,
  edit entries: [u32],
  edit cuts: [u32],
) {
  spec job = Job { names: names_of(items, name_of), splitters, size, packing }
  proved require are_marks(job.names, splitters), size <= 1 << packing.index_bits
  proved require start + entries.size <= items.size,
    cuts.size == entries.size.ceil_div(size) * (splitters.size + 2)
  claim job.is_batch(start, entries, cuts)

  var cache = Cache.with_full_room()
  for k in 0..entries.size.ceil_div(size) {
    invariant every block in 0..k { job.is_block_in(start, entries, cuts, block) }

    spec (entries_before, cuts_before) = (entries, cuts)
    edit packed = entries.chunk_up_to(k, size)
    edit row = cuts.chunk(k, splitters.size + 2)
    sort_block(
      items,
      name_of,
      splitters,
      packing,
      start + k * size,
      edit cache,
      edit packed,
      edit row,
    )
    prove every block in 0..k { job.is_block_in(start, entries, cuts, block) } by {
      job.block_is_kept(start, entries_before, cuts_before, entries, cuts, block, k)
    }
  }
}

inline fn sort_block<T: Any>(
  items: [T],
  name_of: pure fn(T) -> [u8],
  splitters: [Entry],
  packing: Packing,
  start: Size,
  edit cache: Cache,
  edit packed: [u32],
  edit row: [u32],
) {
  spec names = names_of(items, name_of)
  require packed.size > 0, row.size == splitters.size + 2, start + packed.size <= items.size
  proved require are_marks(names, splitters), packed.size <= 1 << packing.index_bits
  claim is_row(packing, packed, row) and is_block(names, splitters, packing, start, packed, row)

  block_names = items[start..][..packed.size].map(item => name_of(item))
  var run = groups.sort(block_names, edit cache)
  spec local = run
  for at, edit entry in run {
    invariant every i in at..run.size { run[i] == local[i] }
    invariant every i in 0..at {
      run[i].key == local[i].key
        and run[i].index == start + local[i].index
        and packing.holds(packed[i], local[i])
    }

    packed[at] = packing.pack(entry)
    entry.index += start
  }

  prove every at in 0..run.size { runs.follows(names, runs.index_before(run, at), run[at]) } by {
    prove runs.follows(block_names, runs.index_before(local, at), local[at])
  }

  // The block is cut now, while its text is still near. Its items were read first, so they're the
  // likeliest to have left the processor's cache, whose lines hold four Strs each.
  for at in 0..run.size by 4 { items.prefetch(start + at) }
  ranks = runs.ranks(items, name_of, run, splitters)
  row[0] = 0
  for bucket, rank in ranks {
    invariant row[0] == 0 and every k in 0..bucket { row[k + 1] == ranks[k] }

    row[bucket + 1] = u32(rank)
  }

  row[splitters.size + 1] = u32(run.size)
  prove every k in 1..ranks.size { ranks[k - 1] <= ranks[k] } by {
    ranks_rise(names, splitters, run, ranks, k)
  }

  proof block_is_packed(names, splitters, packing, start, packed, row, run)
}

// Returns where each bucket begins in the result, and where the last one ends.
pub fn Blocks.bucket_bounds(self) -> List<Int> {
  claim @are_bounds(result)

  var bounds = List.filled(@bucket_count + 1, 0)
  for block in 0..@count {
    invariant bounds.size == @bucket_count + 1
      and every k in 0..bounds.size { bounds[k] == @total(k, block) }

    proof @has_row(block)
    for k, cut in @cuts.chunk(block, @bucket_count + 1) {
      invariant every i in 0..bounds.size {
        bounds[i] == @total(i, if i < k { block + 1 } else { block })
      }

      proof { @totals_rise(k, k, block + 1) }

      bounds[k] += cut
    }
  }

  prove every j in 0..bounds.size {
    every i in 0..=j { 0 <= bounds[i] <= bounds[j] <= @entries.size }
  } by {
    @totals_rise(i, j, @count)
  }

  proof @outer_totals(@count)
  bounds
}

pub fn Blocks.largest_bucket(self) -> Int {
  claim every k in 0..@bucket_count { @total(k + 1, @count) - @total(k, @count) <= result }

  bounds = @bucket_bounds()
  var largest = 0
  for k in 0..@bucket_count { largest = max(largest, bounds[k + 1] - bounds[k]) }
  largest
}

// Returns the positions in the input of one name in every `stride` of the sorted blocks, in rising
// order.
pub fn Blocks.sample(self, stride: Size) -> List<Size> {
  require stride > 0
  claim result.size > 0 and are_picks(result, @name_count())

  count = @entries.size.ceil_div(stride)
  var picks = lists.reserved<Size>(count)
  for k in 0..count {
    invariant picks.size == k and every pick in picks { pick < @entries.size }

    at = k * stride
    proof @has_entry(at)
    picks.push(at - at % @size + @packing.index(@entries[at]))
  }

  picks.sort()
  picks
}

// What one block has for one bucket. `start` is the block's position in the input.
pub type Piece { start: Size, packing: Packing, entries: [u32] }

internal inline fn Blocks.piece(self, block: Int, bucket: Int) -> Piece {
  proved require 0 <= block < @count, 0 <= bucket < @bucket_count
  claim @is_piece_at(block, bucket, result)

  proof @has_row(block)
  (start, cut) = (block * @size, block * (@bucket_count + 1) + bucket)
  entries = @entries[start + @cuts[cut]..start + @cuts[cut + 1]]
  Piece { start, packing: @packing, entries }
}

pub inline fn Piece.prefetch(self) {
  @entries.prefetch(0)
  @entries.prefetch(@entries.size / 2)
  @entries.prefetch(@entries.size - 1)
}

pub inline fn Piece.size(self) -> Size { @entries.size }

// Returns the position in the input of the piece's name at `at`.
pub inline fn Piece.index(self, at: Int) -> Size {
  claim result == @index_at(at)

  @start + @packing.index(@entries[at])
}

internal simd fn Piece.run<T: Any>(self, items: [T], name_of: pure fn(T) -> [u8]) -> List<Entry> {
  spec names = names_of(items, name_of)
  require @size() > 0
  proved require @is_sorted(names)
  claim result.size == @size() and is_run(names, result)
  claim every at in 0..result.size { result[at].index == @index_at(at) }

  var run =
    List.filled_by(@size(), at => Entry { key: @packing.key(@entries[at]), index: @index(at) })
  for at in 1..run.size {
    invariant run.size == @size() and every i in 0..run.size { run[i].index == @index_at(i) }
    invariant every i in at..run.size { run[i].key == @packing.key(@entries[i]) }
    invariant every i in 1..at { runs.follows(names, @index_at(i - 1), run[i]) }

    if run[at].key == @packing.unknown_key() {
      (before, name) = (name_of(items[run[at - 1].index]), name_of(items[run[at].index]))
      run[at].key = key_at(name, first_difference(before, name, 0))
    }
  }

  // The name before the piece went to another bucket, so the piece has to begin a new run.
  run[0].key = key_at(name_of(items[run[0].index]), 0)
  run
}
