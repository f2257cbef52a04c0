// The first pass (passes.stet). It sorts each block of neighbours in the input, cuts it into pieces
// at the splitters, and keeps the result in four bytes for each name.

import parallel
import ./cache { Cache }
import ./groups
import ./keys { Key, first_difference, key_at }
import ./passes { batch_count }
import ./runs { Entry }

// A size that `block_size_for` can give, for any list that memory could hold.
pub type BlockSize = Int where 0 < it <= 1 << 30

// An entry in 32 bits: its key, and below that its index in its block. With blocks of the usual
// size, that leaves room for about 500 shared bytes. A key that doesn't fit is stored as all ones.
type Packing { index_bits: Int where 0 <= it <= 30 }

inline fn Packing.unknown_key(self) -> Key { Int(u32.max_value()) >> @index_bits }

inline fn Packing.pack(self, entry: Entry) -> u32 {
  u32((min(entry.key, @unknown_key()) << @index_bits) + entry.index)
}

inline fn Packing.key(self, packed: u32) -> Key { packed >> @index_bits }

inline fn Packing.index(self, packed: u32) -> Size { Int(packed) & ((1 << @index_bits) - 1) }

// Each block has `size` entries, apart from the last, and a row of `cuts` with its pieces' bounds.
pub type Blocks {
  size: BlockSize,
  pub readonly count: Size,
  pub readonly bucket_count: Size,
  packing: Packing,
  entries: List<u32>,
  cuts: List<u32>,
}

pub fn sort<T: Any>(
  items: [T],
  name_of: pure fn(T) -> [u8],
  size: BlockSize,
  splitters: [Entry],
) -> Blocks {
  require items.size > 0

  (count, bucket_count) = (items.size.ceil_div(size), splitters.size + 1)
  packing = Packing { index_bits: u64(size - 1).bit_width() }
  var entries = List.filled(items.size, u32(0))
  var cuts = List.filled(count * (bucket_count + 1), u32(0))
  batch_size = count.ceil_div(batch_count)
  parallel.each_index(count.ceil_div(batch_size), batch => {
    edit batch_entries = entries.chunk_up_to(batch, batch_size * size)
    edit batch_cuts = cuts.chunk_up_to(batch, batch_size * (bucket_count + 1))
    var cache = Cache.new()
    for k in 0..batch_entries.size.ceil_div(size) {
      edit packed = batch_entries.chunk_up_to(k, size)
      start = (batch * batch_size + k) * size
      var run = groups.sort(items[start..][..packed.size].map(item => name_of(item)), edit cache)
      for at, edit entry in run {
        packed[at] = packing.pack(entry)
        entry.index += start
      }

      // The block is cut now, while its text is still near. Its items were read first, so they're
      // the likeliest to have left the processor's cache, whose lines hold four Strs each.
      for at in 0..run.size by 4 { items.prefetch(start + at) }
      edit row = batch_cuts.chunk(k, bucket_count + 1)
      ranks = runs.ranks(items, name_of, run, splitters)
      for bucket, rank in ranks { row[bucket + 1] = u32(rank) }
      row[bucket_count] = u32(run.size)
    }
  })

  Blocks { size, count, bucket_count, packing, entries, cuts }
}

// Returns where each bucket begins in the result, and where the last one ends.
pub fn Blocks.bucket_bounds(self) -> List<Int> {
  var bounds = List.filled(@bucket_count + 1, 0)
  for row in @cuts.chunks(bounds.size) {
    for k, cut in row { bounds[k] += cut }
  }

  bounds
}

pub fn Blocks.largest_bucket(self) -> Int {
  bounds = @bucket_bounds()
  var largest = 0
  for k in 0..@bucket_count { largest = max(largest, bounds[k + 1] - bounds[k]) }
  largest
}

// Returns the positions in the input of one name in every `stride` of the sorted blocks, in rising
// order.
pub fn Blocks.sample(self, stride: Size) -> List<Size> {
  require stride > 0

  var picks = List<Size>()
  for at in 0..@entries.size by stride {
    picks.push(at - at % @size + @packing.index(@entries[at]))
  }

  picks.sort()
  picks
}

// What one block has for one bucket. `start` is the block's position in the input.
pub type Piece { start: Size, packing: Packing, entries: [u32] }

pub inline fn Blocks.piece(self, block: Int, bucket: Int) -> Piece {
  (start, cut) = (block * @size, block * (@bucket_count + 1) + bucket)
  entries = @entries[start + @cuts[cut]..start + @cuts[cut + 1]]
  Piece { start, packing: @packing, entries }
}

pub inline fn Piece.prefetch(self) {
  @entries.prefetch(0)
  @entries.prefetch(@entries.size / 2)
  @entries.prefetch(@entries.size - 1)
}

pub inline fn Piece.size(self) -> Size { @entries.size }

// Returns the position in the input of the piece's name at `at`.
pub inline fn Piece.index(self, at: Int) -> Size { @start + @packing.index(@entries[at]) }

pub simd fn Piece.run(self, name_at: pure fn(Size) -> [u8]) -> List<Entry> {
  require @size() > 0

  var run =
    List.filled_by(@size(), at => Entry { key: @packing.key(@entries[at]), index: @index(at) })
  for at in 1..run.size {
    if run[at].key == @packing.unknown_key() {
      name = name_at(run[at].index)
      run[at].key = key_at(name, first_difference(name_at(run[at - 1].index), name, 0))
    }
  }

  // The name before the piece went to another bucket, so the piece has to begin a new run.
  run[0].key = key_at(name_at(run[0].index), 0)
  run
}
