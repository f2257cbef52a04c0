// What the sorted blocks and their cuts mean, and what that says about a piece.

part of blocks

spec fn Packing.holds(self, packed: u32, entry: Entry) -> Bool {
  @key(packed) == min(entry.key, @unknown_key()) and @index(packed) == entry.index
}

// Whether a block's indexes and cuts are all inside it.
spec fn is_row(packing: Packing, packed: [u32], row: [u32]) -> Bool {
  row.size >= 2
    and row[0] == 0
    and row[row.size - 1] == packed.size
    and (every j in 0..row.size {
      every i in 0..=j { row[i] <= row[j] }
    })
    and every entry in packed { packing.index(entry) < packed.size }
}

spec fn is_packed_run(names: [[u8]], packing: Packing, start: Int, packed: [u32]) -> Bool {
  every at in 0..packed.size {
    index = start + packing.index(packed[at])
    0 <= index < names.size
      and (at == 0 or {
        before = start + packing.index(packed[at - 1])
        precedes(names, before, index)
          and packing.key(packed[at])
            == min(key_after(names[before], names[index]), packing.unknown_key())
      })
  }
}

// Whether a block is sorted, and each cut is where its splitter would go.
spec fn is_block(
  names: [[u8]],
  splitters: [Entry],
  packing: Packing,
  start: Int,
  packed: [u32],
  row: [u32],
) -> Bool {
  opaque
  is_packed_run(names, packing, start, packed)
    and row.size == splitters.size + 2
    and every k in 0..splitters.size {
      every at in 0..packed.size {
        (at < row[k + 1]) == precedes(names, start + packing.index(packed[at]), splitters[k].index)
      }
    }
}

proof fn ranks_rise(names: [[u8]], splitters: [Entry], run: [Entry], ranks: [Size], k: Int) {
  require are_marks(names, splitters), 0 < k < splitters.size, ranks.size == splitters.size
  require is_rank(names, run, splitters[k - 1].index, ranks[k - 1]),
    is_rank(names, run, splitters[k].index, ranks[k])
  claim ranks[k - 1] <= ranks[k]
}

proof fn block_is_packed(
  names: [[u8]],
  splitters: [Entry],
  packing: Packing,
  start: Int,
  packed: [u32],
  row: [u32],
  run: [Entry],
) {
  require is_run(names, run), packed.size == run.size, row.size == splitters.size + 2
  require row[0] == 0,
    row[row.size - 1] == run.size,
    every k in 1..row.size { row[k - 1] <= row[k] }
  require every k in 0..splitters.size { is_rank(names, run, splitters[k].index, row[k + 1]) }
  require every at in 0..run.size {
    packing.key(packed[at]) == min(run[at].key, packing.unknown_key())
      and start + packing.index(packed[at]) == run[at].index
      and run[at].index < start + run.size
  }

  claim is_row(packing, packed, row) and is_block(names, splitters, packing, start, packed, row)
}

// A list's chunk with this number, which may be short or empty.
spec fn chunk_of(list: [u32], number: Int, size: Int) -> [u32] {
  if 0 <= number * size <= list.size and size >= 0 {
    list[number * size..min(number * size + size, list.size)]
  } else {
    []
  }
}

// What all the blocks of one sort have in common.
spec data Job { names: List<List<u8>>, splitters: List<Entry>, size: BlockSize, packing: Packing }

spec fn Job.is_block_in(self, start: Int, entries: [u32], cuts: [u32], block: Int) -> Bool {
  (packed, row) = (chunk_of(entries, block, @size), chunk_of(cuts, block, @splitters.size + 2))
  is_row(@packing, packed, row)
    and is_block(@names, @splitters, @packing, start + block * @size, packed, row)
}

spec fn Job.is_batch(self, start: Int, entries: [u32], cuts: [u32]) -> Bool {
  opaque
  every block in 0..entries.size.ceil_div(@size) { @is_block_in(start, entries, cuts, block) }
}

spec fn Job.is_batch_in(self, entries: [u32], cuts: [u32], batch_size: Int, batch: Int) -> Bool {
  @is_batch(
    batch * (batch_size * @size),
    chunk_of(entries, batch, batch_size * @size),
    chunk_of(cuts, batch, batch_size * (@splitters.size + 2)),
  )
}

proof fn chunk_is_kept(was: [u32], list: [u32], number: Int, later: Int, size: Int) {
  require 0 <= number < later, size >= 0, was.size == list.size
  require every at in 0..min(later * size, list.size) { list[at] == was[at] }
  claim chunk_of(list, number, size) == chunk_of(was, number, size)
}

proof fn Job.block_is_kept(
  self,
  start: Int,
  entries_were: [u32],
  cuts_were: [u32],
  entries: [u32],
  cuts: [u32],
  block: Int,
  later: Int,
) {
  require 0 <= block < later, @is_block_in(start, entries_were, cuts_were, block)
  require entries.size == entries_were.size, cuts.size == cuts_were.size
  require every at in 0..min(later * @size, entries.size) { entries[at] == entries_were[at] }
  require every at in 0..min(later * (@splitters.size + 2), cuts.size) { cuts[at] == cuts_were[at] }
  claim @is_block_in(start, entries, cuts, block)

  chunk_is_kept(entries_were, entries, block, later, @size)
}

// A batch's entries and its cuts are for the same number of blocks.
proof fn batch_fits(total: Int, size: Int, width: Int, batch_size: Int, batch: Int) {
  spec count = total.ceil_div(size)

  require total > 0, size > 0, width > 0, batch_size > 0, 0 <= batch < count.ceil_div(batch_size)

  claim 0 <= batch * (batch_size * size) < total
    and 0 <= batch * (batch_size * width) < count * width
  claim min(batch_size * size, total - batch * (batch_size * size)).ceil_div(size)
    == min(batch_size, count - batch * batch_size)
  claim min(batch_size * width, count * width - batch * (batch_size * width))
    == min(batch_size, count - batch * batch_size) * width

  prove (count - 1) * size < total <= count * size
}

proof fn chunk_of_chunk(list: [u32], batch_size: Int, size: Int, block: Int) {
  require batch_size > 0, size > 0, 0 <= block * size < list.size
  claim chunk_of(chunk_of(list, block / batch_size, batch_size * size), block % batch_size, size)
    == chunk_of(list, block, size)
  claim block / batch_size * (batch_size * size) + block % batch_size * size == block * size
}

proof fn Job.block_of_batch(self, entries: [u32], cuts: [u32], batch_size: Int, block: Int) {
  spec count = entries.size.ceil_div(@size)

  require batch_size > 0, 0 <= block < count, cuts.size == count * (@splitters.size + 2)
  require every batch in 0..count.ceil_div(batch_size) {
    @is_batch_in(entries, cuts, batch_size, batch)
  }

  claim @is_block_in(0, entries, cuts, block)

  (batch, width) = (block / batch_size, @splitters.size + 2)
  (batch_entries, batch_cuts) =
    (chunk_of(entries, batch, batch_size * @size), chunk_of(cuts, batch, batch_size * width))
  unfold @is_batch(batch * (batch_size * @size), batch_entries, batch_cuts)
  chunk_of_chunk(entries, batch_size, @size, block)
}

pub spec fn Blocks.name_count(self) -> Int { @entries.size }

// Where a block begins in the input, or where the last one ends.
pub spec fn Blocks.start(self, block: Int) -> Int { min(block * @size, @entries.size) }

spec fn Blocks.packed(self, block: Int) -> [u32] { chunk_of(@entries, block, @size) }

spec fn Blocks.row(self, block: Int) -> [u32] { chunk_of(@cuts, block, @bucket_count + 1) }

spec fn Blocks.cut(self, block: Int, k: Int) -> Int { Int(@row(block).get(k) else 0) }

spec fn Blocks.is_shaped(self) -> Bool {
  @entries.size > 0
    and @bucket_count > 0
    and @count == @entries.size.ceil_div(@size)
    and @cuts.size == @count * (@bucket_count + 1)
    and every block in 0..@count { is_row(@packing, @packed(block), @row(block)) }
}

pub spec fn Blocks.is_cut(self, names: [[u8]], splitters: [Entry]) -> Bool {
  @entries.size == names.size and @bucket_count == splitters.size + 1 and every block in 0..@count {
    is_block(names, splitters, @packing, block * @size, @packed(block), @row(block))
  }
}

proof fn Blocks.has_row(self, block: Int) {
  spec width = @bucket_count + 1

  require 0 <= block < @count

  claim 0 <= block * @size < @entries.size and 0 <= block * width <= @cuts.size - width
  claim @packed(block).size == @start(block + 1) - @start(block) and @row(block).size == width
  claim is_row(@packing, @packed(block), @row(block))
  claim every k in 0..width { @cut(block, k) == @cuts[block * width + k] }
}

proof fn Blocks.has_entry(self, at: Int) {
  require 0 <= at < @entries.size
  claim 0 <= at - at % @size + @packing.index(@entries[at]) < @entries.size

  @has_row(at / @size)
}

// How many names of the first blocks are before bucket k.
pub spec fn Blocks.total(self, k: Int, blocks: Int) -> Int {
  opaque

  claim if blocks <= 0 { result == 0 }
  decreases max(blocks, 0)

  if blocks <= 0 { 0 } else { @total(k, blocks - 1) + @cut(blocks - 1, k) }
}

proof fn Blocks.totals_rise(self, i: Int, j: Int, blocks: Int) {
  require 0 <= i <= j <= @bucket_count, 0 <= blocks <= @count
  claim 0 <= @total(i, blocks) <= @total(j, blocks) <= @start(blocks)
  decreases blocks

  if blocks > 0 { @totals_rise(i, j, blocks - 1) }
}

proof fn Blocks.outer_totals(self, blocks: Int) {
  require 0 <= blocks <= @count
  claim @total(0, blocks) == 0 and @total(@bucket_count, blocks) == @start(blocks)
  decreases blocks

  if blocks > 0 { @outer_totals(blocks - 1) }
}

pub spec fn Blocks.are_bounds(self, bounds: [Int]) -> Bool {
  bounds.size == @bucket_count + 1
    and bounds[0] == 0
    and bounds[@bucket_count] == @entries.size
    and (every k in 0..bounds.size { bounds[k] == @total(k, @count) })
    and every j in 0..bounds.size {
      every i in 0..=j { 0 <= bounds[i] <= bounds[j] <= @entries.size }
    }
}

// Whether these are indexes of a list of `count` names, in rising order.
pub spec fn are_picks(picks: [Size], count: Int) -> Bool {
  every j in 0..picks.size {
    picks[j] < count and every i in 0..j { picks[i] <= picks[j] }
  }
}

pub spec fn Piece.index_at(self, at: Int) -> Int {
  @start + @packing.index(@entries.get(at) else 0)
}

pub spec fn Piece.is_sorted(self, names: [[u8]]) -> Bool {
  is_packed_run(names, @packing, @start, @entries)
}

pub spec fn Blocks.is_piece_at(self, block: Int, bucket: Int, piece: Piece) -> Bool {
  opaque
  (from, to) = (@cut(block, bucket), @cut(block, bucket + 1))
  piece.start == block * @size
    and piece.packing == @packing
    and from <= to <= @packed(block).size
    and piece.entries.size == to - from
    and every at in 0..to - from { piece.entries[at] == @packed(block)[from + at] }
}

// Whether a name lies between a bucket's two splitters.
pub spec fn is_in_bucket(names: [[u8]], splitters: [Entry], bucket: Int, index: Int) -> Bool {
  0 <= index < names.size
    and 0 <= bucket <= splitters.size
    and (bucket == 0 or not precedes(names, index, splitters[bucket - 1].index))
    and (bucket == splitters.size or precedes(names, index, splitters[bucket].index))
}

// Whether a piece has names of the bucket, in order, and their indexes are in `start..end`.
pub spec fn Piece.is_part_of(
  self,
  names: [[u8]],
  splitters: [Entry],
  bucket: Int,
  start: Int,
  end: Int,
) -> Bool {
  start <= end and every j in 0..@size() {
    start <= @index_at(j) < end
      and is_in_bucket(names, splitters, bucket, @index_at(j))
      and every i in 0..j { precedes(names, @index_at(i), @index_at(j)) }
  }
}

proof fn Piece.is_ordered(self, names: [[u8]], i: Int, j: Int) {
  require @is_sorted(names), 0 <= i < j < @entries.size
  claim precedes(names, @index_at(i), @index_at(j))
  decreases j

  if i + 1 < j { @is_ordered(names, i, j - 1) }
}

pub proof fn Blocks.has_piece(
  self,
  names: [[u8]],
  splitters: [Entry],
  block: Int,
  bucket: Int,
  piece: Piece,
) {
  require @is_cut(names, splitters),
    0 <= block < @count,
    0 <= bucket < @bucket_count,
    @is_piece_at(block, bucket, piece)
  claim piece.is_sorted(names)
    and piece.is_part_of(names, splitters, bucket, @start(block), @start(block + 1))
  claim @total(bucket + 1, block + 1) - @total(bucket, block + 1)
    == @total(bucket + 1, block) - @total(bucket, block) + piece.size()

  @has_row(block)
  prove every j in 0..piece.size() {
    every i in 0..j { precedes(names, piece.index_at(i), piece.index_at(j)) }
  } by {
    piece.is_ordered(names, i, j)
  }
}
