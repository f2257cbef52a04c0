// How large the blocks and the buckets of the two passes are (passes.stet).

// A size that `block_size_for` can give, for any list that memory could hold.
pub type BlockSize = Int where 0 < it <= 1 << 30

// With fewer blocks and buckets than this, the table of cuts fits in a List.
pub const most_blocks = 1 << 24

// A pass is shared among the cores in at most this many batches, which each reuse one Cache.
pub const batch_count = 128

// The lanes are full at a multiple of 1,024. An odd multiple keeps their parts of a list from
// competing for the same places in the processor's cache.
const usual_block_size = 7 * 1024

// A bucket can have more names than a block, since it caches less of each. Sizes from half to twice
// these took up to a tenth longer, on names of a hundred bytes.
pub const blocks_per_bucket = 3

// The table of cuts has four bytes for each pair of a block and a bucket. Blocks grow for very long
// lists, to keep that to a third of a byte for each name.
pub fn block_size_for(count: Size) -> BlockSize {
  claim if count <= 1 << 48 { count.ceil_div(result) < most_blocks }

  max(usual_block_size, 2 * count.isqrt())
}

pub fn count_buckets(count: Size, block_size: BlockSize) -> Size {
  claim result <= count.ceil_div(block_size) and (result > 0) == (count > 0)

  count.ceil_div(blocks_per_bucket * block_size)
}

// A bucket is merged on one core, with over ten words for each of its names. So if one comes out at
// more than two and a half times the usual size, the splitters are chosen again.
pub fn most_in_bucket(block_size: BlockSize) -> Size { blocks_per_bucket * block_size * 5 / 2 }
