// Sorts a long list in two passes, each of which runs on all cores.
//
// A tie has to read text, and in one large merge nearly every such read would miss the cache. So
// the merging is done in groups whose text fits there:
// 1. Each block of neighbours in the input is sorted, and then cut into pieces at the splitters
//    (blocks.stet). Those are names that divide the whole order about evenly (sampling.stet).
// 2. Each bucket, which is all that lies between two splitters, is merged from one piece of each
//    block (buckets.stet). The buckets, end to end, are the result.

import ./blocks { Blocks }
import ./buckets { merge_buckets }
import ./groups
import ./order { names_of }
import ./prefixsort { Place }
import ./runs { Entry, are_marks, place_of }
import ./sampling { choose_splitters, first_sample, sample_stride }
import ./sizes { BlockSize, blocks_per_bucket, count_buckets, most_blocks, most_in_bucket }
import ./sorted { is_sorted }

internal fn sort<T: Any>(
  items: [T],
  name_of: pure fn(T) -> [u8],
  block_size: BlockSize,
) -> List<Place> {
  proved require items.size.ceil_div(block_size) < most_blocks
  claim is_sorted(names_of(items, name_of), result)

  if items.size <= blocks_per_bucket * block_size {
    names = items.map(item => name_of(item))
    return groups.sort_with_new_cache(names).map(entry => place_of(entry))
  }

  (splitters, sorted) = sort_blocks(items, name_of, block_size)
  merge_buckets(items, name_of, splitters, sorted)
}

// Returns the splitters, and the sorted blocks that they cut.
fn sort_blocks<T: Any>(
  items: [T],
  name_of: pure fn(T) -> [u8],
  block_size: BlockSize,
) -> (List<Entry>, Blocks) {
  require items.size > 0
  proved require items.size.ceil_div(block_size) < most_blocks
  claim are_marks(names_of(items, name_of), result.0)
    and result.1.is_cut(names_of(items, name_of), result.0)

  bucket_count = count_buckets(items.size, block_size)
  splitters = choose_splitters(items, name_of, first_sample(items.size, block_size), bucket_count)
  sorted = blocks.sort(items, name_of, block_size, splitters)
  if sorted.largest_bucket() <= most_in_bucket(block_size) { return (splitters, sorted) }

  better = choose_splitters(items, name_of, sorted.sample(sample_stride), bucket_count)
  (better, blocks.sort(items, name_of, block_size, better))
}
