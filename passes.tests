import ./helpers { SmallSize, bytes_of, pairs, relatives }
import ./plain

test "blocks of any size agree with the plain sort" (seed: u64, count: u8, size: SmallSize) {
  names = relatives(seed, count)
  expect pairs(sort(names, bytes_of, size)) == plain.sort(names)
}

test "a last block that's full, short or a single name agrees with the plain sort" {
  names = relatives(1, each(7, 8, 9, 15, 16, 17, 24, 25, 31, 32, 33, 200))
  expect pairs(sort(names, bytes_of, 8)) == plain.sort(names)
}

type Pattern = rising | falling | all_equal | two_names | cycle

fn patterned(pattern: Pattern) -> List<List<u8>> {
  List.filled_by(4096, at => {
    number = match pattern {
      :rising => at
      :falling => 4096 - at
      :all_equal => 0
      :two_names => at % 2
      :cycle => at % 16
    }

    number.zero_pad(4).into_bytes()
  })
}

test "the first sample gives about even buckets, whatever pattern the input has" {
  names = patterned(each(Pattern.all))
  splitters = choose_splitters(names, bytes_of, first_sample(names.size, 86), 16)
  expect blocks.sort(names, bytes_of, 256, splitters).largest_bucket() <= 2 * 256
}

test "the blocks aren't sorted a second time if the first sample was good enough" {
  names = patterned(each(Pattern.all))
  (splitters, _) = sort_blocks(names, bytes_of, 86)
  expect splitters == choose_splitters(names, bytes_of, first_sample(names.size, 86), 16)
}

// Puts the sampled names before all of the others, or after them.
fn defeat_sample(edit names: [List<u8>], block_size: BlockSize, goes_last: Bool) {
  for index in first_sample(names.size, block_size) {
    names[index] = if goes_last { [255] } else { [] }
  }
}

test "no bucket is over 2.5 times the usual size, even if the input defeats the sample" {
  var names = patterned(each(Pattern.all))
  defeat_sample(edit names, 128, each(false, true))
  (splitters, sorted) = sort_blocks(names, bytes_of, 128)
  bounds = sorted.bucket_bounds()
  for k in 1..bounds.size { expect bounds[k] - bounds[k - 1] <= 384 * 5 / 2 }
  expect pairs(merge_buckets(names, bytes_of, splitters, sorted)) == plain.standard_sort(names)
}

// The sampled names in one stretch of the order are moved to its start, so no splitter falls in it.
test "a crowded bucket is split, wherever it is" {
  (start, width) = (each(0, 1000, 2000), each(384 * 5 / 2 + 60, 3 * 384 + 60, 2000))
  var names = patterned(:rising)
  for index in first_sample(names.size, 128) {
    if start <= index < start + width { names[index] = start.zero_pad(4).into_bytes() }
  }

  (_, sorted) = sort_blocks(names, bytes_of, 128)
  bounds = sorted.bucket_bounds()
  for k in 1..bounds.size { expect bounds[k] - bounds[k - 1] <= 384 * 5 / 2 }
}

test "related names that defeat the sample agree with the plain sort" (
  seed: u64,
  size: SmallSize,
  goes_last: Bool,
) {
  var names = relatives(seed, 400)
  defeat_sample(edit names, size, goes_last)
  expect pairs(sort(names, bytes_of, size)) == plain.sort(names)
}

test "a sorted list with new names at its end agrees with the plain sort" (
  seed: u64,
  count: u8,
  new: u8,
  size: SmallSize,
) {
  var names = relatives(seed, Int(count) + new % 16)
  names[..count].sort()
  expect pairs(sort(names, bytes_of, size)) == plain.sort(names)
}
