import ./helpers { pairs, relatives }
import ./plain
import ./sampling { run_of }

// Small blocks give a short list the many pieces and buckets of a long one.
type SmallSize = Int where 1 <= it <= 40

fn bytes_of(name: List<u8>) -> [u8] { name[..] }

test "blocks of any size agree with the plain sort" (seed: u64, count: u8, size: SmallSize) {
  names = relatives(seed, count)
  expect pairs(sort(names, bytes_of, size)) == plain.sort(names)
}

test "a last block that's full, short or a single name agrees with the plain sort" {
  names = relatives(1, each(7, 8, 9, 15, 16, 17, 24, 25, 31, 32, 33, 200))
  expect pairs(sort(names, bytes_of, 8)) == plain.sort(names)
}

// These can repeat, which leaves buckets empty, or be missing, which makes one bucket of it all.
test "any splitters give the same result" (seed: u64, size: SmallSize, picks: List<u8>) {
  names = relatives(seed, 60)
  indexes =
    picks.map(pick => Size(Int(pick) % names.size)).sorted_by(index => (names[index][..], index))
  splitters = run_of(names, bytes_of, indexes)
  sorted = blocks.sort(names, bytes_of, size, splitters)
  expect pairs(merge_buckets(names, bytes_of, splitters, sorted)) == plain.sort(names)
}

type Pattern = rising | falling | all_equal | two_names | cycle

fn patterned(pattern: Pattern) -> List<List<u8>> {
  List.filled_by(4096, at => {
    number = match pattern {
      :rising => at
      :falling => 4096 - at
      :all_equal => 0
      :two_names => at % 2
      :cycle => at % 16
    }

    number.zero_pad(4).into_bytes()
  })
}

test "the first sample gives about even buckets, whatever pattern the input has" {
  names = patterned(each(Pattern.all))
  splitters = choose_splitters(names, bytes_of, first_sample(names.size, 86), 16)
  expect blocks.sort(names, bytes_of, 256, splitters).largest_bucket() <= 2 * 256
}

test "the blocks aren't sorted a second time if the first sample was good enough" {
  names = patterned(each(Pattern.all))
  (splitters, _) = sort_blocks(names, bytes_of, 86)
  expect splitters == choose_splitters(names, bytes_of, first_sample(names.size, 86), 16)
}

// Puts the sampled names before all of the others, or after them.
fn defeat_sample(edit names: [List<u8>], block_size: BlockSize, goes_last: Bool) {
  for index in first_sample(names.size, block_size) {
    names[index] = if goes_last { [255] } else { [] }
  }
}

test "no bucket is over 2.5 times the usual size, even if the input defeats the sample" {
  var names = patterned(each(Pattern.all))
  defeat_sample(edit names, 128, each(false, true))
  (splitters, sorted) = sort_blocks(names, bytes_of, 128)
  bounds = sorted.bucket_bounds()
  for k in 1..bounds.size { expect bounds[k] - bounds[k - 1] <= 384 * 5 / 2 }
  expect pairs(merge_buckets(names, bytes_of, splitters, sorted)) == plain.standard_sort(names)
}

// The sampled names in one stretch of the order are moved to its start, so no splitter falls in it.
test "a crowded bucket is split, wherever it is" {
  (start, width) = (each(0, 1000, 2000), each(384 * 5 / 2 + 60, 3 * 384 + 60, 2000))
  var names = patterned(:rising)
  for index in first_sample(names.size, 128) {
    if start <= index < start + width { names[index] = start.zero_pad(4).into_bytes() }
  }

  (_, sorted) = sort_blocks(names, bytes_of, 128)
  bounds = sorted.bucket_bounds()
  for k in 1..bounds.size { expect bounds[k] - bounds[k - 1] <= 384 * 5 / 2 }
}

test "related names that defeat the sample agree with the plain sort" (
  seed: u64,
  size: SmallSize,
  goes_last: Bool,
) {
  var names = relatives(seed, 400)
  defeat_sample(edit names, size, goes_last)
  expect pairs(sort(names, bytes_of, size)) == plain.sort(names)
}

test "a sorted list with new names at its end agrees with the plain sort" (
  seed: u64,
  count: u8,
  new: u8,
  size: SmallSize,
) {
  var names = relatives(seed, Int(count) + new % 16)
  names[..count].sort()
  expect pairs(sort(names, bytes_of, size)) == plain.sort(names)
}

test is_long {
  // A piece's size, its bucket's, and the number of blocks.
  25, 15_000, 600     => false
  15_000, 15_000, 600 => true
  500, 15_000, 600    => true
  2000, 15_000, 8     => false
  0, 0, 600           => false
}

// These tests change or hide text once the blocks are sorted, to show which of it is left unread.

test "a bucket skips the bytes that its two splitters share" {
  stem = "CH2-".repeat(each(1, 20, 100))
  names = List.filled_by(1800, at => "{stem}{at * 7919 % 1800}".into_bytes())
  splitters = choose_splitters(names, bytes_of, List.filled_by(names.size, at => Size(at)), 3)
  sorted = blocks.sort(names, bytes_of, 256, splitters)
  expected = plain.standard_sort(names)

  var changed = copy names
  for at, (index, _) in expected[600..1200] { changed[index][..stem.size].fill(u8(1 + at % 7)) }

  // A bucket's first shared length does come from the text.
  found = pairs(merge_buckets(changed, bytes_of, splitters, sorted))
  expect found.map(((index, _)) => index) == expected.map(((index, _)) => index)
  expect found[601..1200] == expected[601..1200]
}

test "of a long piece, only the names at its two ends are read" {
  names = List.filled_by(1800, at => at.zero_pad(9).into_bytes())
  splitters = run_of(names, bytes_of, [300, 600, 900, 1200, 1500])
  sorted = blocks.sort(names, bytes_of, 100, splitters)
  hidden = List.filled_by(names.size, at => if at % 100 is 0 | 99 { some(names[at]) } else { none })
  places = merge_buckets(hidden, name => (name else panic("it's hidden"))[..], splitters, sorted)
  expect pairs(places) == plain.standard_sort(names)
}
