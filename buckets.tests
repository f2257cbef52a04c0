import ./helpers { SmallSize, bytes_of, pairs, relatives }
import ./plain
import ./sampling { choose_splitters, run_of }

// These can repeat, which leaves buckets empty, or be missing, which makes one bucket of it all.
test "any splitters give the same result" (seed: u64, size: SmallSize, picks: List<u8>) {
  names = relatives(seed, 60)
  indexes =
    picks.map(pick => Size(Int(pick) % names.size)).sorted_by(index => (names[index][..], index))
  splitters = run_of(names, bytes_of, indexes)
  sorted = blocks.sort(names, bytes_of, size, splitters)
  expect pairs(merge_buckets(names, bytes_of, splitters, sorted)) == plain.sort(names)
}

test is_long {
  // A piece's size, its bucket's, and the number of blocks.
  25, 15_000, 600     => false
  15_000, 15_000, 600 => true
  500, 15_000, 600    => true
  2000, 15_000, 8     => false
  0, 0, 600           => false
}

// These tests change or hide text once the blocks are sorted, to show which of it is left unread.

test "a bucket skips the bytes that its two splitters share" {
  stem = "CH2-".repeat(each(1, 20, 100))
  names = List.filled_by(1800, at => "{stem}{at * 7919 % 1800}".into_bytes())
  splitters = choose_splitters(names, bytes_of, List.filled_by(names.size, at => Size(at)), 3)
  sorted = blocks.sort(names, bytes_of, 256, splitters)
  expected = plain.standard_sort(names)

  var changed = copy names
  for at, (index, _) in expected[600..1200] { changed[index][..stem.size].fill(u8(1 + at % 7)) }

  // A bucket's first shared length does come from the text.
  found = pairs(merge_buckets(changed, bytes_of, splitters, sorted))
  expect found.map(((index, _)) => index) == expected.map(((index, _)) => index)
  expect found[601..1200] == expected[601..1200]
}

test "of a long piece, only the names at its two ends are read" {
  names = List.filled_by(1800, at => at.zero_pad(9).into_bytes())
  splitters = run_of(names, bytes_of, [300, 600, 900, 1200, 1500])
  sorted = blocks.sort(names, bytes_of, 100, splitters)
  hidden = List.filled_by(names.size, at => if at % 100 is 0 | 99 { some(names[at]) } else { none })
  places = merge_buckets(hidden, name => (name else panic("it's hidden"))[..], splitters, sorted)
  expect pairs(places) == plain.standard_sort(names)
}
