import ./helpers { bytes_of, relatives }
import ./keys { shared_length }
import ./plain

test "an entry is packed whole, or else its key is marked as unknown" {
  packing = Packing { index_bits: each(0, 14, 30) }
  index = each(0, (1 << packing.index_bits) - 1)
  key = each(0, packing.unknown_key() - 1, packing.unknown_key(), 1 << 60)
  packed = packing.pack(Entry { key, index })
  expect packing.index(packed) == index
  expect packing.key(packed) == min(key, packing.unknown_key())
}

test "a piece's shared lengths are exact, even if they were too long to pack" {
  stem = "C".repeat(each(510, 511, 512, 5000))
  names = [stem + "O", stem + "NO", "Br", stem + "N", stem]
  blocks = sort(names, name => name.bytes, 15_360, [])
  run = blocks.piece(0, 0).run(names, name => name.bytes)
  expect run.map(entry => (Int(entry.index), Int(shared_length(entry.key))))
    == [(2, 0), (4, 0), (3, stem.size), (1, stem.size + 1), (0, stem.size)]
}

type Stride = Int where 1 <= it <= 16

// This is why no input can defeat the second sample.
test "a sample never misses a whole stride of a block's order" (seed: u64, stride: Stride) {
  (names, size) = (relatives(seed, 120), 50)
  picks = sort(names, bytes_of, size, []).sample(stride)
  expect picks.size == names.size.ceil_div(stride)
  for start in 0..names.size by size {
    var missed = 0
    for (index, _) in plain.sort(names[start..].first_items(size)) {
      missed = if picks.has(start + index) { 0 } else { missed + 1 }
      expect missed < stride
    }
  }
}
