import ./keys { shared_length }

test "an entry is packed whole, or else its key is marked as unknown" {
  packing = Packing { index_bits: each(0, 14, 30) }
  index = each(0, (1 << packing.index_bits) - 1)
  key = each(0, packing.unknown_key() - 1, packing.unknown_key(), 1 << 60)
  packed = packing.pack(Entry { key, index })
  expect packing.index(packed) == index
  expect packing.key(packed) == min(key, packing.unknown_key())
}

test "a piece's shared lengths are exact, even if they were too long to pack" {
  stem = "C".repeat(each(510, 511, 512, 5000))
  names = [stem + "O", stem + "NO", "Br", stem + "N", stem]
  blocks = sort(names, name => name.bytes, 15_360, [])
  run = blocks.piece(0, 0).run(names, name => name.bytes)
  expect run.map(entry => (Int(entry.index), Int(shared_length(entry.key))))
    == [(2, 0), (4, 0), (3, stem.size), (1, stem.size + 1), (0, stem.size)]
}
