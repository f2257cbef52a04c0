test "a key gives back its shared length, and whether the name ends there" {
  name: List<u8> = ['a', each(u8(0), 1, 127, 128, 255), 'c']
  shared = each(0..=3)
  key = key_at(name, shared)
  expect shared_length(key) == shared
  expect has_ended(key) == (shared == 3)
  expect key_of(shared, name.get(shared)) == key
}

test "a name that shares more with the base has the greater key, whatever its next byte is" {
  expect key_at([7, 255], 1) > key_at([0], 0)
  expect key_at([7, 255], 1) > key_at([], 0)
}

test "at one length, the end of a name has the greatest key, and then the smallest byte" {
  expect key_at([7], 1) > key_at([7, 0], 1)
  for byte in 0..255 {
    expect key_at([7, u8(byte)], 1) > key_at([7, u8(byte + 1)], 1)
  }
}

test first_difference {
  "", "", 0                 => 0
  "methyl", "methoxy", 0    => 4
  "methyl", "methoxy", 4    => 4
  "methyl", "methyl", 2     => 6
  "methyl", "methylene", 2  => 6
  "methylene", "methyl", 6  => 6
  "1-methyl", "2-methox", 1 => 6
}
