test capacity_for {
  // The number of items, and the size of each.
  0, 16          => 0
  65_535, 16     => 65_535
  65_536, 16     => 2_097_153
  262_144, 4     => 8_388_609
  10_000_000, 16 => 10_000_000
}

test "a list has just the items that were asked for, whatever room it gets" {
  count = each(0, 3, 1 << 17)
  expect zeros(count, 0, item_size: 8) == List.filled(count, 0)
  expect reserved<Int>(count, item_size: 8).is_empty()
}
