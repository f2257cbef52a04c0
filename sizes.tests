test "the table of cuts stays small, however long the list is" {
  count = each(20_000, 10_000_000, 70_000_000, 1 << 32, 1 << 48)
  rows = count.ceil_div(block_size_for(count))
  expect rows * (rows + 1) <= count / 3
}
