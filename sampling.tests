import ./sizes { block_size_for, blocks_per_bucket, most_in_bucket }

test "the second sample leaves no bucket crowded, however long the list is" {
  count = each(21_505, 10_000_000, 12_845_056, 70_000_000, 1 << 32, 1 << 48)
  size = block_size_for(count)
  uncounted = (count.ceil_div(size) + 2) * sample_stride
  expect blocks_per_bucket * size + uncounted <= most_in_bucket(size)
}
