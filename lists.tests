import bytes
import ./prefixsort { Place }
import ./runs { Entry }
import ./search { Gap }

test capacity_for {
  // The number of items, and the size of each.
  0, 16          => 0
  65_535, 16     => 65_535
  65_536, 16     => 2_097_153
  262_144, 4     => 8_388_609
  10_000_000, 16 => 10_000_000
}

test "a list has just the items that were asked for, whatever room it gets" {
  count = each(0, 3, 1 << 17, 1 << 18)
  expect zeros<u32>(count) == List.filled(count, u32(0))
  expect zeros<Place>(count) == List.filled(count, Place { index: 0, shared: 0 })
  expect reserved<Int>(count).is_empty()
}

// A list's own overhead is under a byte for each of this many items.
const many = 100_000

fn has_its_size<T: Item + Copy + Owned>(item: T) -> Bool {
  total = bytes.memory_size(List.filled(many, item)) else panic("a plain item can be measured")
  total / many == T.size_in_bytes
}

test "each item is as large as it says" {
  expect has_its_size(u32(0))
  expect has_its_size(Size(0))
  expect has_its_size(Place.zero)
  expect has_its_size(Entry { key: 0, index: 0 })
  expect has_its_size(Gap { at: 0, shared_before: 0, shared_after: 0 })
}
