import ./plain

fn cache_of(names: [Text]) -> Cache {
  var cache = Cache.new()
  cache.load(names.map(name => name.bytes), 0)
  cache
}

test "a slot gives back its parts, with or without the mark of a run's start" {
  (shared, byte, index) = (each(0, 1, reach), each(0, 255), each(0, 65_535))
  slot = new(u32(shared), u8(byte), u32(index))
  expect (shared_of(slot), Int(byte_of(slot)), Int(index_of(slot))) == (shared, byte, index)
  expect slot < run_start
  expect opened(slot) == slot
  expect opened(slot | run_start) == new(0, u8(byte), u32(index))
}

test "names are compared wherever in their lines they differ or end" {
  stem = "C".repeat(each(0, 1, 62, 63, 64, 127, 128, 191, 192, 252))
  names = [stem + "N", stem + "O", stem, stem + "NO", stem + "N", "", "Br", stem + "Cl"]
  var a = [u32(0); lane_count], b = [u32(0); lane_count]
  for k in 0..lane_count { (a[k], b[k]) = (u32(k / 8), u32(k % 8)) }

  compare(cache_of(names), edit a, edit b)
  for k in 0..lane_count {
    (i, j) = (k / 8, k % 8)
    shared = plain.shared(names[i], names[j])
    expect a[k] == new(u32(shared), names[i].bytes.get(shared) else 0, u32(i))
    expect b[k] == new(u32(shared), names[j].bytes.get(shared) else 0, u32(j))
    expect (a[k] < b[k]) == ((names[i][..], i) < (names[j][..], j))
  }
}

// These tests give keys that don't fit the text, to show which lines are left unread.

test "keys that differ or have ended are left as they are, with no text at all" {
  (first, second) = each((new(3, 'a', 0), new(3, 'b', 1)), (new(3, 0, 0), new(3, 0, 1)))
  var a = [first; lane_count], b = [second; lane_count]
  break_ties(Cache.new(), edit a, edit b)
  expect a == [first; lane_count] and b == [second; lane_count]
}

test "a tie resumes in the line that has the first unknown byte" {
  cache = cache_of(["A".repeat(64) + "methyl", "Z".repeat(64) + "methoxy"])
  var a = [new(63, '-', 0); lane_count], b = [new(63, '-', 1); lane_count]
  break_ties(cache, edit a, edit b)
  expect a == [new(68, 'y', 0); lane_count] and b == [new(68, 'o', 1); lane_count]
}
