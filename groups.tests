import ./cache { capacity, index_limit, reach, wide_size }
import ./helpers { relatives }
import ./plain

// Returns each entry's index and shared length, and checks the byte in its key.
fn checked_pairs(names: [List<u8>], run: [Entry]) -> List<(Int, Int)> {
  run.map(entry => {
    expect entry.key == key_at(names[entry.index], shared_length(entry.key))
    (Int(entry.index), Int(shared_length(entry.key)))
  })
}

fn borrowed(names: [List<u8>]) -> List<[u8]> { names.map(name => name[..]) }

// Relatives have zeros, and after a stem they also end or differ on both sides of the reach.
fn after_stem(seed: u64, count: Size, stem: Size) -> List<List<u8>> {
  relatives(seed, count).map(name => List.filled(stem, u8('C')) + name)
}

test "lanes agree with the plain sort, whatever is skipped or out of reach" (
  seed: u64,
  count: u8,
  skip: u8,
  rest: u8,
) {
  names = after_stem(seed, Int(count) + 1, Int(skip) + rest)
  var cache = Cache.new()
  expect checked_pairs(names, sort_in_lanes(borrowed(names), skip, edit cache)) == plain.sort(names)
}

test "names that only differ after a zero, or past the reach, are sorted by their text" {
  stem = List.filled(each(0, 1, 252, 253, 254, 255), u8('C'))
  tails: List<List<u8>> = [[0, 2], [1], [0], [], [0, 1], [2, 2], [0, 0], [], [2, 1], [0, 1]]
  names = tails.map(tail => stem + tail) + [[u8('B')], [u8('D')]]
  var cache = Cache.new()
  expect checked_pairs(names, sort_in_lanes(borrowed(names), 0, edit cache)) == plain.sort(names)
}

test "a group that's too large for the cache is sorted in parts" {
  names = relatives(3, 100)
  var cache = Cache.new()
  run = sort_in_parts(borrowed(names), 0, edit cache, each(33, 50, 99))
  expect checked_pairs(names, run) == plain.sort(names)
}

test "groups on both sides of the least for lanes agree with the plain sort" {
  names = after_stem(4, each(least_for_lanes - 1, least_for_lanes), 40)
  var cache = Cache.new()
  expect checked_pairs(names, sort(borrowed(names), edit cache)) == plain.sort(names)
}

test "only a stem that's worth it is skipped" {
  stem = "C".repeat(40)
  expect skip_for([]) == 0
  expect skip_for([stem + "OH", stem + "ON", stem + "O"].map(name => name.bytes)) == 41
  expect skip_for([stem + "OH", stem + "ON", "CCO"].map(name => name.bytes)) == 0
}

test "names that are in order are a run as they stand" (seed: u64, count: u8) {
  names = relatives(seed, count).sorted()
  run = run_if_sorted(borrowed(names)) else panic("the names were sorted")
  expect checked_pairs(names, run) == plain.sort(names)
}

test "one name out of order is noticed, even if it's only a prefix of the one before" {
  stem = "C".repeat(each(0, 63, 64, 130))
  names = [stem + "Br", stem + "Cl", stem + "Cl", stem + each("C", "Ck", "B", "")]
  expect run_if_sorted(names.map(name => name.bytes)) is none
}

test "names with several stems that are longer than the reach agree with the plain sort" {
  tails = relatives(5, 2 * least_for_lanes)
  names = List.filled_by(tails.size, at => List.filled(reach + 9, u8(1 + at % 2)) + tails[at])
  var cache = Cache.new()
  expect checked_pairs(names, sort(borrowed(names), edit cache)) == plain.sort(names)
}

// The names are short and come in long rising runs, so that this many are quick to sort.
test "groups that just fill the cache or a slot's index, or just don't, agree with the standard sort" {
  set_time_limit(120s)
  count = each(capacity, capacity + 1, index_limit, index_limit + 1)
  names = List.filled_by(count, at => u16(at % 30_000 + 0x101).be_bytes().map(byte => max(byte, 1)))
  var cache = Cache.new()
  expect checked_pairs(names, sort_after(borrowed(names), 0, edit cache))
    == plain.standard_sort(names)
}

test "one wide name halves the names that are cached at once, and changes no answer" {
  set_time_limit(120s)
  half = capacity / 2
  (count, size) = (each(half, half + 1), each(wide_size - 1, wide_size, reach))
  var names = List.filled_by(count, at => u16(at + 0x101).be_bytes().map(byte => max(byte, 1)))
  names[9] = List.filled(size, u8('C'))
  var cache = Cache.new()
  expect checked_pairs(names, sort_after(borrowed(names), 0, edit cache))
    == plain.standard_sort(names)

  // The cache still has the last part.
  last_part = if count > half and size >= wide_size { 1 } else { count }
  expect cache.plane_size == (last_part + 1) * 64
}

// These tests show which text is left unread.

test "the cache begins after a stem that the whole group shares" {
  stem = "CH2-".repeat(each(10, 100))
  names = List.filled_by(least_for_lanes, at => "{stem}{999 - at}".into_bytes())
  var cache = Cache.new()
  _ = sort(borrowed(names), edit cache)
  expect cache.bytes[Int(cache.line(0, 0))..].starts_with("999\u{0}")
}

test "a group that's in order isn't cached or merged" {
  names = relatives(6, least_for_lanes).sorted()
  var cache = Cache.new()
  _ = sort(borrowed(names), edit cache)
  expect cache.bytes.is_empty()
}

test "lookalikes are compared from where the cache stopped" {
  names = ["AAAAyl", "ZZZZoxy"].map(name => name.bytes)
  var run = [Entry { key: key_of(0, 'm'), index: 0 }, Entry { key: key_of(4, none), index: 1 }]
  var cache = Cache.new()
  finish_lookalikes(names, edit run, edit cache)
  expect run == [Entry { key: key_of(0, 'm'), index: 1 }, Entry { key: key_of(4, 'y'), index: 0 }]
}
