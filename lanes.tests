import ./helpers { relatives }
import ./plain

// Returns each slot's index and shared length, and checks its byte and its mark.
fn sorted(names: [List<u8>]) -> List<(Int, Int)> {
  var cache = Cache.new()
  cache.load(names.map(name => name[..]), 0)
  run = sort(cache, names.size)
  List.filled_by(run.size, at => {
    (index, shared) = (Int(slots.index_of(run[at])), slots.shared_of(run[at]))
    expect slots.byte_of(run[at]) == (names[index].get(shared) else 0)
    expect (run[at] >= run_start) == (at == 0)
    (index, shared)
  })
}

// These names fit the cache whole.
fn cacheable(seed: u64, count: Size) -> List<List<u8>> {
  relatives(seed, count).map(name => name.first_items(cache.reach).map(byte => max(byte, 2)))
}

test "closely related names agree with the plain sort" (seed: u64, count: u8) {
  names = cacheable(seed, Int(count) + 1)
  expect sorted(names) == plain.sort(names)
}

test "lists that just fill the lanes, or just don't, agree with the plain sort" {
  names = cacheable(1, each(1, 2, 63, 64, 65, 1023, 1024, 1025))
  expect sorted(names) == plain.sort(names)
}

test "runs of very different sizes agree with the plain sort" {
  var names = cacheable(2, 300)
  names[each(0, 1, 150)..each(150, 299, 300)].sort()
  expect sorted(names) == plain.sort(names)
}

test "falling names, which are each a run, agree with the plain sort" {
  names = List.filled_by(each(200, 201), at => (1000 - at).zero_pad(4).into_bytes())
  expect sorted(names) == plain.sort(names)
}

test "runs that are already in order are found" {
  var cache = Cache.new(), out = [Slot(0); lane_count]
  cache.load(["b", "b", "c", "a", "", "", "d"].map(name => name.bytes), 0)
  expect find_runs(cache, 7, edit out) == [0, 3, 4, 7]
}
