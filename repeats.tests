import ./helpers {
  bytes_of, damaged, high_names, list_a, list_b, places_of, places_of_a, places_of_ethanol,
  relatives,
}
import ./plain
import ./prefixsort { duplicates, duplicates_by }

fn bounds(ranges: [Range]) -> List<(Int, Int)> { ranges.map(range => (range.start, range.end)) }

test "each repeated name gives its whole range, and the batch is left out" {
  expect bounds(duplicates(each(list_a(), list_b()), places_of_a())) == [(3, 5)]
  expect bounds(duplicates(list_b(), prefixsort.sort(list_b()))) == [(0, 2), (5, 8)]
}

test "no names, or one empty name, have no duplicates" {
  expect duplicates([], []).is_empty()
  expect duplicates([""], places_of([(0, 0)])).is_empty()
}

test "with no places, every name is in the batch, so there are no duplicates" {
  expect duplicates(list_a(), []).is_empty()
}

test "a prefix of a name isn't a duplicate of it" {
  names = high_names()
  places = prefixsort.sort_by(names, bytes_of)
  expect duplicates_by(names, places, bytes_of).is_empty()
}

test "a capital or a trailing space makes a different name" {
  names = ["ethanol", "Ethanol", "ethanol ", "ethanol"]
  places = prefixsort.sort(names)
  expect places == places_of([(1, 0), (0, 0), (3, 7), (2, 7)])
  expect bounds(duplicates(names, places)) == [(1, 3)]
}

test "no text is compared, so other names of the same sizes give the same ranges" {
  names = ["toluene", "xylene", "", "benzene", "benzene", "ATP"]
  expect bounds(duplicates(names, places_of_a())) == [(3, 5)]
}

test "ten million copies of a name are one range" {
  count = 10_000_100
  items = List.filled(count, u8(0))
  expect bounds(duplicates_by(items, places_of_ethanol(count), _ => "ethanol".bytes))
    == [(0, count)]
}

test "listing duplicates refuses more places than names, and an index in the batch" {
  expect duplicates(list_a()[..5], places_of_a()) fails :too_many_places

  var places = places_of_a()
  places[5].index = 6
  expect duplicates(list_b(), places) fails :index_too_large(5)
}

test "the duplicates agree with the plain list" (seed: u64, count: u8) {
  names = relatives(seed, count / 2)
  places = places_of(plain.sort(names))
  expect bounds(duplicates_by(names, places, bytes_of)) == plain.duplicates(names)
}

test "with damaged places, the duplicates are refused or are ranges of them" (
  seed: u64,
  count: u8,
) {
  names = relatives(seed, count)
  places = damaged(seed, places_of(plain.sort(names)))
  ranges = duplicates_by(names, places, bytes_of) catch _ { return }
  expect ranges.all(range => range.start < range.end <= places.size)
}
