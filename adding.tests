import ./helpers {
  Reader, Reads, bytes_of, damaged, even_numbers, has_each_index, list_a, list_b, noted, number_in,
  pairs, places_of, places_of_a, places_of_ethanol, places_of_numbers, relatives, short_lists,
}
import ./plain

test "a new name follows its old equals, whether the batch is inserted or sorted afresh" {
  expected = [(2, 0), (8, 0), (5, 0), (7, 3), (1, 5), (0, 5), (3, 7), (6, 7), (4, 0), (9, 6)]
  places = places_of_a()[..each(6, 0)].list()
  expect pairs(prefixsort.add(list_b(), places)) == expected
  expect pairs(insert(list_b(), name => name.bytes, places)) == expected
}

test "an empty batch changes nothing" {
  expect prefixsort.add(list_a(), places_of_a()) == places_of_a()
  expect prefixsort.add([], []).is_empty()
}

test "adding refuses more places than names" {
  expect prefixsort.add(list_a()[..5], places_of_a()) fails :too_many_places
}

test "adding refuses an index that's too large or repeated, even with no batch" {
  names = each(list_a(), list_b())
  var places = places_of_a()
  places[5].index = 6
  expect prefixsort.add(names, places) fails :index_too_large(5)
  places[5].index = 3
  expect prefixsort.add(names, places) fails :index_repeated(5)
}

test "a refusal says why" {
  expect "{Refusal.too_many_places}" == "there are more places than names"
  expect "{Refusal.index_repeated(5)}" == "the index at position 5 is also at an earlier one"
  expect "{Refusal.index_too_large(4)}"
    == "the index at position 4 isn't below the number of places"
}

test "every split of every list of four short names is inserted as the plain sort would" {
  for names in short_lists(4) {
    for count in 0..=4 {
      places = places_of(plain.sort(names[..count]))
      expect pairs(insert(names, bytes_of, places)) == plain.sort(names)
    }
  }
}

test "a batch of any size is inserted as the plain sort would" (seed: u64, count: u8, more: u8) {
  names = relatives(seed, Int(count) + more)
  places = places_of(plain.sort(names[..count]))
  expect pairs(insert(names, bytes_of, places)) == plain.standard_sort(names)
}

test "the gaps of one stretch of searches are a list that's too small to pile up" {
  expect searches_at_once * Gap.size_in_bytes < lists.least_bytes_returned
}

type BatchSizes = List<u8> where it.size <= 8

test "adding batches in turn gives what one sort gives" (seed: u64, sizes: BatchSizes) {
  names = relatives(seed, sizes.sum(size => Int(size)))
  var places = List<Place>()
  for size in sizes {
    so_far = names[..places.size + size]
    places = prefixsort.add_by(so_far, places, bytes_of)
    expect pairs(places) == plain.standard_sort(so_far)
  }
}

test "with damaged places, adding refuses or keeps each name once" (seed: u64, count: u8) {
  for more in [0, count / 16, count] {
    names = relatives(seed, Int(count) + more)
    places = damaged(seed, places_of(plain.standard_sort(names[..count])))
    added = prefixsort.add_by(names, places, bytes_of) catch refusal {
      expect (refusal is :out_of_order) == has_each_index(places, count)
      continue
    }

    expect has_each_index(places, count) and has_each_index(added, names.size)
  }
}

test "adding 100 copies of a name to ten million reads at most 10,000 of them"
    with Reads = Reader {} {
  count = 10_000_000
  items = List.filled_by(count + 100, index => index)
  places = prefixsort.add_by(items, places_of_ethanol(count), index => noted(index, "ethanol"))
  expect 0 < Reads.note.calls.count(call => call.args.index < count) <= 10_000
  expect places == places_of_ethanol(count + 100)
}

// The new names are odd numbers that are spread evenly among the old ones.
test "adding 100 scattered names to ten million different ones reads at most 10,000"
    with Reads = Reader {} {
  count = 10_000_000
  var bytes = even_numbers(count)
  places = places_of_numbers(bytes)
  for k in 0..100 { bytes.put_be32(u32(k * count / 50 + 1)) }

  items = List.filled_by(count + 100, index => index)
  added = prefixsort.add_by(items, places, index => noted(index, number_in(bytes, index)))
  expect 0 < Reads.note.calls.count(call => call.args.index < count) <= 10_000
  for k in 0..100 {
    expect added[k * count / 100 + k + 1] == Place { index: count + k, shared: 3 }
  }
}
