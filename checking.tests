import ./helpers {
  bytes_of, damaged, list_a, list_b, pairs, places_of, places_of_a, places_of_ethanol, relatives,
}
import ./plain

test "the right places pass, with or without a batch" {
  expect prefixsort.first_wrong(each(list_a(), list_b()), places_of_a()) is none
  expect prefixsort.first_wrong(list_a()[..each(0, 6)], []) is none
}

test "a shared length that isn't exact is wrong" {
  (at, shared) = each((2, 2), (2, 4), (0, 1))
  var places = places_of_a()
  places[at].shared = shared
  expect prefixsort.first_wrong(list_b(), places) == at
}

test "equal names out of their order are wrong" {
  places = places_of([(2, 0), (5, 0), (1, 3), (3, 5), (0, 7), (4, 0)])
  expect prefixsort.first_wrong(list_b(), places) == 4
}

test "an index that's in the batch, or repeated, is wrong" {
  var places = places_of_a()
  places[5] = Place { index: each(6, 9, 3), shared: each(0, 7) }
  expect prefixsort.first_wrong(list_b(), places) == 5
}

test "an edited name is found where the order breaks" {
  var names = list_a()
  names[1] = "ethyne"
  expect prefixsort.first_wrong(names, places_of_a()) == 3
}

test "the check refuses more places than names" {
  expect prefixsort.first_wrong(list_a()[..5], places_of_a()) fails :too_many_places
}

test "when several things are wrong, one refusal comes first" {
  var places = places_of_a()
  places[2].index = 5
  places[4].index = 9
  expect prefixsort.add(list_a(), places) fails :index_repeated(2)
  expect prefixsort.correct(list_a(), places, 0) fails :index_repeated(2)
  expect prefixsort.correct(list_a(), places, 6) fails :edited_index_too_large
  expect prefixsort.correct(list_a()[..5], places, 6) fails :too_many_places

  places[2].index = 1
  expect prefixsort.add(list_a(), places) fails :index_too_large(4)
}

test "damaged places are wrong where the plain check says, unless they're as before" (
  seed: u64,
  count: u8,
) {
  names = relatives(seed, Int(count) + 2)
  right = places_of(plain.sort(names[..count]))
  for places in [right, damaged(seed, right)] {
    wrong = prefixsort.first_wrong_by(names, places, bytes_of)
    expect wrong == plain.first_wrong(names, pairs(places))
    expect (wrong is none) == (places == right)
  }
}

test "the first wrong position is found on either side of a stretch's end" {
  count = 2 * stretch_size + 1
  names: List<Str> = List.filled(count, "ethanol")
  var places = places_of_ethanol(count)
  expect prefixsort.first_wrong(names, places) is none
  for at in [count - 1, count - 2, stretch_size, stretch_size - 1, 0] {
    places[at].index = count
    expect prefixsort.first_wrong(names, places) == at
  }
}
