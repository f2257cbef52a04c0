import random
import ./helpers {
  Reader, Reads, bytes_of, damaged, even_numbers, has_each_index, high_names, list_a, list_b, noted,
  number_in, pairs, places_of, places_of_a, places_of_ethanol, places_of_numbers, relatives,
  short_lists, short_names,
}
import ./plain

fn respelled(take names: List<Str>, index: Size, name: Str) -> List<Str> {
  names[index] = name
  names
}

// Corrects one name of the small catalogue.
fn corrected(index: Size, name: Str) -> List<(Int, Int)> {
  pairs(prefixsort.correct(respelled(list_a(), index, name), places_of_a(), index))
}

test "a corrected name moves later, and a lookup finds it there" {
  names = respelled(list_a(), 1, "ethyne")
  places = prefixsort.correct(names, places_of_a(), 1)
  expect pairs(places) == [(2, 0), (5, 0), (0, 3), (3, 7), (1, 3), (4, 0)]
  found = prefixsort.find(names, places, "ethyne")
  expect (found.range.start, found.range.end, found.matched) == (4, 5, 6)
}

test "the last name can move earlier, and the first can become the last" {
  expect corrected(4, "butane") == [(2, 0), (4, 0), (5, 0), (1, 3), (0, 5), (3, 7)]
  expect corrected(2, "propane") == [(5, 0), (1, 3), (0, 5), (3, 7), (4, 0), (2, 0)]
}

test "a name can stay where it was, and stop being a duplicate" {
  names = respelled(list_a(), 0, "ethanoic")
  places = prefixsort.correct(names, places_of_a(), 0)
  expect pairs(places) == [(2, 0), (5, 0), (1, 3), (0, 5), (3, 6), (4, 0)]
  expect prefixsort.duplicates(names, places).is_empty()
}

test "reporting a name that hasn't changed changes nothing, even if it's a duplicate" {
  expect prefixsort.correct(list_a(), places_of_a(), each(0..6)) == places_of_a()
}

test "a name goes before or after its new equals, by its index" {
  expect corrected(0, "methane") == [(2, 0), (5, 0), (1, 3), (3, 5), (0, 0), (4, 7)]
  expect corrected(4, "ethanol") == [(2, 0), (5, 0), (1, 3), (0, 5), (3, 7), (4, 7)]
}

test "a name goes between its new equals, and is listed with them as a duplicate" {
  names = respelled(list_a(), 1, "ethanol")
  places = prefixsort.correct(names, places_of_a(), 1)
  expect pairs(places) == [(2, 0), (5, 0), (0, 3), (1, 7), (3, 7), (4, 0)]
  expect prefixsort.duplicates(names, places) == [prefixsort.Range { start: 2, end: 5 }]
}

test "a batch stays unadded, and can be added afterwards" {
  names = respelled(list_b(), 5, "meth")
  places = prefixsort.correct(names, places_of_a(), 5)
  expect pairs(places) == [(2, 0), (1, 0), (0, 5), (3, 7), (5, 0), (4, 4)]
  expect pairs(prefixsort.add(names, places))
    == [(2, 0), (8, 0), (7, 0), (1, 5), (0, 5), (3, 7), (6, 7), (5, 0), (4, 4), (9, 6)]
}

test "a corrected name can have any bytes" {
  var names = high_names()
  places = prefixsort.sort_by(names, bytes_of)
  names[4] = [0xFF, 0, 0]
  expect pairs(prefixsort.correct_by(names, places, 4, bytes_of))
    == [(2, 0), (0, 0), (3, 1), (4, 2), (1, 1)]
}

test "correcting refuses an edited index that the places don't cover, and says so" {
  expect prefixsort.correct(
    list_b(),
    places_of_a(),
    each(6, 10, 1 << 56),
  ) fails :edited_index_too_large
  expect prefixsort.correct(list_a(), [], 0) fails :edited_index_too_large
  expect "{Refusal.edited_index_too_large}" == "the edited index isn't below the number of places"
}

test "correcting refuses the places that adding refuses" {
  expect prefixsort.correct(list_a()[..5], places_of_a(), 1) fails :too_many_places

  names = each(list_a(), list_b())
  var places = places_of_a()
  places[5].index = 6
  expect prefixsort.correct(names, places, 1) fails :index_too_large(5)
  places[5].index = 3
  expect prefixsort.correct(names, places, 1) fails :index_repeated(5)
}

test "every correction of every list of up to four short names agrees with the plain sort" {
  count = each(1..=4)
  for before in short_lists(count) {
    places = places_of(plain.sort(before))
    for edited in 0..count {
      var names = copy before
      for name in short_names {
        names[edited] = name
        expect pairs(prefixsort.correct_by(names, places, edited, bytes_of)) == plain.sort(names)
      }
    }
  }
}

test "corrections that are reported in turn give what one sort gives" (seed: u64, last: u8) {
  count = Int(last) + 1
  spellings = relatives(seed, count + 20)
  var names = copy spellings, places = places_of(plain.sort(spellings[..count]))
  var rng = random.new(seed)
  for spelling in spellings[count..] {
    edited = rng.below(count)
    names[edited] = spelling
    places = prefixsort.correct_by(names, places, edited, bytes_of)
    expect pairs(places) == plain.standard_sort(names[..count])
  }
}

fn unedited(places: [Place], edited: Size) -> List<Size> {
  places.map(place => place.index).filter(index => index != edited)
}

test "with damaged places, correcting refuses or moves just one name" (seed: u64, count: u8) {
  names = relatives(seed, count)
  places = damaged(seed, places_of(plain.standard_sort(names)))
  for edited in 0..min(names.size, 20) {
    moved = prefixsort.correct_by(names, places, edited, bytes_of) catch refusal {
      expect (refusal is :out_of_order) == has_each_index(places, count)
      continue
    }

    expect has_each_index(places, count) and has_each_index(moved, count)
    expect unedited(moved, edited) == unedited(places, edited)
  }
}

test "a correction reads none of the batch" with Reads = Reader {} {
  edited = each(0..6)
  names = respelled(list_b(), edited, "methanol")
  items = List.filled_by(names.size, index => index)
  _ = prefixsort.correct_by(items, places_of_a(), edited, index => noted(index, names[index]))
  expect Reads.note.calls.size > 0 and Reads.note.calls.all(call => call.args.index < 6)
}

// Corrects one name in a list whose other names are all "ethanol".
fn correct_among_ethanol(places: [Place], edited: Size, name: Str) -> List<Place> {
  items = List.filled_by(places.size, index => index)
  prefixsort.correct_by(items, places, edited, index => {
    noted(index, if index == edited { name } else { "ethanol" })
  })
}

test "a name leaves ten million equals, and rejoins them, in at most 100 reads each"
    with Reads = Reader {} {
  (count, edited) = (10_000_000, 5_000_000)
  places = correct_among_ethanol(places_of_ethanol(count), edited, "ethanal")
  reads = Reads.note.calls.size
  expect 0 < reads <= 100
  expect places.size == count and pairs(places[..2]) == [(edited, 0), (0, 5)]
  for at in 2..count {
    expect places[at] == Place { index: if at <= edited { at - 1 } else { at }, shared: 7 }
  }

  expect correct_among_ethanol(places, edited, "ethanol") == places_of_ethanol(count)
  expect 0 < Reads.note.calls.size - reads <= 100
}

test "a name moves past nine million different ones in at most 100 reads" with Reads = Reader {} {
  count = 10_000_000
  var bytes = even_numbers(count)
  places = places_of_numbers(bytes)
  for at, byte in u32(18_000_001).be_bytes() { bytes[at] = byte }

  items = List.filled_by(count, index => index)
  moved = prefixsort.correct_by(items, places, 0, index => noted(index, number_in(bytes, index)))
  expect 0 < Reads.note.calls.size <= 100
  expect moved[9_000_000] == Place { index: 0, shared: 3 }
}
