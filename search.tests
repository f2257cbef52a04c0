import ./helpers {
  Reader, Reads, bytes_of, damaged, high_names, list_a, list_b, noted, places_of, places_of_a,
  places_of_ethanol, relatives,
}
import ./plain
import ./prefixsort { find, find_by, find_prefix, find_prefix_by }

fn numbers(found: Found) -> (Int, Int, Int) { (found.range.start, found.range.end, found.matched) }

test "a name gives its range, or where it would go, and the batch is left out" {
  (names, places) = (each(list_a(), list_b()), places_of_a())
  expect numbers(find(names, places, "ethanol")) == (3, 5, 7)
  expect numbers(find(names, places, "ethan")) == (2, 2, 5)
  expect numbers(find(names, places, "ethanoic")) == (3, 3, 6)
  expect numbers(find(names, places, "")) == (0, 1, 0)
  expect numbers(find(names, places, "propane")) == (6, 6, 0)
  expect numbers(find(names, places, "methanol")) == (6, 6, 6)
}

test "nothing is found in an empty list" {
  expect numbers(find([], [], "eth")) == (0, 0, 0)
  expect numbers(find_prefix([], [], each("", "eth"))) == (0, 0, 0)
}

test "with no places, every name is in the batch, so none is found" {
  expect numbers(find(list_a(), [], "ethanol")) == (0, 0, 0)
}

test "a match can end inside a character" {
  names = ["β-pinene", "α-pinene", "pinene"]
  places = prefixsort.sort(names)
  expect places == places_of([(2, 0), (1, 0), (0, 1)])
  expect numbers(find(names, places, "γ-pinene")) == (3, 3, 1)
  expect numbers(find_prefix(names, places, [0xCE])) == (1, 3, 1)
}

test "a prefix gives the names that begin with it" {
  (names, places) = (each(list_a(), list_b()), places_of_a())
  expect numbers(find_prefix(names, places, "eth")) == (1, 5, 3)
  expect numbers(find_prefix(names, places, "ethan")) == (2, 5, 5)
  expect numbers(find_prefix(names, places, "")) == (0, 6, 0)
  expect numbers(find_prefix(names, places, "ethanols")) == (5, 5, 7)
}

test "a prefix can end in the greatest byte, or in a zero" {
  names = high_names()
  places = prefixsort.sort_by(names, bytes_of)
  expect numbers(find_prefix_by(names, places, [0xFF], bytes_of)) == (2, 5, 1)
  expect numbers(find_prefix_by(names, places, [0xFE, 0xFF], bytes_of)) == (1, 2, 2)
  expect numbers(find_prefix_by(names, places, [0xFF, 0], bytes_of)) == (3, 4, 2)
}

test "a lookup refuses more places than names" {
  expect find(list_a()[..5], places_of_a(), "eth") fails :too_many_places
  expect find_prefix(list_a()[..5], places_of_a(), each("", "eth")) fails :too_many_places
}

test "a lookup refuses an index that would lead it into the batch" {
  var places = places_of_a()
  places[5].index = 6
  expect find(list_b(), places, "methane") fails :index_too_large(5)
}

test "a lookup refuses a name that's too short to lie between its neighbours" {
  var names = ["ethanal", "ethane", "ethanol", "ethene", "ethyl", "ethyne"]
  places = prefixsort.sort(names)
  names[2] = "e"
  expect find(names, places, "ethanol") fails :out_of_order
}

test "a search can end among equal names, where an index belongs" {
  (index, expected) = each(
    (0, Gap { at: 3, shared_before: 5, shared_after: 7 }),
    (2, Gap { at: 4, shared_before: 7, shared_after: 7 }),
    (4, Gap { at: 5, shared_before: 7, shared_after: 0 }),
  )

  edge = Edge.own_index(index)
  expect find_gap(list_a(), name => name.bytes, places_of_a(), "ethanol", edge) == expected
}

test "lookups agree with the plain ones" (seed: u64, count: u8) {
  names = relatives(seed, Int(count) + 10)
  places = places_of(plain.sort(names[..count]))
  for query in names.last_items(20) {
    expect numbers(find_by(names, places, query, bytes_of)) == plain.find(names[..count], query)
    expect numbers(find_prefix_by(names, places, query, bytes_of))
      == plain.find_prefix(names[..count], query)
  }
}

test "with damaged places, a lookup refuses or gives a range of them" (seed: u64, count: u8) {
  names = relatives(seed, count)
  places = damaged(seed, places_of(plain.sort(names)))
  for query in names {
    for end in [Edge.end_of_name, :end_of_prefix] {
      found = look_up(names, bytes_of, places, query, end) catch _ { continue }
      expect found.range.start <= found.range.end <= places.size and found.matched <= query.size
    }
  }
}

test "a lookup in ten million names reads at most 100, even if they all match"
    with Reads = Reader {} {
  count = 10_000_100
  (items, places) = (List.filled_by(count, index => index), places_of_ethanol(count))
  expect numbers(find_by(items, places, "ethanol", index => noted(index, "ethanol")))
    == (0, count, 7)
  reads = Reads.note.calls.size
  expect 0 < reads <= 100
  expect numbers(find_prefix_by(items, places, "eth", index => noted(index, "ethanol")))
    == (0, count, 3)
  expect 0 < Reads.note.calls.size - reads <= 100
}
