// Changes a list as README.md's rule says to, and checks that the places stay right.

import random
import ./helpers { Compound, bytes_of, list_a, name_of, pairs, places_of_a, relatives }
import ./plain
import ./prefixsort { Found, Range }

test "after a duplicate is removed, the check notices, and sorting again gives right answers" {
  var names = list_a(), places = places_of_a()
  expect prefixsort.duplicates(names, places) == [Range { start: 3, end: 5 }]
  expect places[4].index == 3
  names.remove(3)
  expect prefixsort.first_wrong(names, places) fails :too_many_places
  names.push("propane")
  expect prefixsort.first_wrong(names, places) == 2

  places = prefixsort.sort(names)
  expect pairs(places) == [(2, 0), (4, 0), (1, 3), (0, 5), (3, 0), (5, 0)]
  expect prefixsort.find(names, places, "methane")
    == Found { range: Range { start: 4, end: 5 }, matched: 7 }
  expect prefixsort.duplicates(names, places).is_empty()
}

test "the place at a lookup's position has the index to correct" {
  var names = list_a(), places = places_of_a()
  expect prefixsort.find(names, places, "ethane").range == Range { start: 2, end: 3 }
  expect places[2].index == 1

  names[1] = "propane"
  places = prefixsort.correct(names, places, 1)
  expect pairs(places) == [(2, 0), (5, 0), (0, 3), (3, 7), (4, 0), (1, 0)]
  expect prefixsort.find(names, places, "propane")
    == Found { range: Range { start: 5, end: 6 }, matched: 7 }
}

test "a batch that's added after a correction goes where it belongs" {
  texts = List.filled_by(32, at => "C{10 + at}")
  var names = texts.map(text => text[..]), places = prefixsort.sort(names)
  names[16] = "C99"
  places = prefixsort.correct(names, places, 16)
  names.push("C40")
  places = prefixsort.add(names, places)

  range = prefixsort.find(names, places, "C40").range
  expect range == Range { start: 29, end: 31 }
  expect (places[29].index, places[30].index) == (30, 32)
  expect prefixsort.duplicates(names, places) == [range]
  expect prefixsort.first_wrong(names, places) is none
}

test "an edit can leave the places right, or leave just a length wrong" {
  var names = list_a()
  names[4] = "propane"
  expect prefixsort.first_wrong(names, places_of_a()) is none

  names[4] = "ethyne"
  expect prefixsort.first_wrong(names, places_of_a()) == 5
  expect pairs(prefixsort.correct(names, places_of_a(), 4))
    == [(2, 0), (5, 0), (1, 3), (0, 5), (3, 7), (4, 3)]
}

test "a catalogue can be kept of records" {
  var shelf: List<Compound> = [Compound { name: "toluene" }, Compound { name: "thymol" }]
  var places = prefixsort.sort_by(shelf, name_of)
  shelf.push(Compound { name: "toluene" })
  places = prefixsort.add_by(shelf, places, name_of)
  expect pairs(places) == [(1, 0), (0, 1), (2, 7)]

  shelf[1].name = "toluene"
  places = prefixsort.correct_by(shelf, places, 1, name_of)
  expect pairs(places) == [(0, 0), (1, 7), (2, 7)]
  expect prefixsort.duplicates_by(shelf, places, name_of) == [Range { start: 0, end: 3 }]
}

type Step = append | add | respell | remove | insert | reorder

// The list is long enough for a few new names to be inserted, and not sorted afresh.
test "changes that follow the rule always leave the places that one sort gives" (
  seed: u64,
  steps: List<Step>,
) {
  spellings = relatives(seed, 100)
  var rng = random.new(seed), names = copy spellings[..50]
  var places = prefixsort.sort_by(names, bytes_of)
  for step in steps {
    name = spellings[rng.below(spellings.size)]
    index = rng.below(names.size)
    match step {
      :append => names.push(name)
      :add => places = prefixsort.add_by(names, places, bytes_of)
      :respell => names[index] = name
      :remove => if names.size > 1 { names.remove(index) }
      :insert => names.insert(index, name)
      :reorder => rng.shuffle(edit names[index..])
    }

    // A change to the batch alone needs no request.
    if index < places.size {
      match step {
        :append | :add => {}
        :respell => places = prefixsort.correct_by(names, places, index, bytes_of)
        :remove | :insert | :reorder => places = prefixsort.sort_by(names, bytes_of)
      }
    }

    expect pairs(places) == plain.standard_sort(names[..places.size])
    expect prefixsort.first_wrong_by(names, places, bytes_of) is none
  }
}
