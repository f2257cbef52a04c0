// Checks the memory that requests take when one process makes several in turn. It uses one core,
// where the limit is tightest. A peak never falls, so each load gets a process of its own.

import random
import ../adding { parts_per_batch }
import ../prefixsort { Place }
import ./support/checks { Meter }
import ./support/children
import ./support/hostile { Recipe }

// A number is how many of the names the request is given.
type Request = sort(Size) | add(Size) | correct

// The names defeat the sample of a sort of each of the `defeated` sizes.
data Load { recipe: Recipe, defeated: List<Size>, requests: List<Request> }

const drawn_count = 36

fn loads() -> List<Load> {
  // Six crowded buckets, whose names look alike to the cache for turn after turn.
  crowded = Recipe { count: 343_200, families: 6, in_order: 40, nested: 749, tailed: 1, tail: 70 }

  // Just short numbers, in no order.
  plain = Recipe { count: 3_000_000, families: 1, in_order: 0, nested: 0, tailed: 0, tail: 0 }
  [
    Load { recipe: crowded, defeated: [343_200], requests: [:sort(321_749), :add(343_200)] },
    Load {
      recipe: Recipe { ..crowded, count: 345_000 },
      defeated: [345_000],
      requests: [:sort(345_000)],
    },
    Load {
      recipe: plain,
      defeated: [],
      requests: [:sort(2_600_000), :sort(2_600_000)] + growth(1_400_000, 2_900_000),
    },
    hungriest_load(),
  ] + List.filled_by(drawn_count, seed => drawn_load(u64(seed)))
}

// The worst that a search over thousands of loads found, which README.md gives the figure for.
fn hungriest_load() -> Load {
  recipe = Recipe { count: 582_642, families: 10, in_order: 13, nested: 760, tailed: 0, tail: 0 }
  defeating_each(recipe, [
    :sort(423_125),
    :sort(421_701),
    :add(449_814),
    :add(449_915),
    :add(449_916),
    :sort(449_916),
    :sort(449_916),
    :add(479_911),
    :sort(479_911),
    :add(511_905),
    :add(546_033),
    :add(546_133),
    :sort(546_133),
    :add(582_542),
    :add(582_642),
  ])
}

fn defeating_each(recipe: Recipe, take requests: List<Request>) -> Load {
  defeated = requests.filter_map(request => match request {
    :sort(size) | :add(size) => some(size)
    :correct => none
  })

  Load { recipe, defeated, requests }
}

// Most lists are short, since a long one's spare byte for each name would hide some scratch space.
fn drawn_load(seed: u64) -> Load {
  var rng = random.new(seed)
  count = if seed % 12 == 0 {
    rng.between(1_000_000, 2_500_000)
  } else {
    rng.between(65_000, 600_000)
  }

  requests = drawn_requests(count, edit rng)
  defeating_each(drawn_recipe(count, edit rng), requests)
}

// The buckets are crowded, or else all the names are in one. Tails reach any plane of the cache.
fn drawn_recipe(count: Size, edit rng: random.Rng) -> Recipe {
  Recipe {
    count,
    families: if rng.below(6) == 0 { 1 } else { count.ceil_div(rng.between(45_000, 66_000)) },
    in_order: rng.below(101) * rng.below(2),
    nested: if rng.below(4) == 0 { rng.below(900) } else { rng.between(720, 750) },
    tailed: if rng.below(4) == 0 { 1000 } else { 1 },
    tail: 16 * rng.between(1, 4),
  }
}

// Returns requests that end with all the names. It works backward from there.
fn drawn_requests(most: Size, edit rng: random.Rng) -> List<Request> {
  var requests = List<Request>(), count = most
  for _ in 0..rng.between(2, 8) {
    match rng.below(6) {
      0 => requests.push(:correct)
      1 => {
        requests.push(:sort(count))
        count = rng.between(most / 2, most)
      }
      else => {
        // About half of these batches are inserted, and the others are sorted afresh.
        requests.push(:add(count))
        count -= rng.below(2 * count / parts_per_batch)
      }
    }
  }

  requests.push(:sort(count))
  requests.reversed()
}

// Sorts `first` names, and then adds the largest batches that are inserted, up to `last`.
fn growth(first: Size, last: Size) -> List<Request> {
  var requests: List<Request> = [:sort(first)], count = first
  while count < last {
    count = min(last, count + count / (parts_per_batch - 1))
    requests.push(:add(count))
  }

  requests
}

fn main() {
  if children.own_number() is some(number) { return measure("load {number}", loads()[number]) }
  children.run(core_counts: List.filled(loads().size, "1"), at_once: 4)
}

fn measure(title: Str, load: Load) {
  text = hostile.lines(load.recipe, load.defeated)
  var names = hostile.names_in(text, load.recipe.count)

  var meter = Meter.new(), places = List<Place>(), least_spare = Int.max_value()
  for request in load.requests {
    old_count = places.size
    places = match request {
      :sort(count) => prefixsort.sort(names[..count])
      :add(count) => prefixsort.add(names[..count], places)
      :correct => {
        edited = places[places.size - 1].index
        names[edited] = ""
        prefixsort.correct(names, places, edited)
      }
    }

    spare = meter.check("{title}, {request}", places.size, old_count)
    least_spare = min(least_spare, spare)
  }

  Console.print("{title}: {least_spare >> 10} KiB to spare")
  checks.check_places(title, names[..places.size], places)
}
