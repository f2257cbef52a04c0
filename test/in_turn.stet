// Checks the memory that requests take when one process makes several in turn. It uses one core,
// where the limit is tightest. A peak never falls, so each load gets a process of its own.

import exec
import ../adding { parts_per_batch }
import ../prefixsort { Place }
import ./support/checks { Fault }
import ./support/hostile { Recipe }

// A number is how many of the names the request is given.
type Request = sort(Size) | add(Size)

data Load { recipe: Recipe, requests: List<Request> }

const bytes_per_place = 16

fn loads() -> List<Load> {
  // Six crowded buckets, whose names look alike to the cache for turn after turn.
  crowded = Recipe { count: 343_200, families: 6, in_order: 40, nested: 749, long: 1, tail: 70 }

  // Just short numbers, in no order.
  plain = Recipe { count: 3_000_000, families: 1, in_order: 0, nested: 0, long: 0, tail: 0 }
  [
    Load { recipe: crowded, requests: [:sort(321_749), :add(343_200)] },
    Load { recipe: Recipe { ..crowded, count: 345_000 }, requests: [:sort(345_000)] },
    Load {
      recipe: plain,
      requests: [:sort(2_600_000), :sort(2_600_000)] + growth(1_400_000, 2_900_000),
    },
  ]
}

// Sorts `first` names, and then adds the largest batches that are inserted, up to `last`.
fn growth(first: Size, last: Size) -> List<Request> {
  var requests: List<Request> = [:sort(first)], count = first
  while count < last {
    count = min(last, count + count / (parts_per_batch - 1))
    requests.push(:add(count))
  }

  requests
}

fn main() {
  if Env.args() is [arg] {
    number = arg.to_int() else panic("the parent gives a load's number")
    return measure("load {number}", loads()[number])
  }

  var failures = 0
  for number in 0..loads().size {
    start = exec.Start {
      settings: [exec.EnvVar { name: "STET_CORES", value: "1" }],
      output: :inherit,
      error: :inherit,
    }

    if exec.run("/proc/self/exe {number}", start).code() != 0 { failures += 1 }
  }

  if failures > 0 {
    fail Fault { load: "{failures} of {loads().size}", what: "the run failed" }
  }
}

fn measure(title: Str, load: Load) {
  text = hostile.lines(load.recipe, [load.recipe.count])
  var names = List<Str>()
  names.reserve(load.recipe.count)
  for name in text.words() { names.push(name) }

  peak_before = checks.peak_memory()
  var places = List<Place>(), limit = 0, least_spare = Int.max_value()
  for request in load.requests {
    old_places = places.size * bytes_per_place
    places = match request {
      :sort(count) => prefixsort.sort(names[..count])
      :add(count) => prefixsort.add(names[..count], places)
    }

    // The peak may be that of an earlier request, which had a higher limit.
    limit = max(limit, old_places + checks.memory_limit(places.size))
    spare = limit - (checks.peak_memory() - peak_before)
    if spare < 0 {
      fail Fault { load: title, what: "{request} took {(-spare) >> 10} KiB too much" }
    }

    least_spare = min(least_spare, spare)
  }

  Console.print("{title}: {least_spare >> 10} KiB to spare")
  if checks.find_fault(names[..places.size], places) is some(what) {
    fail Fault { load: title, what }
  }
}
