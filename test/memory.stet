// Checks the memory that each core takes, on the kinds of names and buckets that need the most. A
// peak never falls, so each list is sorted in a process of its own.

import random
import ../sampling
import ../sizes { block_size_for }
import ./support/checks
import ./support/children

type Shape =
  | few_long  // One name in a thousand is long, which is enough to need every plane of the cache.
  | nested    // The same, but most look alike to the cache, so the lanes get turn after turn.
  | all_long

type Buckets =
  | even
  | crowded  // Just under the size at which the splitters are chosen again.
  | single   // Far over it.

const crowded_size = 53_000

// It takes ten million names for each cache to be used for several buckets, of uneven sizes.
table count_for(shape: Shape, buckets: Buckets) -> Size {
  :all_long | _     => 500_000
  :nested   | :even => 10_000_000
  _         | _     => 3_000_000
}

fn main() {
  loads = Shape.all.flat_map(shape => Buckets.all.map(buckets => (shape, buckets)))
  if children.own_number() is some(number) {
    (shape, buckets) = loads[number]
    return measure(shape, buckets)
  }

  children.run(core_counts: List.filled(loads.size, none))
}

// The lists get all their room at once. One that grew would raise the peak, and leave freed memory
// for the sort to use unseen.
fn measure(shape: Shape, buckets: Buckets) {
  (count, room_per_name) = (count_for(shape, buckets), if shape is :all_long { 320 } else { 32 })
  var text = ""
  text.reserve(count * room_per_name)
  add_lines(shape, buckets, count, edit text)

  var names = List<Str>()
  names.reserve(count)
  for name in text.words() { names.push(name) }
  checks.check_sort("{shape.name} in {buckets.name} buckets", names)
}

// Each name begins with its family's number. If the sampled names are just those numbers, each
// family is a bucket.
fn add_lines(shape: Shape, buckets: Buckets, count: Size, edit text: Text) {
  family_count = if buckets is :single { 1 } else { count.ceil_div(crowded_size) }
  sample = sampling.first_sample(count, block_size_for(count))
  var rng = random.new(1), sampled = 0
  for index in 0..count {
    if buckets is not :even and sample.get(sampled) == index {
      text.add((sampled % family_count).zero_pad(3))
      sampled += 1
    } else {
      text.add(rng.below(family_count).zero_pad(3))
      add_rest(shape, edit rng, edit text)
    }

    text.push('\n')
  }
}

fn add_rest(shape: Shape, edit rng: random.Rng, edit text: Text) {
  while shape is :nested and rng.below(100) < 73 { text.add("C\u{0}") }
  text.add_int(rng.below(1_000_000))
  if shape is :all_long or rng.below(1000) == 0 { text.add("-CH2".repeat(70)) }
}
