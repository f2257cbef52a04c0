// Checks the memory that each core takes, on the kinds of names and buckets that need the most.

import ../sizes { block_size_for, most_in_bucket }
import ./support/checks
import ./support/children
import ./support/hostile { Recipe }

// One wide name in a thousand is enough to need every plane of the cache, and lookalikes give the
// lanes turn after turn. The columns are those of a Recipe.
table Shape  | nested: Int | tailed: Int {
  few_wide   | 0           | 1
  lookalikes | 730         | 1
  all_wide   | 0           | 1000
}

type Buckets =
  | even
  | crowded  // Just under the size at which the splitters are chosen again.
  | single   // Far over it.

// It takes ten million names for each cache to be used for several buckets, of uneven sizes.
table count_for(shape: Shape, buckets: Buckets) -> Size {
  :all_wide   | _     => 500_000
  :lookalikes | :even => 10_000_000
  _           | _     => 3_000_000
}

// Each name's family is drawn, so this leaves 1.4% for those that come out larger than the rest.
fn crowded_size(count: Size) -> Size { most_in_bucket(block_size_for(count)) * 986 / 1000 }

fn main() {
  loads = Shape.all.flat_map(shape => Buckets.all.map(buckets => (shape, buckets)))
  if children.own_number() is some(number) {
    (shape, buckets) = loads[number]
    return measure(shape, buckets)
  }

  children.run(core_counts: List.filled(loads.size, none))
}

fn measure(shape: Shape, buckets: Buckets) {
  count = count_for(shape, buckets)
  recipe = Recipe {
    count,
    families: if buckets is :single { 1 } else { count.ceil_div(crowded_size(count)) },
    in_order: 0,
    nested: shape.nested,
    tailed: shape.tailed,
    tail: 70,
  }

  text = hostile.lines(recipe, if buckets is :even { [] } else { [count] })
  checks.check_sort("{shape.name} in {buckets.name} buckets", hostile.names_in(text, count))
}
