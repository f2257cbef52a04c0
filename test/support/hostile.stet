// Invents names that are built to take the most memory.

import random
import ../../sampling
import ../../sizes { block_size_for }

// Each name begins with its family's number. The names that a sort samples are just those numbers,
// so each family is a bucket.
pub data Recipe {
  count: Size,
  families: Size,
  in_order: Int,  // The percentage of names that lie with their family, which makes long pieces.
  nested: Int,    // How many in a thousand look alike to the cache for yet another turn.
  tailed: Int,    // How many in a thousand have a tail.
  tail: Size,     // Its length, in groups of four bytes.
}

const most_turns = 40

// Returns each name on a line of its own. They defeat the sample of a sort of each of these sizes.
pub fn lines(recipe: Recipe, sizes: [Size]) -> Text {
  sample = sizes.flat_map(size => sampling.first_sample(size, block_size_for(size)))
  var picks = sample.sorted()
  picks.dedup()

  // The text gets all its room at once. If it grew, that would raise the peak, and leave freed
  // memory for the sort to use unseen.
  var text = "", rng = random.new(1), sampled = 0
  text.reserve(recipe.count * (10 + 2 * most_turns + 4 * recipe.tail))
  for index in 0..recipe.count {
    if picks.get(sampled) == index {
      text.add((sampled % recipe.families).zero_pad(3))
      sampled += 1
    } else {
      add_name(recipe, index, edit rng, edit text)
    }

    text.push('\n')
  }

  text
}

// Splits that text into its `count` names. This list gets all its room at once too.
pub fn names_in(text: Str, count: Size) -> List<Str> {
  var names = List<Str>()
  names.reserve(count)
  for name in text.words() { names.push(name) }
  names
}

fn add_name(recipe: Recipe, index: Size, edit rng: random.Rng, edit text: Text) {
  family = if rng.below(100) < recipe.in_order {
    index * recipe.families / recipe.count
  } else {
    rng.below(recipe.families)
  }

  text.add(family.zero_pad(3))
  for _ in 0..most_turns {
    if rng.below(1000) >= recipe.nested { break }
    text.add("C\u{0}")
  }

  text.add_int(rng.below(1_000_000))
  if rng.below(1000) < recipe.tailed {
    for _ in 0..recipe.tail { text.add("-CH2") }
  }
}
