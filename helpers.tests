// What the tests of several modules share.

import random
import ./prefixsort { Place }

pub fn pairs(places: [Place]) -> List<(Int, Int)> {
  places.map(place => (place.index, place.shared))
}

// Each name is a prefix of an earlier one, with a few bytes added or changed. So there are many
// empty names, duplicates, prefixes and long matches. The bytes include both extremes, and both
// sides of the sign bit.
pub fn relatives(seed: u64, count: Size) -> List<List<u8>> {
  var rng = random.new(seed)
  first = List.filled_by(rng.below(140), _ => any_byte(edit rng))
  var names = List<List<u8>>()
  for _ in 0..count {
    var name = rng.choice(names) else first
    match rng.below(8) {
      0 => name.clear()
      1 => name = first
      2 => name.truncate(rng.below(name.size + 1))
      3 | 4 => for _ in 0..=rng.below(3) { name.push(any_byte(edit rng)) }
      5 | 6 => if name.size > 0 { name[rng.below(name.size)] = any_byte(edit rng) }
      else => {}
    }

    names.push(name)
  }

  names
}

const bytes: [u8; 6] = [0, 1, 127, 128, 254, 255]

fn any_byte(edit rng: random.Rng) -> u8 { bytes[rng.below(bytes.size)] }
