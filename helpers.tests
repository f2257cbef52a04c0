// What the tests of several modules share.

import random
import ./plain
import ./prefixsort { Place }

// Small blocks give a short list the many pieces and buckets of a long one.
pub type SmallSize = Int where 1 <= it <= 40

// The `name_of` for names that are lists of bytes.
pub fn bytes_of(name: List<u8>) -> [u8] { name[..] }

pub fn pairs(places: [Place]) -> List<(Int, Int)> {
  places.map(place => (place.index, place.shared))
}

pub fn places_of(given: [(Int, Int)]) -> List<Place> {
  given.map(((index, shared)) => Place { index, shared })
}

pub fn has_each_index(places: [Place], count: Size) -> Bool {
  places.map(place => Int(place.index)).sorted() == List.filled_by(count, index => Int(index))
}

// A small catalogue, its places, and the same names with a batch after them.
pub fn list_a() -> List<Str> { ["ethanol", "ethane", "", "ethanol", "methane", "eth"] }

pub fn places_of_a() -> List<Place> { places_of([(2, 0), (5, 0), (1, 3), (0, 5), (3, 7), (4, 0)]) }

pub fn list_b() -> List<Str> { list_a() + ["ethanol", "ethanal", "", "methanol"] }

// Names at the top of the order, of which some are prefixes of others.
pub fn high_names() -> List<List<u8>> { [[0xFF], [0xFF, 0xFF], [0xFE, 0xFF], [0xFF, 0], [0xFE]] }

pub const short_names: List<List<u8>> = [[], [0], [255], [0, 0], [0, 255], [0, 0, 0]]

// Returns every list of `count` of the short names.
pub fn short_lists(count: Size) -> List<List<List<u8>>> {
  choices = short_names.size
  List.filled_by(choices.pow(count), number => {
    List.filled_by(count, at => short_names[number / choices.pow(at) % choices])
  })
}

// A record that's sorted by one of its fields.
pub data Compound { name: Text, grams: Int = 1 }

pub fn name_of(compound: Compound) -> [u8] { compound.name.bytes }

// Makes a few changes of the kinds that saved places could suffer. Now and then they cancel out.
pub fn damaged(seed: u64, take places: List<Place>) -> List<Place> {
  if places.is_empty() { return places }

  var rng = random.new(seed)
  for _ in 0..=rng.below(3) {
    at = rng.below(places.size)
    match rng.below(8) {
      0 => places[at].index = rng.below(places.size + 2)
      1 => places[at].index = 1 << 56
      2 => places[at].shared = rng.below(places[at].shared + 3)
      3 => places[at].shared = 1 << 56
      4 => places.swap(at, max(at - 1, 0))
      5 => rng.shuffle(edit places[at..])
      else => places.swap(at, rng.below(places.size))
    }
  }

  places
}

// A `name_of` can't change anything, so the tests count its calls by way of this port.
pub port Reads {
  note(index: Int) pure
}

pub data Reader {}

pub Reader is Reads {
  fn note(self, _index: Int) {}
}

// Returns the name, and notes that the item at `index` was read.
pub fn noted(index: Int, name: [u8]) -> [u8] {
  Reads.note(index)
  name
}

// The places of a list in which every name is "ethanol".
pub fn places_of_ethanol(count: Size) -> List<Place> {
  List.filled_by(count, index => Place { index, shared: if index == 0 { 0 } else { 7 } })
}

// Many different names in one buffer, in order. Each is the four bytes of an even number.
pub fn even_numbers(count: Size) -> List<u8> {
  var buffer = List<u8>()
  for index in 0..count { buffer.put_be32(u32(2 * index)) }
  buffer
}

pub fn number_in(buffer: [u8], index: Int) -> [u8] { buffer[4 * index..4 * index + 4] }

// The places of numbers that are in order already.
pub fn places_of_numbers(buffer: [u8]) -> List<Place> {
  List.filled_by(buffer.size / 4, index => {
    before = if index == 0 { buffer[..0] } else { number_in(buffer, index - 1) }
    Place { index, shared: plain.shared(before, number_in(buffer, index)) }
  })
}

// Each name is a prefix of an earlier one, with a few bytes added or changed. So there are many
// empty names, duplicates, prefixes and long matches. The bytes include both extremes, and both
// sides of the sign bit.
pub fn relatives(seed: u64, count: Size) -> List<List<u8>> {
  var rng = random.new(seed)
  first = List.filled_by(rng.below(140), _ => any_byte(edit rng))
  var names = List<List<u8>>()
  for _ in 0..count {
    var name = rng.choice(names) else first
    match rng.below(8) {
      0 => name.clear()
      1 => name = first
      2 => name.truncate(rng.below(name.size + 1))
      3 | 4 => for _ in 0..=rng.below(3) { name.push(any_byte(edit rng)) }
      5 | 6 => if name.size > 0 { name[rng.below(name.size)] = any_byte(edit rng) }
      else => {}
    }

    names.push(name)
  }

  names
}

const bytes: [u8; 6] = [0, 1, 127, 128, 254, 255]

fn any_byte(edit rng: random.Rng) -> u8 { bytes[rng.below(bytes.size)] }
