import ./helpers { Compound, name_of, pairs, relatives, short_lists }
import ./plain

fn agrees_with_plain(names: [List<u8>]) -> Bool {
  pairs(sort_by(names, helpers.bytes_of)) == plain.sort(names)
}

test "names come back in order, each with what it shares with the one before" {
  places = sort(["2-methylpentane", "2-methylbutane", "ethanol", "2-methylbutanal"])
  expect pairs(places) == [(3, 0), (1, 13), (0, 8), (2, 0)]
}

test "no names, and one name" {
  expect sort([]).is_empty()
  expect pairs(sort([each("", "ethanol")])) == [(0, 0)]
}

test "empty names, duplicates and prefixes are all kept, and equal ones stay in order" {
  places = sort(["ethyl", "", "eth", "ethyl", "", "ethylene", "eth"])
  expect pairs(places) == [(1, 0), (4, 0), (2, 0), (6, 3), (0, 3), (3, 5), (5, 5)]
}

test "a zero byte isn't the end of a name" {
  names: List<List<u8>> = [[7, 0, 0], [7], [7, 0], [0], []]
  expect pairs(sort_by(names, helpers.bytes_of)) == [(4, 0), (3, 0), (1, 0), (2, 1), (0, 2)]
}

test "text is compared by its bytes, so a shared length can end inside a character" {
  expect pairs(sort(["β-pinene", "α-pinene", "pinene", "Pinene"]))
    == [(3, 0), (2, 0), (1, 0), (0, 1)]
}

test "a shared length can be longer than 16 bits hold" {
  stem = "CH2-".repeat(20_000)
  names = [stem + "OH", stem + "NH2", stem]
  expect pairs(sort_by(names, name => name.bytes)) == [(2, 0), (1, 80_000), (0, 80_000)]
}

test "records are sorted by a field" {
  shelf = [Compound { name: "toluene", grams: 5 }, Compound { name: "thymol", grams: 9 }]
  expect pairs(sort_by(shelf, name_of)) == [(1, 0), (0, 1)]
}

test "spans of one buffer are sorted where they lie" {
  text = "ethyleneethanol"
  spans = [(0, 8), (8, 15), (0, 5)]
  expect pairs(sort_by(spans, ((start, end)) => text.bytes[start..end])) == [(1, 0), (2, 3), (0, 5)]
}

test "every list of five short names agrees with the plain sort" {
  for names in short_lists(5) { expect agrees_with_plain(names) }
}

test "any names agree with the plain sort" (names: List<List<u8>>) {
  expect agrees_with_plain(names)
}

test "any texts agree with the plain sort of their bytes" (texts: List<Text>) {
  expect pairs(sort(texts.map(text => text[..]))) == plain.sort(texts.map(text => copy text.bytes))
}

test "closely related names agree with the plain sort" (seed: u64, count: u8) {
  expect agrees_with_plain(relatives(seed, count))
}

// The plain sort would take too long on these, so the standard one gives the order.
fn expect_standard_order(names: [List<u8>]) {
  expect pairs(sort_by(names, helpers.bytes_of)) == plain.standard_sort(names)
}

test "lists on both sides of the size of a bucket agree with the standard sort" {
  count = each(21_504, 21_505)
  expect_standard_order(List.filled_by(count, at => "{at * 7919 % 5000}".into_bytes()))
}

test "enough related names to fill the lanes agree with the standard sort" (seed: u64, stem: u8) {
  stems = [List.filled(stem, u8('C')), List.filled(2 * Int(stem), u8('C'))]
  expect_standard_order(relatives(seed, 500).map(name => stems[name.size % 2] + name))
}
