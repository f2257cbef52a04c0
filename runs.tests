// These tests give a merge keys that don't fit the text, to show which bytes it leaves unread.

fn entry(name: Str, shared: Size, index: Size) -> Entry {
  Entry { key: key_at(name, shared), index }
}

const hidden = [0, 1, 2]

fn no_text(_item: Int) -> [u8] { panic("the keys should have been enough") }

test "keys that differ settle a merge with no text at all" {
  entries = [entry("bromo", 0, 0), entry("methyl", 0, 1), entry("ethyl", 0, 2)]
  var out = [entries[0]; 3]
  merge(hidden, no_text, entries[..2], entries[2..], edit out)
  expect out == [entries[0], entries[2], entries[1]]
}

test "the name that shares more with the last one written goes first, with no text at all" {
  left = [entry("meth", 0, 0), entry("methyl", 4, 1)]
  right = [entry("mono", 1, 2)]
  var out = [left[0]; 2]
  merge(hidden, no_text, right, left[1..], edit out)
  expect out == [left[1], right[0]]
}

test "two copies of the last name written keep their order, with no text at all" {
  (left, right) = (entry("ethyl", 5, 0), entry("ethyl", 5, 1))
  var out = [right; 2]
  merge(hidden, no_text, [left], [right], edit out)
  expect out == [left, right]
  merge(hidden, no_text, [right], [left], edit out)
  expect out == [left, right]
}

test "a tie resumes just past the shared bytes and the cached one" {
  (left, right) = (entry("methyl", 2, 0), entry("methoxy", 2, 1))
  var out = [left; 2]
  names = ["AAAhyl", "ZZZhoxy"]
  merge(names, name => name.bytes, [left], [right], edit out)
  expect out == [right, entry("methyl", 4, 0)]
}

test "a mark's rank counts the names before it, and equal ones with a smaller index" {
  names = ["ethyl", "methyl", "methyl", "methyl", "bromo", "methoxy", "propyl", "methyl"]
  run = [entry("ethyl", 0, 0), entry("methyl", 0, 1), entry("methyl", 6, 3)]
  marks = [
    entry("bromo", 0, 4),
    entry("methoxy", 0, 5),
    entry("methyl", 4, 2),
    entry("methyl", 6, 7),
    entry("propyl", 0, 6),
  ]

  expect ranks(names, name => name.bytes, run, marks) == [0, 1, 2, 3, 3]
}

test "runs of uneven sizes are merged stably, whichever is the shortest" {
  names = ["ethyl", "methyl", "methyl", "ethyl", "methoxy", "methyl"]
  long = [entry("ethyl", 0, 0), entry("methyl", 0, 1), entry("methyl", 6, 2)].list()
  others: List<List<Entry>> = [
    [entry("ethyl", 0, 3), entry("methoxy", 0, 4)],
    [entry("methyl", 0, 5)],
  ]
  merged = merge_uneven(names, name => name.bytes, others + [long])
  expect merged.map(entry => (Int(entry.index), Int(shared_length(entry.key))))
    == [(0, 0), (3, 5), (4, 0), (1, 4), (2, 6), (5, 6)]
  expect merge_uneven(hidden, no_text, []).is_empty()
}
