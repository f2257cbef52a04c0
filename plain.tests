// The plain version that the tests compare with. It's written from the spec's words, a byte at a
// time, and calls nothing in the package.

// Returns each name's index and shared length, by an insertion sort.
pub fn sort(names: [List<u8>]) -> List<(Int, Int)> {
  var order = List<Int>()
  for index, name in names {
    var at = order.size
    while at > 0 and is_less(name, names[order[at - 1]]) { at -= 1 }
    order.insert(at, index)
  }

  with_shared(names, order)
}

// The same, by the standard sort, for lists that would take the insertion sort too long.
pub fn standard_sort(names: [List<u8>]) -> List<(Int, Int)> {
  with_shared(names, List.filled_by(names.size, at => at).sorted_by(at => names[at][..]))
}

fn with_shared(names: [List<u8>], order: [Int]) -> List<(Int, Int)> {
  List.filled_by(order.size, at => {
    (order[at], if at == 0 { 0 } else { shared(names[order[at - 1]], names[order[at]]) })
  })
}

fn is_less(a: [u8], b: [u8]) -> Bool {
  for at in 0..min(a.size, b.size) {
    if a[at] != b[at] { return a[at] < b[at] }
  }

  a.size < b.size
}

pub fn shared(a: [u8], b: [u8]) -> Int {
  var count = 0
  while count < a.size and count < b.size and a[count] == b[count] { count += 1 }
  count
}

pub fn first_wrong(names: [List<u8>], places: [(Int, Int)]) -> Int? {
  for at, (index, length) in places {
    if index >= places.size { return at }
    if at == 0 {
      if length != 0 { return at }
    } else {
      before = places[at - 1].0
      (a, b) = (names[before], names[index])
      if not (is_less(a, b) or (a == b and before < index)) or length != shared(a, b) { return at }
    }
  }

  none
}

// Each lookup returns its range's start and end, and the bytes matched. The names needn't be
// sorted.
pub fn find(names: [List<u8>], query: [u8]) -> (Int, Int, Int) {
  found(names, query, names.count(name => name[..] == query))
}

pub fn find_prefix(names: [List<u8>], prefix: [u8]) -> (Int, Int, Int) {
  found(names, prefix, names.count(name => shared(name, prefix) == prefix.size))
}

fn found(names: [List<u8>], query: [u8], count: Int) -> (Int, Int, Int) {
  start = names.count(name => is_less(name, query))
  (start, start + count, names.map(name => shared(name, query)).max() else 0)
}

// Returns the start and end of each repeated name's range.
pub fn duplicates(names: [List<u8>]) -> List<(Int, Int)> {
  var ranges = List<(Int, Int)>()
  for name in names {
    (start, end, _) = find(names, name)
    if end - start > 1 { ranges.push_unique((start, end)) }
  }

  ranges.sorted()
}
