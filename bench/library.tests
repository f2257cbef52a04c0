test "every order has the same names" {
  (text, enumerated) = (lines(each(Order.all), 500), lines(:enumerated, 500))
  expect text.lines().size == 500
  expect text.lines().sorted() == enumerated.lines().sorted()
}

test "some names are duplicates, and some are prefixes of others" {
  text = lines(:shuffled, 500)
  names = text.lines().sorted()
  neighbours = List.filled_by(499, at => (names[at], names[at + 1]))
  expect neighbours.any(((a, b)) => a == b)
  expect neighbours.any(((a, b)) => a != b and b.starts_with(a))
}

test "a catalogue is sorted up to its last 1%" {
  text = lines(:catalogued, 500)
  expect text.lines()[..495].is_sorted()
  expect not text.lines().is_sorted()
}
