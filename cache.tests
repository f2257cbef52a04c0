// Reads a name back a byte at a time, up to its zero.
fn Cache.name(self, index: Int) -> List<u8> {
  var name = List<u8>()
  loop {
    byte = @bytes[Int(@line(u32(name.size / line_size), u32(index))) + name.size % line_size]
    if byte == 0 { return name }
    name.push(byte)
  }
}

fn counting(size: Size) -> List<u8> { List.filled_by(size, at => u8(1 + (size + at) % 255)) }

test "names of every length are cached, from the skipped bytes up to the reach" {
  skip = each(0, 1, 63, 64, 100)
  names = List.filled_by(300, at => counting(skip + at * 7 % 300))
  var cache = Cache.new()
  cache.load(names.map(name => name[..]), skip)
  for index, name in names { expect cache.name(index) == name[skip..].first_items(reach) }
}

test "a name is only seen up to its first zero" {
  var cache = Cache.new()
  cache.load(["ethyl\u{0}ene".bytes], 1)
  expect cache.name(0) == "thyl".bytes
}

test "nothing is left of the names that were loaded before" {
  long = counting(200)
  var cache = Cache.new()
  cache.load([long[..], long[..], long[..]], 0)
  cache.load([long[..70], long[..0]], 0)
  expect cache.name(0) == long[..70]
  expect cache.name(1).is_empty()
}
