test "every shape gives as many names as were asked for, of about a hundred bytes" {
  text = lines(each(Shape.all), 200)
  expect text.lines().size == 200
  expect text.lines().all(name => 90 <= name.size <= 115)
}
