test "the count is ten million, or the one that's given" {
  expect count_from([]) == 10_000_000
  expect count_from(["500"]) == 500
  expect count_from([each("-1", "many")]) is none
  expect count_from(["1", "2"]) is none
}
