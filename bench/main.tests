test "the count is ten million, or the one that's given" {
  expect request_from([])?.count == 10_000_000
  expect request_from(["500"])?.count == 500
  expect request_from([each("-1", "many")]) is none
  expect request_from(["1", "2"]) is none
}

test "the loads are all of them, or the ones that are named" {
  expect request_from(["500"])?.loads.size == Order.all.size + Shape.all.size
  expect request_from(["500", "peptides", "shuffled"])?.loads == ["peptides", "shuffled"]
}
