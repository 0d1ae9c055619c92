test "an item is 0 until it's written, and again once it's cleared" {
  var list = Padded<Int>.new()
  list.slot(2) += 5
  list.slot(0) = 7
  expect [0, 1, 2, 3].map(at => list.get(at)) == [7, 0, 5, 0]
  list.clear(2)
  expect [0, 1, 2, 3].map(at => list.get(at)) == [7, 0, 0, 0]
}

test "reading or clearing past the end takes no room" {
  var list = Padded<u64>.new()
  list.clear(1_000)
  expect list.get(1_000) == 0 and list.items.is_empty()
}
