test "a step has the latest cost that was recorded after the same beginning" {
  var trie = Trie<Text>.new()
  trie.record(["load", "blur"], [5, 7])
  trie.record(["load", "crop", "blur"], [6, 1, 2])
  expect trie.known_costs(["load", "blur", "crop"]) == [6, 7]
  expect trie.known_costs(["blur"]) == []
}

test "a sequence needs one cost for each step" {
  var trie = Trie<Text>.new()
  expect trie.record(["load", "blur"], [5]) fails :costs_mismatch
  expect trie.record(["load"], [5, 7]) fails :costs_mismatch
  expect trie.known_costs(["load"]) == []
}

test "costs may add up to the largest Int, and no further" {
  var trie = Trie<Text>.new()
  trie.record(["a"], [Int.max_value()])
  expect trie.record(["b"], [1]) fails :totals_too_large
  expect trie.known_costs(["b"]) == []
  trie.record(["a", "b"], [1, Int.max_value() - 1])
  trie.record(["a", "b"], [Int.max_value(), 0])
  expect trie.known_costs(["a", "b"]) == [Int.max_value(), 0]
}

test "requests may add up to the largest Int, and no further" {
  var trie = Trie<Text>.new()
  for _ in 0..127 { trie.record(["a"], [1], requests: 1 << 56) }
  trie.record(["a"], [1], requests: (1 << 56) - 1)
  expect trie.record(["a"], [2]) fails :totals_too_large
  expect trie.known_costs(["a"]) == [1]
}
