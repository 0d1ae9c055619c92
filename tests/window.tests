// Tests a trie that has a window. Each letter of a word is a step.

import checkpoints { Cost, Trie }

type Letters = Trie<u8, Text>

// Records steps that cost 5 each.
fn record(edit trie: Letters, steps: Str, requests: Size = 1) {
  trie.record(steps, List.filled(steps.size, Cost(5)), requests)
}

// Offers a state that's named after its beginning, and returns the states that were dropped for it.
fn dropped_for(edit trie: Letters, beginning: Str, size: Size = 1) -> List<Text>? {
  :saved(dropped) = trie.offer(beginning, beginning, size) else return none
  dropped.map(gone => gone.state)
}

fn rework(trie: Letters, beginning: Str) -> i128? { trie.checkpoint(beginning)?.rework }

test "a trie has the window that it was given, if any" {
  window = each(1, Size.largest())
  expect Letters.new(10, window).window() == window
  expect Letters.new(10).window() is none
}

test "a state is pushed out as its requests fade" {
  var trie = Letters.new(10, window: 3)
  trie.record("ab", [5, 7], requests: 2)
  expect dropped_for(edit trie, "ab", 10) == [] and rework(trie, "ab") == 24
  trie.record("c", [20])
  expect trie.offer("c", "c", 10) == :not_worth_it("c")
  trie.record("c", [20])
  expect rework(trie, "ab") == 12
  expect dropped_for(edit trie, "c", 10) == ["ab"]
  expect trie.known_costs("ab") == [5, 7]
}

test "part of a batch may count, and a state stays when all of its requests have faded" {
  var trie = Letters.new(10, window: 4)
  trie.record("a", [10], requests: 3)
  _ = dropped_for(edit trie, "a")
  record(edit trie, "b", requests: 2)
  expect trie.request_count("a") == 2 and rework(trie, "a") == 20
  for _ in 0..200 { record(edit trie, "b", requests: 1 << 56) }
  expect ["b", "a", ""].map(steps => trie.request_count(steps)) == [4, 0, 4]
  expect rework(trie, "a") == 0
  resume = trie.lookup("ax")
  expect resume.state == "a" and resume.remaining == "x"
}

test "the largest window takes any number of the largest batches" {
  var trie = Letters.new(10, window: 1 << 56)
  for _ in 0..200 {
    record(edit trie, "a", requests: 1 << 56)
    record(edit trie, "b", requests: 1)
  }

  expect trie.request_count("a") == (1 << 56) - 1 and trie.request_count("") == 1 << 56
}

test "a recording that has no requests, or that fails, makes none fade" {
  var trie = Letters.new(10, window: 1)
  record(edit trie, "a")
  record(edit trie, "b", requests: 0)
  expect trie.record("c", []) fails :costs_mismatch
  expect trie.record("c", [Int.max_value()]) fails :totals_too_large
  expect trie.request_count("a") == 1
}
