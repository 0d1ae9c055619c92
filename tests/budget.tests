// Tests changing the budget of a trie that's in use. Each letter of a word is a step.

import checkpoints { Checkpoint, Trie }
import ./letters { Buffer, Letters, dropped_for, rework, run }

// Sets the budget, and returns the states that were dropped. Each has to come with its beginning.
fn dropped_by(edit trie: Letters, budget: Size) -> List<Text> {
  dropped = trie.set_budget(budget)
  expect trie.budget() == budget and dropped.all(gone => gone.beginning == gone.state.bytes)
  dropped.map(gone => gone.state)
}

test "a lower budget drops just what it has to, and later offers have to fit it" {
  var trie = Letters.new(40)
  for (steps, cost) in [("a", 10), ("b", 30), ("c", 20)] {
    expect run(edit trie, steps, cost, size: 10) == []
  }

  expect dropped_by(edit trie, 30) == []
  expect dropped_by(edit trie, 29) == ["a"] and trie.used() == 20
  expect dropped_by(edit trie, 10) == ["c"]
  expect trie.offer("a", "a", 10) == :not_worth_it("a")
  expect trie.offer("a", "a", 11) == :no_room("a")
}

test "a dropped state doesn't come back when a later drop makes room for it" {
  var trie = Letters.new(13)
  expect run(edit trie, "a", cost: 2, size: 2) == []
  expect run(edit trie, "b", cost: 20, size: 10) == []
  expect run(edit trie, "c", cost: 3) == []
  expect dropped_by(edit trie, 5) == ["a", "b"] and trie.used() == 1
}

test "the states are weighed again after each one that a lower budget drops" {
  var trie = Letters.new(3)
  trie.record("ab", [10, 1])
  trie.record("c", [5])
  for beginning in ["a", "ab", "c"] { expect dropped_for(edit trie, beginning) == [] }
  expect dropped_by(edit trie, 1) == ["a", "c"]
  expect rework(trie, "ab") == 11
  resume = trie.lookup("abx")
  expect resume.state == "ab" and resume.remaining == "x"
}

test "a cost that has just changed decides what an offer or a lower budget drops" {
  var trie = Letters.new(2)
  expect run(edit trie, "ab", cost: 1) == []
  expect run(edit trie, "c", cost: 5) == []
  trie.record("d", [7])
  trie.record("ax", [10, 1])
  if each(true, false) {
    expect trie.offer("d", "d", 1) is :saved([gone]) and gone.state == "c"
  } else {
    expect dropped_by(edit trie, 1) == ["c"]
  }

  expect rework(trie, "ab") == 11
}

test "a higher budget makes room for offers, but brings no state back" {
  var trie = Letters.new(5)
  trie.record("a", [5])
  expect trie.offer("a", "a", 8) == :no_room("a")
  expect dropped_by(edit trie, 1 << 56) == []
  expect dropped_for(edit trie, "a", size: 8) == []
  expect dropped_by(edit trie, 7) == ["a"]
  expect dropped_by(edit trie, 8) == [] and trie.lookup("a").state is none
}

test "a budget of 0 keeps the states of no size, and the costs and requests" {
  var trie = Letters.new(10)
  trie.record("ab", [5, 5])
  expect dropped_for(edit trie, "a", size: 0) == []
  expect dropped_for(edit trie, "ab", size: 4) == []
  expect dropped_by(edit trie, 0) == ["ab"]
  resume = trie.lookup("ab")
  expect resume.state == "a" and resume.remaining == "b"
  expect trie.known_costs("ab") == [5, 5] and trie.request_count("ab") == 1
}

test "in a tie the newest state goes first, or with a window the stalest" {
  (window, first) = each((none, "c"), (some(3), "a"))
  var trie = Letters.new(3, window)
  for steps in ["a", "b", "c"] { expect run(edit trie, steps) == [] }
  expect dropped_by(edit trie, 1) == [first, "b"]
}

test "the steps that only a dropped state needed are forgotten by the next recording" {
  var trie = Letters.new(10, window: 1)
  for steps in ["ab", "c"] { expect run(edit trie, steps) == [] }
  expect dropped_by(edit trie, 1) == ["ab"] and trie.step_count() == 3
  trie.record("c", [5], requests: 0)
  expect trie.step_count() == 1
}

test "a state for the empty beginning is dropped like any other" {
  var trie = Letters.new(2, window: each(none, some(1)))
  for steps in ["", "a"] { expect run(edit trie, steps) == [] }
  expect dropped_by(edit trie, 1) == [""]
  trie.record("a", [5])
  expect trie.lookup("b").state is none and trie.request_count("a") > 0
}

test "the budget can go as low as the pinned states' total, however little they're worth" {
  var trie = Letters.new(10)
  expect run(edit trie, "a", cost: 0, size: 4) == []
  expect run(edit trie, "b") == []
  trie.pin("a")
  expect dropped_by(edit trie, 4) == ["b"]
  expect trie.checkpoint("a") == Checkpoint { size: 4, rework: 0, is_pinned: true }
}

test "a budget below the pinned states' total is refused, and nothing is dropped" {
  var trie = Letters.new(10)
  for steps in ["a", "b", "c"] { expect run(edit trie, steps, size: 2) == [] }
  for steps in ["a", "b"] { trie.pin(steps) }
  expect trie.set_budget(each(0, 3)) fails :pinned_over_budget
  expect trie.budget() == 10 and trie.used() == 6
  trie.unpin("b")
  expect dropped_by(edit trie, 3) == ["c", "b"]
}

test "a state that's handed back doesn't have to be copyable" {
  var trie = Trie<u8, Buffer>.new(1)
  _ = trie.offer("", Buffer { id: 1 }, 1)
  expect trie.set_budget(0) is [gone] and gone.state.id == 1
}

test "a refused budget and a refused removal each give their own reason" {
  var trie = Letters.new(100)
  expect run(edit trie, "a", size: 10) == []
  trie.pin("a")
  expect run(edit trie, "b", size: 90) == []
  expect trie.set_budget(9) fails problem
    and "{problem}" == "the pinned states wouldn't fit that budget"
  expect trie.used() == 100 and trie.budget() == 100
  expect trie.remove("a") fails reason and "{reason}" == "a pinned state can't be removed"
  expect dropped_by(edit trie, 10) == ["b"]
}
