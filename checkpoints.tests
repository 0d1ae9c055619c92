// Tests each call of a trie that has no window and a fixed budget.

import ./tests/letters { Buffer, Letters, dropped_for, rework }

test "a step has the latest cost that was recorded after the same beginning" {
  var trie = Trie<Text, Text>.new(10)
  trie.record(["load", "blur"], [5, 7])
  trie.record(["load", "crop", "blur"], [6, 1, 2])
  expect trie.known_costs(["load", "blur", "crop"]) == [6, 7]
  expect trie.known_costs(["blur"]) == []
}

test "a sequence needs one cost for each step" {
  var trie = Trie<Text, Text>.new(10)
  expect trie.record(["load", "blur"], [5]) fails :costs_mismatch
  expect trie.record(["load"], [5, 7]) fails :costs_mismatch
  expect "{Problem.costs_mismatch}" == "a sequence needs exactly one cost for each step"
  expect trie.known_costs(["load"]) == []
}

test "costs may add up to the largest Int, and no further" {
  var trie = Trie<Text, Text>.new(10)
  trie.record(["a"], [Int.max_value()])
  expect trie.record(["b"], [1]) fails :totals_too_large
  expect trie.known_costs(["b"]) == []
  trie.record(["a", "b"], [1, Int.max_value() - 1])
  trie.record(["a", "b"], [Int.max_value(), 0])
  expect trie.known_costs(["a", "b"]) == [Int.max_value(), 0]
}

test "requests may add up to the largest Int, and no further" {
  var trie = Trie<Text, Text>.new(10)
  for _ in 0..127 { trie.record(["a"], [1], requests: 1 << 56) }
  trie.record(["a"], [1], requests: (1 << 56) - 1)
  expect trie.record(["a"], [2]) fails :totals_too_large
  expect trie.known_costs(["a"]) == [1]
}

test "a lookup returns the deepest state on the way, and the steps that remain" {
  var trie = Letters.new(10)
  trie.record("abcd", [1, 1, 1, 1])
  _ = trie.offer("a", "A", 1)
  _ = trie.offer("abc", "C", 1)

  resume = trie.lookup("abcxy")
  expect resume.state == "C" and resume.done == 3 and resume.remaining == "xy"
  expect trie.lookup("abc").remaining == ""
  expect trie.lookup("ab").state == "A"
  expect trie.lookup("axbc").state == "A"
}

test "with no state on the way, every step remains" {
  var trie = Letters.new(10)
  trie.record("ab", [1, 1])
  _ = trie.offer("ab", "B", 1)

  steps = each("", "a", "b", "ba", "xab")
  resume = trie.lookup(steps)
  expect resume.state is none and resume.done == 0 and resume.remaining == steps
}

test "a state for the empty beginning is on every sequence's way" {
  var trie = Letters.new(10)
  _ = trie.offer("", "input", 1)
  resume = trie.lookup("ab")
  expect resume.state == "input" and resume.remaining == "ab"
}

test "a state can only be offered for a recorded beginning" {
  var trie = Letters.new(10)
  trie.record("ab", [1, 1])
  expect trie.offer(each("b", "abc"), "state", 1) == :not_recorded("state")
}

test "a state stays as it is until it's removed" {
  var trie = Letters.new(10)
  trie.record("a", [1])
  _ = trie.offer("a", "first", 4)
  expect trie.offer("a", "second", 1) == :already_held("second")
  expect trie.used() == 4
  expect trie.remove("a") == "first"
  expect trie.remove("a") is none and trie.remove("x") is none and trie.used() == 0
}

test "a state may fill the budget, but not exceed it" {
  var trie = Letters.new(10)
  trie.record("a", [1])
  expect trie.offer("a", "A", 11) == :no_room("A")
  expect trie.offer("a", "A", 10) == :saved([])
  expect trie.used() == trie.budget()
}

// Three requests go through "ab" to "abc", and two to "abd". One stops at "a".
fn forked(budget: Size) -> Letters {
  var trie = Letters.new(budget)
  trie.record("abc", [100, 10, 1], requests: 3)
  trie.record("abd", [100, 10, 2], requests: 2)
  trie.record("a", [100])
  trie
}

fn held(trie: Letters) -> List<Text> {
  trie.saved_beginnings().map(letters => letters.utf8_lossy()).sorted()
}

test "a beginning counts the requests at or beneath it, wherever they resume" {
  var trie = forked(10)
  _ = trie.offer("abc", "C", 1)
  expect ["", "a", "ab", "abc", "abx"].map(steps => trie.request_count(steps)) == [6, 6, 5, 3, 0]
}

test "a shared step is counted once, and the same step after another beginning counts again" {
  var trie = forked(10)
  expect Letters.new(10).step_count() == 0 and trie.step_count() == 4
  trie.record("b", [1], requests: 0)
  expect trie.step_count() == 5
}

test "a state spares its steps for each request beneath it" {
  var trie = forked(10)
  _ = trie.offer("ab", "B", 1)
  expect rework(trie, "ab") == 5 * 110
  trie.record("abxy", [100, 10, 7, 7])
  expect rework(trie, "ab") == 6 * 110
  expect rework(trie, "a") is none and held(trie) == ["ab"]
}

test "a state is worth less while one is saved above it" {
  var trie = forked(10)
  for beginning in ["abc", "abd", "a"] { _ = trie.offer(beginning, beginning, 1) }
  expect rework(trie, "abc") == 3 * 11 and rework(trie, "abd") == 2 * 12
  _ = trie.remove("a")
  expect rework(trie, "abc") == 3 * 111 and rework(trie, "abd") == 2 * 112
}

test "a state is worth less while one is saved beneath it" {
  var trie = forked(10)
  for beginning in ["a", "abc"] { _ = trie.offer(beginning, beginning, 1) }
  expect rework(trie, "a") == 3 * 100
  _ = trie.remove("abc")
  expect rework(trie, "a") == 6 * 100
}

test "a new state reaches those beneath it, whichever of their siblings were removed" {
  var trie = Letters.new(10)
  siblings = ["xa", "xb", "xc", "xd"]
  for steps in siblings {
    trie.record(steps, [100, 1])
    _ = trie.offer(steps, steps, 1)
  }

  for _ in 0..2 { _ = trie.remove(siblings[each(0..4)]) }
  left = held(trie)
  _ = trie.offer("x", "x", 1)
  expect left.all(steps => rework(trie, steps) == 1)
}

test "a corrected cost reaches the states of other sequences" {
  var trie = forked(10)
  for beginning in ["abc", "abd"] { _ = trie.offer(beginning, beginning, 1) }
  trie.record("abc", [50, 20, 5], requests: 0)
  expect rework(trie, "abc") == 3 * 75 and rework(trie, "abd") == 2 * 72
}

// Has the sequences "a", "b" and so on, which are each requested once.
fn unrelated(budget: Size, costs: [Cost]) -> Letters {
  var trie = Letters.new(budget)
  for at, cost in costs { trie.record(['a' + u8(at)], [cost]) }
  trie
}

test "the state that goes spares the least for its size, and not the least in all" {
  var trie = unrelated(10, [40, 20, 30])
  expect dropped_for(edit trie, "a", 8) == [] and dropped_for(edit trie, "b", 2) == []
  expect trie.offer("c", "c", 3) == :saved([Dropped { beginning: ['a'], state: "a" }])
  expect held(trie) == ["b", "c"] and trie.used() == 5
}

test "the states are weighed again after each one is dropped" {
  var trie = unrelated(3, [1, 50, 900])
  trie.record("xy", [100, 1])
  for beginning in ["x", "xy", "b"] { _ = dropped_for(edit trie, beginning, 1) }

  // "xy" is worth 1 at first, but 101 once "x" has gone.
  expect dropped_for(edit trie, "c", 2) == ["x", "b"]
}

test "a corrected cost decides the next offer, and so does correcting it again" {
  var trie = Letters.new(2)
  trie.record("ab", [1, 1])
  trie.record("c", [5])
  trie.record("d", [3])
  for beginning in ["ab", "c"] { expect dropped_for(edit trie, beginning, 1) == [] }
  trie.record("a", [10], requests: 0)
  expect trie.offer("d", "d", 1) == :not_worth_it("d")
  trie.record("a", [1], requests: 0)
  expect dropped_for(edit trie, "d", 1) == ["ab"]
}

test "a deeper state takes the place of one that it makes useless" {
  var trie = Letters.new(1)
  trie.record("ab", [100, 1])
  _ = dropped_for(edit trie, "a", 1)
  expect dropped_for(edit trie, "ab", 1) == ["a"]
}

test "nothing is dropped for a state that's then declined" {
  var trie = unrelated(10, [1, 900, 50])
  _ = dropped_for(edit trie, "a", 1)
  _ = dropped_for(edit trie, "b", 9)
  expect trie.offer("c", "c", 5) == :not_worth_it("c")
  expect held(trie) == ["a", "b"]
  expect dropped_for(edit trie, "c", 1) == ["a"]
}

test "a state doesn't push out its equal" {
  var trie = unrelated(1, [7, 7])
  _ = dropped_for(edit trie, "b", 1)
  expect trie.offer("a", "a", 1) == :not_worth_it("a")
}

test "a state of no size is never dropped" {
  var trie = unrelated(1, [0, 1, 2])
  _ = dropped_for(edit trie, "a", 0)
  _ = dropped_for(edit trie, "b", 1)
  expect dropped_for(edit trie, "c", 1) == ["b"]
}

test "a budget of 0 has room for states of no size, pinned or not" {
  var trie = Letters.new(0)
  trie.record("ab", [5, 7])
  expect trie.offer("a", "a", 0, pinned: true) == :saved([])
  expect trie.offer("ab", "ab", 1) == :no_room("ab")
  expect trie.offer("ab", "ab", 0) == :saved([])
  expect trie.set_budget(0) == []
  expect rework(trie, "a") == 0 and rework(trie, "ab") == 7
}

test "the largest costs, counts and sizes are weighed exactly" {
  var trie = Letters.new(1 << 56)
  trie.record("a", [(1 << 62) - 1], requests: 1 << 56)
  trie.record("b", [1 << 62], requests: 1 << 56)
  _ = dropped_for(edit trie, "a", 1 << 56)
  expect dropped_for(edit trie, "b", 1 << 56) == ["a"]
}

test "a state doesn't have to be copyable" {
  var trie = Trie<u8, Buffer>.new(1)
  trie.record("ab", [1, 1])
  _ = trie.offer("a", Buffer { id: 1 }, 1)
  expect trie.offer("ab", Buffer { id: 2 }, 1) is :saved([gone]) and gone.state.id == 1
  expect trie.lookup("ab").state?.id == 2
}

port Files {
  delete(id: Int)
}

type FakeFiles {}

FakeFiles is Files {
  fn delete(self, _id: Int) {}
}

unique type TempFile { id: Int } cleanup Files.delete(id)

test "a state that's offered before its sequence is recorded survives" with Files = FakeFiles {} {
  var trie = Trie<u8, TempFile>.new(1)
  :not_recorded(file) = trie.offer("a", TempFile { id: 7 }, 1) else panic("it isn't handed back")
  trie.record("a", [1])
  expect trie.offer("a", file, 1) is :saved([])
  expect Files.delete never called
  expect trie.lookup("a").state?.id == 7
}

test "a pinned state stays until it's unpinned, however little it's worth" {
  var trie = unrelated(2, [1, 50, 60, 70])
  for beginning in ["a", "b"] { _ = dropped_for(edit trie, beginning, 1) }
  trie.pin("a")
  expect dropped_for(edit trie, "c", 1) == ["b"]
  expect trie.offer("d", "d", 2) == :no_room("d")
  expect trie.remove("a") fails :pinned
  trie.unpin("a")
  expect dropped_for(edit trie, "d", 1) == ["a"]
}

test "a pinned offer pushes out better states, but not pinned ones" {
  var trie = unrelated(1, [1, 50])
  _ = dropped_for(edit trie, "b", 1)
  expect trie.offer("a", "a", 1, pinned: true) is :saved([gone]) and gone.state == "b"
  expect trie.offer("b", "b", 1, pinned: true) == :no_room("b")
}

test "a pinned offer pins the state that's already held, and a plain one doesn't unpin it" {
  var trie = unrelated(1, [1])
  _ = dropped_for(edit trie, "a", 1)
  expect trie.offer("a", "again", 1, pinned: true) == :already_held("again")
  expect trie.offer("a", "again", 1) == :already_held("again")
  expect trie.checkpoint("a") == Checkpoint { size: 1, rework: 1, is_pinned: true }
}

test "a pinned offer that's too large still pins the state that's already held" {
  var trie = unrelated(10, [5])
  expect dropped_for(edit trie, "a", 4) == []
  expect trie.offer("a", "again", 11, pinned: true) == :already_held("again")
  expect trie.offer("b", "b", 11, pinned: true) == :not_recorded("b")
  expect trie.checkpoint("a")?.is_pinned == true and trie.used() == 4
}

test "pins aren't counted, so one unpinning undoes two, and another does no harm" {
  var trie = unrelated(10, [5])
  expect dropped_for(edit trie, "a", 1) == []
  for _ in 0..2 { trie.pin("a") }
  for _ in 0..each(1, 2) { trie.unpin("a") }
  expect trie.remove("a") == "a"
}

test "a cost that's corrected while a state is pinned counts once it's unpinned" {
  var trie = Letters.new(2)
  trie.record("ab", [1, 1])
  trie.record("c", [5])
  trie.record("d", [7])
  expect trie.offer("ab", "ab", 1, pinned: true) == :saved([])
  expect dropped_for(edit trie, "c", 1) == []
  trie.record("a", [10], requests: 0)
  trie.unpin("ab")
  expect dropped_for(edit trie, "d", 1) == ["c"] and rework(trie, "ab") == 11
}

test "only a saved state can be pinned or unpinned" {
  var trie = unrelated(1, [1])
  beginning = each("a", "x")
  expect trie.pin(beginning) fails :not_saved
  expect trie.unpin(beginning) fails :not_saved
}
