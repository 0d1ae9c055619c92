// Tests a trie that has a window. Each letter of a word is a step.

import checkpoints { Cost, Trie, Window }
import ./letters { Letters, dropped_for, record, rework, run }

test "a trie has the window that it was given, if any" {
  window = each(1, Size.largest())
  expect Letters.new(10, window).window() == window
  expect Letters.new(10).window() is none
}

test "a state is pushed out as its requests fade" {
  var trie = Letters.new(10, window: 3)
  trie.record("ab", [5, 7], requests: 2)
  expect dropped_for(edit trie, "ab", 10) == [] and rework(trie, "ab") == 24
  trie.record("c", [20])
  expect trie.offer("c", "c", 10) == :not_worth_it("c")
  trie.record("c", [20])
  expect rework(trie, "ab") == 12
  expect dropped_for(edit trie, "c", 10) == ["ab"]
  expect trie.known_costs("ab") == [5, 7]
  trie.record("c", [20])
  expect trie.known_costs("ab") == [] and trie.step_count() == 1
}

test "part of a batch may count, and a state stays when all of its requests have faded" {
  var trie = Letters.new(10, window: 4)
  trie.record("a", [10], requests: 3)
  _ = dropped_for(edit trie, "a")
  record(edit trie, "b", requests: 2)
  expect trie.request_count("a") == 2 and rework(trie, "a") == 20
  for _ in 0..200 { record(edit trie, "b", requests: 1 << 56) }
  expect ["b", "a", ""].map(steps => trie.request_count(steps)) == [4, 0, 4]
  expect rework(trie, "a") == 0
  resume = trie.lookup("ax")
  expect resume.state == "a" and resume.remaining == "x"
}

test "the largest window takes any number of the largest batches" {
  var trie = Letters.new(10, window: 1 << 56)
  for _ in 0..200 {
    record(edit trie, "a", requests: 1 << 56)
    record(edit trie, "b", requests: 1)
  }

  expect trie.request_count("a") == (1 << 56) - 1 and trie.request_count("") == 1 << 56
}

test "a recording that has no requests, or that fails, makes none fade" {
  var trie = Letters.new(10, window: 1)
  record(edit trie, "a")
  record(edit trie, "b", requests: 0)
  expect trie.record("c", []) fails :costs_mismatch
  expect trie.record("c", [Int.max_value()]) fails :totals_too_large
  expect trie.request_count("a") == 1
}

test "of the states that spare nothing, the one that was requested longest ago goes" {
  var trie = Letters.new(2, window: 1)
  expect run(edit trie, "a") == [] and run(edit trie, "b") == []
  (again, gone) = each((none, "a"), (some(1), "b"), (some(0), "a"))
  if again is some(requests) { record(edit trie, "a", requests) }
  expect run(edit trie, "c") == [gone]
}

test "without a window, a state doesn't push out its equal, however long ago that was requested" {
  var trie = Letters.new(2)
  expect run(edit trie, "a") == [] and run(edit trie, "b") == []
  record(edit trie, "c")
  expect trie.offer("c", "c", 1) == :not_worth_it("c")
}

test "a request is for every beginning of its sequence, wherever it resumes" {
  var trie = Letters.new(3, window: 1)
  record(edit trie, "ax")
  expect dropped_for(edit trie, "a") == []
  expect run(edit trie, "b") == [] and run(edit trie, "ay") == []
  expect run(edit trie, "c") == ["b"]
  expect run(edit trie, "d") == ["ay"]
}

test "a beginning that was never requested goes before any that was, even as it's offered" {
  var trie = Letters.new(2, window: 1)
  record(edit trie, "a", requests: 0)
  _ = dropped_for(edit trie, "a")
  _ = run(edit trie, "b")
  record(edit trie, "c")
  record(edit trie, "d", requests: 0)
  expect trie.offer("d", "d", 1) == :not_worth_it("d")
  expect dropped_for(edit trie, "") == ["a"]
}

test "a request that comes while a state is pinned is remembered" {
  var trie = Letters.new(2, window: 1)
  for steps in ["a", "b"] { _ = run(edit trie, steps) }
  trie.pin("a")
  record(edit trie, "a")
  trie.unpin("a")
  expect run(edit trie, "c") == ["b"]
}

test "a slow run records its forgotten steps with no requests, and offers again" {
  var trie = Letters.new(10, window: 1)
  trie.record("abc", [1, 2, 3])
  expect trie.offer("ab", "ab", 1, pinned: true) == :saved([])
  record(edit trie, "d")
  expect trie.known_costs("abc") == [1, 2] and trie.step_count() == 3
  expect trie.offer("abc", "abc", 1) == :not_recorded("abc")
  trie.record("abc", [1, 2, 3], requests: 0)
  expect trie.offer("abc", "abc", 1) == :saved([])
  expect trie.request_count("d") == 1 and trie.request_count("a") == 0 and trie.step_count() == 4
}

test "only a recording forgets, even if it has no requests" {
  var trie = Letters.new(10, window: 1)
  _ = run(edit trie, "a")
  record(edit trie, "b")
  _ = trie.remove("a")
  expect dropped_for(edit trie, "a") == []
  _ = trie.remove("a")
  record(edit trie, "b", requests: 0)
  expect trie.offer("a", "a", 1) == :not_recorded("a")
}

test "requests for the empty sequence make others fade, and recording it forgets steps" {
  var trie = Letters.new(10, window: 2)
  record(edit trie, "a", requests: 2)
  expect dropped_for(edit trie, "a") == []
  record(edit trie, "")
  expect rework(trie, "a") == 5
  record(edit trie, "")
  expect rework(trie, "a") == 0 and trie.request_count("") == 2 and trie.lookup("a").state == "a"
  expect trie.remove("a") == "a" and trie.step_count() == 1
  record(edit trie, "", requests: 0)
  expect trie.step_count() == 0
}

test "a step that's forgotten just after its cost changed leaves nothing behind" {
  var trie = Letters.new(2, window: 1)
  trie.record("ab", [1, 1])
  expect dropped_for(edit trie, "ab") == []
  trie.record("ac", [9, 1])
  expect trie.remove("ab") == "ab"
  trie.record("d", [4])
  expect trie.step_count() == 1
  trie.record("ef", [2, 3])
  expect trie.step_count() == 2
  expect dropped_for(edit trie, "ef") == [] and rework(trie, "ef") == 5
  expect trie.set_budget(0) is [gone] and gone.beginning == "ef" and gone.state == "ef"
}

test "the limit on costs is checked before anything is forgotten" {
  var trie = Letters.new(10, window: 1)
  trie.record("a", [Int.max_value()])
  expect trie.record("b", [1]) fails :totals_too_large
  expect trie.request_count("a") == 1
  trie.record("b", [0])
  trie.record("c", [Int.max_value()])
  expect trie.step_count() == 1
}

test "a recording that fails forgets nothing" {
  var trie = Letters.new(10, window: 1)
  record(edit trie, "a", requests: 0)
  expect trie.record("b", []) fails :costs_mismatch
  expect trie.record("b", [Int.max_value()]) fails :totals_too_large
  expect trie.known_costs("a") == [5]
  record(edit trie, "", requests: 0)
  expect trie.step_count() == 0
}

test "a step that was forgotten has no last request" {
  var trie = Letters.new(1, window: 1)
  _ = run(edit trie, "a")
  for steps in ["b", "c"] { record(edit trie, steps) }
  record(edit trie, "b", requests: 0)
  expect trie.offer("b", "b", 1) == :not_worth_it("b")
}

// Edits 30 photos in turn, with 30 reruns each that differ in their last step. There's room for
// three states. It returns the cost of all the steps that had to be run.
fn work_for_photos(window: Window?) -> Int {
  var trie = Trie<Int, Int>.new(3, window), work = 0
  costs: List<Cost> = [10, 100, 1]
  for photo in 0..30 {
    for rerun in 0..30 {
      steps: List<Int> = [photo, 0, rerun]
      trie.record(steps, costs)
      for at in trie.lookup(steps).done..steps.size {
        work += costs[at]
        _ = trie.offer(steps[..at + 1], at, 1)
      }
    }
  }

  work
}

test "with a window no longer than one photo's reruns, finished photos give up their space" {
  expect work_for_photos(each(5, 10, 30)) == 10_790
  expect work_for_photos(100) == 61_170 and work_for_photos(none) == 90_870
}

// Each request then resumes from its own last state, so the shared steps seem to spare nothing.
test "a window can be too short, if the budget holds a state for each of its requests" {
  expect work_for_photos(3) == 99_780
}
