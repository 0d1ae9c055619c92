// Makes each call on both a trie and the slow model, and expects them to agree.

import checkpoints { Checkpoint, Cost, Trie, Window }
import ./model { Model, Saved, Sequence, deepest }

pub type Call =
  | record(Sequence, List<Cost>, Size)  // The last is the number of requests.
  | offer(Sequence, Size, Bool)         // The last is whether it's pinned.
  | set_pinned(Sequence, Bool)
  | remove(Sequence)
  | set_budget(Size)

// Each state is the number of the call that offered it.
pub type Pair { trie: Trie<u8, Int>, pub readonly model: Model, calls_made: Int = 0 }

pub fn Pair.new(budget: Size, window: Window? = none) -> Pair {
  Pair { trie: Trie.new(budget, window), model: Model { budget, window } }
}

// Compares the call's answers, and then all that can be read.
pub fn Pair.make(edit self, call: Call) {
  match call {
    :record(steps, costs, requests) => @record(steps, costs, requests)
    :offer(beginning, size, is_pinned) =>
      @offer(Saved { beginning, state: @calls_made, size, is_pinned })
    :set_pinned(beginning, is_pinned) => @set_pinned(beginning, is_pinned)
    :remove(beginning) => @remove(beginning)
    :set_budget(budget) => @set_budget(budget)
  }

  @calls_made += 1
  @expect_agreement()
}

fn Pair.record(edit self, steps: [u8], costs: [Cost], requests: Size) {
  if @model.record(steps, costs, requests) {
    @trie.record(steps, costs, requests)
  } else {
    expect @trie.record(steps, costs, requests) fails problem
      and problem == :totals_too_large
      and "{problem}" == "the recorded costs or requests would add up to more than an Int holds"
  }

  recorded = @model.costs.count((beginning, _) => steps.starts_with(beginning))
  expect @trie.known_costs(steps).size == recorded
}

fn Pair.offer(edit self, offered: Saved) {
  Saved { beginning, state, size, is_pinned } = offered
  expect @trie.offer(beginning, state, size, is_pinned) == @model.offer(offered)
}

fn Pair.set_pinned(edit self, beginning: [u8], is_pinned: Bool) {
  if edit @model.find(beginning) is some(held) {
    held.is_pinned = is_pinned
    if is_pinned { @trie.pin(beginning) } else { @trie.unpin(beginning) }
  } else {
    expect @trie.pin(beginning) fails :not_saved
    expect @trie.unpin(beginning) fails problem
      and problem == :not_saved
      and "{problem}" == "no state is saved for those steps"
  }
}

fn Pair.remove(edit self, beginning: [u8]) {
  if @model.find(beginning)?.is_pinned == true {
    expect @trie.remove(beginning) fails problem
      and problem == :pinned
      and "{problem}" == "a pinned state can't be removed"
  } else {
    expect @trie.remove(beginning) == @model.find(beginning)?.state
    @model.saved.retain(one => one.beginning != beginning)
  }
}

fn Pair.set_budget(edit self, budget: Size) {
  if @model.pinned_size() > budget {
    expect @trie.set_budget(budget) fails problem
      and problem == :pinned_over_budget
      and "{problem}" == "the pinned states wouldn't fit that budget"
  } else {
    expect @trie.set_budget(budget) == @model.set_budget(budget)
  }
}

fn Pair.expect_agreement(self) {
  expect @trie.budget() == @model.budget
  expect @trie.used() == @model.saved.sum(one => one.size) and @trie.used() <= @model.budget
  expect @trie.saved_beginnings().sorted() == @model.saved.map(one => one.beginning).sorted()
  for one in @model.saved {
    rework = @model.loss(@model.saved, one)
    expect @trie.checkpoint(one.beginning)
      == Checkpoint { size: one.size, rework, is_pinned: one.is_pinned }
  }

  expect @trie.step_count() == @model.costs.size
  for beginning in @model.costs.keys() + [[]] {
    expect @trie.request_count(beginning) == @model.request_count(beginning)
  }

  for steps, _ in @model.requests {
    resume = @trie.lookup(steps)
    expected = deepest(@model.saved, steps)
    expect resume.state == expected?.state
    expect resume.done == (expected?.beginning.size else 0)
      and resume.remaining == steps[resume.done..]
    expect @trie.known_costs(steps) == @model.known_costs(steps)
    expect @trie.request_count(steps) == @model.request_count(steps)
  }
}
