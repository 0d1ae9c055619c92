// Helpers for the tests in which each letter of a word is a step, and a state is named after its
// beginning.

import checkpoints { Cost, Trie }

pub type Letters = Trie<u8, Text>

// A state that can't be copied.
pub unique type Buffer { pub id: Int }

// Records a sequence whose steps all have one cost.
pub fn record(edit trie: Letters, steps: Str, requests: Size = 1, cost: Cost = 5) {
  trie.record(steps, List.filled(steps.size, cost), requests)
}

// Offers a state, and returns those that were dropped for it, or none if it wasn't saved.
pub fn dropped_for(edit trie: Letters, beginning: Str, size: Size = 1) -> List<Text>? {
  :saved(dropped) = trie.offer(beginning, beginning, size) else return none
  dropped.map(gone => gone.state)
}

// Records a sequence and offers a state at its end. It returns what `dropped_for` does.
pub fn run(edit trie: Letters, steps: Str, cost: Cost = 5, size: Size = 1) -> List<Text>? {
  record(edit trie, steps, cost: cost)
  dropped_for(edit trie, steps, size)
}

pub fn rework(trie: Letters, beginning: Str) -> i128? { trie.checkpoint(beginning)?.rework }
