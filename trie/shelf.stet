// Holds the saved states, and keeps them within the budget.

import ./nodes { Node }

pub data Held<State: Owned> { state: State, size: Size, is_pinned: Bool }

pub type Shelf<State: Owned> {
  pub readonly budget: Size,
  pub readonly held: Map<Node, Held<State>>,
  pub readonly used: Size = 0,
  pub readonly pinned_size: Size = 0,
}
  claim @used == @held.map((_, held) => held.size).sum()
  claim @pinned_size == @held.map((_, held) => if held.is_pinned { held.size } else { 0 }).sum()
  claim @used <= @budget

pub fn Shelf.new(budget: Size) -> Shelf<State> { Shelf { budget, held: Map() } }

pub fn Shelf.set_budget(edit self, budget: Size) {
  proved require @used <= budget

  @budget = budget
}

pub fn Shelf.put(edit self, node: Node, take state: State, size: Size, is_pinned: Bool) {
  proved require not @held.has(node), @used + size <= @budget
  claim @held.get(node) is some(held)
    and identical(held.state, old state)
    and held.size == size
    and held.is_pinned == is_pinned
  claim every other: Node {
    other == node or identical(@held.get(other), (old @held).get(other))
  }

  @held[node] = Held { state, size, is_pinned }
  @used += size
  if is_pinned { @pinned_size += size }
}

pub fn Shelf.remove(edit self, node: Node) -> State {
  proved require @held.has(node) and not @held[node].is_pinned
  claim identical(result, (old @held)[node].state) and not @held.has(node)
  claim every other: Node {
    other == node or identical(@held.get(other), (old @held).get(other))
  }

  held = @held.swap_remove(node) else panic("the state is held")
  @used -= held.size
  held.state
}

pub fn Shelf.set_pinned(edit self, node: Node, is_pinned: Bool) {
  require @held.has(node) and @held[node].is_pinned != is_pinned

  edit held = @held[node]
  held.is_pinned = is_pinned
  if is_pinned { @pinned_size += held.size } else { @pinned_size -= held.size }
}

// What dropping a node's state would free. That's 0 if it has none, or if that's pinned.
pub spec fn Shelf.droppable_size(self, node: Node) -> Int {
  if @held.get(node) is some(held) and not held.is_pinned { held.size } else { 0 }
}

// The states that aren't pinned take up the rest of what's used.
pub proof fn unpinned_sizes_add_up<State: Owned>(shelf: Shelf<State>, sizes: [Int]) {
  require every node, _ in shelf.held { node < sizes.size }
  require every node, size in sizes { size == shelf.droppable_size(Node(node)) }
  claim sizes.sum() >= shelf.used - shelf.pinned_size

  entries = shelf.held.entry_list()
  covers_entries(entries, sizes)
}

proof fn covers_entries<State: Owned>(entries: [MapEntry<Node, Held<State>>], sizes: [Int]) {
  require entries.all_distinct(entry => entry.key), every size in sizes { size >= 0 }
  require every entry in entries {
    entry.key < sizes.size and (entry.value.is_pinned or sizes[entry.key] == entry.value.size)
  }

  decreases entries.size
  claim sizes.sum()
    >= entries.sum(entry => if entry.value.is_pinned { 0 } else { entry.value.size })

  if entries.last() is some(last) {
    covers_entries(entries[..entries.size - 1], sizes.with_item_at(last.key, 0))
  }
}
