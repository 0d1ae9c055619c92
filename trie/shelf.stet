// Holds the saved states, and keeps them within the budget.

import ./paths { Node }

pub data Held<State: Owned> { state: State, size: Size }

pub type Shelf<State: Owned> {
  pub readonly budget: Size,
  pub readonly held: Map<Node, Held<State>>,
  pub readonly used: Size = 0,
}
  claim @used == @held.map((_, held) => held.size).sum()
  claim @used <= @budget

pub fn Shelf.new(budget: Size) -> Shelf<State> { Shelf { budget, held: Map() } }

pub fn Shelf.put(edit self, node: Node, take state: State, size: Size) {
  require not @held.has(node), @used + size <= @budget

  @held[node] = Held { state, size }
  @used += size
}

pub fn Shelf.remove(edit self, node: Node) -> State {
  require @held.has(node)

  held = @held.swap_remove(node) else panic("the state is held")
  @used -= held.size
  held.state
}
