// The terms that the calls' promises are written in. Only proofs use these.

part of checkpoints

// What's held for exactly this beginning.
spec fn Trie.held_at(self, beginning: [Step]) -> read Held<State>? {
  node = @paths.node_of(beginning) else return none
  @shelf.held.get(node)
}

spec fn Trie.holds(self, beginning: [Step], state: State, size: Size, is_pinned: Bool) -> Bool {
  held = @held_at(beginning) else return false
  identical(held.state, state) and held.size == size and held.is_pinned == is_pinned
}

spec fn Trie.holds_the_same(self, before: Trie<Step, State>, beginning: [Step]) -> Bool {
  identical(@held_at(beginning), before.held_at(beginning))
}

// The cost of a beginning's last step, if that beginning has been recorded.
spec fn Trie.cost_at(self, beginning: [Step]) -> Int? {
  node = @paths.node_of(beginning) else return none
  @ledger.history.cost(node)
}

// The requests that have been counted for exactly this sequence.
spec fn Trie.requests_for(self, steps: [Step]) -> Int {
  node = @paths.node_of(steps) else return 0
  @ledger.history.requests(node)
}

// Whether it's a beginning of the sequence just recorded, of a request that counts, or of one that
// has a saved state.
spec fn Trie.needs(self, beginning: [Step], recorded: [Step]) -> Bool {
  beginning.is_prefix_of(recorded)
    or (any request in @counted.requests { beginning.is_prefix_of(request) })
    or any node, _ in @shelf.held { beginning.is_prefix_of(@paths.beginning_of(node)) }
}

// The contest that starts when a state is offered for a node.
spec fn Trie.contest(self, node: Node, size: Size, is_pinned: Bool) -> Contest {
  require @paths.has(node)

  @ledger.contest(node, if is_pinned { 0 } else { size }, @used() + size - @budget())
}

spec fn Trie.nodes_of(self, dropped: [Dropped<Step, State>]) -> List<Int> {
  dropped.map(gone => Int(@paths.node_of(gone.beginning) else root))
}

// Whether these are the costs of the first steps, up to one that hasn't been recorded.
spec fn Trie.are_known_costs(self, steps: [Step], costs: [Cost]) -> Bool {
  costs.size <= steps.size
    and (every at, cost in costs { @cost_at(steps[..at + 1]) == cost })
    and (costs.size == steps.size or @cost_at(steps[..costs.size + 1]) is none)
}
