// The private functions by which the calls pin a saved state, or hand it back.

part of checkpoints

fn Trie.saved_node(self, beginning: [Step]) -> Node? {
  node = try @paths.find(beginning)
  if @shelf.held.has(node) { node } else { none }
}

fn Trie.set_pinned(edit self, node: Node, is_pinned: Bool) {
  require @shelf.held.has(node)
  claim every other: Node {
    other == node or identical(@shelf.held.get(other), (old @shelf).held.get(other))
  }

  if @shelf.held[node].is_pinned == is_pinned { return }
  if is_pinned { @ledger.unrank(node) } else { @ledger.rank(node, @shelf.held[node].size) }
  @shelf.set_pinned(node, is_pinned)
}

// Takes a state off the shelf. Each one leaves this way, so that its steps can be forgotten.
fn take_state<State: Owned>(edit states: Shelf<State>, edit kept: Retention, node: Node) -> State {
  proved require states.held.has(node) and not states.held[node].is_pinned
  claim states.used == (old states).used - (old states).held[node].size

  kept.note_loose_end(node)
  states.remove(node)
}

// Takes the victims' states off the shelf, for an offer or a lower budget.
fn hand_back<Step: Key + Copy + Owned, State: Owned>(
  edit states: Shelf<State>,
  edit kept: Retention,
  shape: Paths<Step>,
  victims: [Candidate],
) -> List<Dropped<Step, State>> {
  spec before = old states

  proved require ledger.are_distinct(victims)
  proved require every victim in victims {
    shape.has(victim.node) and before.droppable_size(victim.node) == victim.size
  }

  claim result.size == victims.size and states.budget == before.budget
  claim every node: Node {
    states.held.has(node) == (before.held.has(node) and not ledger.is_among(node, victims))
  }

  claim states.used == before.used - victims.sum(victim => victim.size)
  claim every at, gone in result {
    shape.node_of(gone.beginning) == victims[at].node
      and before.held.get(victims[at].node) is some(held)
      and identical(gone.state, held.state)
  }

  claim every node: Node {
    if ledger.is_among(node, victims) {
      not states.held.has(node) and any gone in result { shape.node_of(gone.beginning) == node }
    } else {
      identical(states.held.get(node), before.held.get(node))
    }
  }

  claim kept.only_loosened(old kept)
  claim every node: Node {
    states.held.has(node) == before.held.has(node) or kept.has_noted(node)
  }

  var dropped = List<Dropped<Step, State>>()
  for at, victim in victims {
    // So far, each state that has gone has freed its size, and left a loose end.
    invariant states.used == before.used - victims[..at].sum(gone => gone.size)
    invariant every other: Node {
      states.held.has(other) == before.held.has(other) or kept.has_noted(other)
    }

    invariant dropped.size == at and kept.only_loosened(old kept)
    invariant every i, other in victims { states.held.has(other.node) == (i >= at) }
    invariant every other: Node {
      identical(states.held.get(other), before.held.get(other))
        or (ledger.is_among(other, victims) and not states.held.has(other))
    }

    // This step keeps the proof short enough for an importer's release to find it again.
    prove states.held[victim.node].size == victim.size
    dropped.push(Dropped {
      beginning: shape.steps_to(victim.node),
      state: take_state(edit states, edit kept, victim.node),
    })
  }

  dropped
}
