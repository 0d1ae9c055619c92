// The spec's rule for what goes when space is short. Only proofs use this. It works each loss out
// from the history, and knows nothing of the ledger's totals or the ranking's heap.

import ./history { History }
import ./rework { loss }

// The states that compete for space, and how far they are over the budget. For a lower budget
// those are the saved states, and for an offer they include the offered one too.
pub spec data Contest {
  history: History,
  // What each node's state would free. That's 0 if it has none, or if it's pinned.
  sizes: List<Int>,
  shortfall: Int,
} where sizes.size == history.places.size

// Whether space is short, and no state's loss would add less rework per unit of size than this
// one's.
pub spec fn Contest.is_next(self, victim: Int) -> Bool {
  opaque
  @shortfall > 0 and @history.has(victim) and @sizes[victim] > 0 and every other, size in @sizes {
    size == 0 or loss(@history, victim) * size <= loss(@history, other) * @sizes[victim]
  }
}

// Whether each of these states is the next to go, once those before it have gone.
pub spec fn Contest.drops(self, victims: [Int]) -> Bool {
  last = victims.last() else return true
  earlier = victims[..victims.size - 1]
  @drops(earlier) and @after(earlier).is_next(last)
}

// Whether dropping these in turn makes room.
pub spec fn Contest.is_settled_by(self, victims: [Int]) -> Bool {
  @drops(victims) and @after(victims).shortfall <= 0
}

// Whether a state's own turn to go comes before there's room.
pub spec fn Contest.is_lost_by(self, node: Int) -> Bool {
  any victims: List<Int> { @drops(victims) and @after(victims).is_next(node) }
}

pub spec fn Contest.after(self, victims: [Int]) -> Contest {
  last = victims.last() else return self
  @after(victims[..victims.size - 1]).without(last)
}

pub spec fn Contest.without(self, victim: Int) -> Contest {
  if not @history.has(victim) { return self }

  Contest {
    history: @history.with_saved(victim, false),
    sizes: @sizes.with_item_at(victim, 0),
    shortfall: @shortfall - @sizes[victim],
  }
}
