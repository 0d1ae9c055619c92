// The states that may be dropped, in the order that they'd go. It's a binary heap that knows where
// each node is, so that a state can move when its worth changes.

import ./nodes { Node }

pub data Candidate {
  node: Node,
  rework: i128,
  size: Size,
  last_request: u64 = 0,  // It's larger for a beginning that was requested later, or 0 for never.
  arrival: u64,           // It's larger for a state that was offered later.
} where rework >= 0 and size > 0

// Whether `a` is dropped before `b`. In a tie the one that was requested longer ago goes. If that
// ties too the newer state goes, so that equals don't keep pushing each other out before any is
// used.
fn goes_before(a: Candidate, b: Candidate) -> Bool {
  claim if result { is_worth_at_most(a, b) } else { is_worth_at_most(b, a) }

  order = compare_worth(a, b)
  if order != 0 { return order < 0 }
  if a.last_request != b.last_request { return a.last_request < b.last_request }
  a.arrival > b.arrival
}

pub spec fn is_worth_at_most(a: Candidate, b: Candidate) -> Bool {
  opaque
  a.rework * b.size <= b.rework * a.size
}

proof fn worths_chain(a: Candidate, b: Candidate, c: Candidate) {
  about is_worth_at_most(a, b), is_worth_at_most(b, c)
  claim if is_worth_at_most(a, b) and is_worth_at_most(b, c) { is_worth_at_most(a, c) }
}

// Below this, a rework times any size fits in an i128.
const small_rework: i128 = 1 << 70

// Returns a number with the sign of `a.rework / a.size - b.rework / b.size`, with no rounding.
fn compare_worth(a: Candidate, b: Candidate) -> i128 {
  claim (result < 0) == (a.rework * b.size < b.rework * a.size)
  claim (result == 0) == (a.rework * b.size == b.rework * a.size)

  if a.rework < small_rework and b.rework < small_rework {
    return a.rework * b.size - b.rework * a.size
  }

  proof wholes_decide(a, b)
  proof wholes_decide(b, a)
  wholes = a.rework / a.size - b.rework / b.size
  if wholes != 0 { wholes } else { (a.rework % a.size) * b.size - (b.rework % b.size) * a.size }
}

// Of two fractions, the one with the smaller whole part is the smaller.
proof fn wholes_decide(a: Candidate, b: Candidate) {
  claim if a.rework / a.size < b.rework / b.size { a.rework * b.size < b.rework * a.size }

  whole = b.rework / b.size
  if a.rework / a.size < whole { prove a.rework * b.size < whole * a.size * b.size }
}

pub type Ranking { heap: Slots = Slots {} }
  claim @heap.is_ordered()

// The heap itself, which is out of order partway through a change.
type Slots {
  items: List<Candidate> = [],
  positions: List<Size?> = [],  // Where each node is in the heap.
}
  claim every at, candidate in @items {
    candidate.node < @positions.size and @positions[candidate.node] == at
  }
  claim every node, position in @positions {
    if position is some(at) { at < @items.size and @items[at].node == node }
  }

pub fn Ranking.new() -> Ranking {
  claim every node: Node { result.get(node) is none }

  Ranking {}
}

// Returns the state that's the next to go.
pub fn Ranking.first(self) -> Candidate? {
  claim if result is some(first) { @get(first.node) == first }
  claim every node: Node {
    if @get(node) is some(other) { result is some(first) and is_worth_at_most(first, other) }
  } by {
    if node < @heap.positions.size and @heap.positions[node] is some(at) { top_is_least(@heap, at) }
  }

  @heap.items.first()
}

// Adds a node that isn't ranked yet.
pub fn Ranking.add(edit self, candidate: Candidate) {
  proved require @get(candidate.node) is none
  claim @get(candidate.node) == candidate and @same_but_for(old self, candidate.node)

  if candidate.node >= @heap.positions.size { @heap.positions.grow_to(candidate.node + 1, none) }
  @heap.positions[candidate.node] = @heap.items.size
  @heap.items.push(candidate)
  @heap.settle(@heap.items.size - 1)
}

// Takes a node out, if it's ranked.
pub fn Ranking.remove(edit self, node: Node) {
  claim @get(node) is none and @same_but_for(old self, node)

  at = @heap.position(node) else return
  @heap.swap(at, @heap.items.size - 1)
  _ = @heap.items.pop()
  @heap.positions[node] = none
  if at < @heap.items.size { @heap.settle(at) }
}

// Changes a node's rework, if it's ranked.
pub fn Ranking.set_rework(edit self, node: Node, rework: i128) {
  require rework >= 0
  claim @same_but_for(old self, node)
  claim match (old self).get(node) {
    some(was) => @get(node) == Candidate { ..was, rework }
    none => @get(node) is none
  }

  at = @heap.position(node) else return
  @heap.items[at].rework = rework
  @heap.settle(at)
}

// Changes when a node was last requested, if it's ranked.
pub fn Ranking.set_last_request(edit self, node: Node, last_request: u64) {
  claim @same_but_for(old self, node)
  claim match (old self).get(node) {
    some(was) => @get(node) == Candidate { ..was, last_request }
    none => @get(node) is none
  }

  at = @heap.position(node) else return
  @heap.items[at].last_request = last_request
  @heap.settle(at)
}

fn Slots.position(self, node: Node) -> Size? { try @positions.get(node) }

// Moves the one candidate that may be out of order up or down to its place.
fn Slots.settle(edit self, start: Size) {
  proved require start < @items.size and @is_ordered_around(start)
  claim @is_ordered() and @same_candidates(old self)

  var at = start
  while at > 0 and goes_before(@items[at], @items[(at - 1) / 2]) {
    // Only the candidate that's moving may be out of order.
    invariant 0 <= at < @items.size and @is_ordered_around(at) and @same_candidates(old self)

    @swap(at, (at - 1) / 2)
    at = (at - 1) / 2
  }

  while 2 * at + 1 < @items.size {
    invariant 0 <= at < @items.size and @is_ordered_around(at) and @same_candidates(old self)
    invariant at == 0 or is_worth_at_most(@items[(at - 1) / 2], @items[at])

    var child = 2 * at + 1
    if child + 1 < @items.size and goes_before(@items[child + 1], @items[child]) { child += 1 }
    if not goes_before(@items[child], @items[at]) { return }
    @swap(at, child)
    at = child
  }
}

fn Slots.swap(edit self, a: Size, b: Size) {
  proved require a < @items.size and b < @items.size
  claim @items == (old @items).swapped(a, b) and @same_candidates(old self)

  @items.swap(a, b)
  @positions[@items[a].node] = a
  @positions[@items[b].node] = b
}

spec fn Slots.get(self, node: Node) -> Candidate? {
  if node < @positions.size and @positions[node] is some(at) { @items[at] } else { none }
}

// A node's candidate, if it's ranked.
pub spec fn Ranking.get(self, node: Node) -> Candidate? { @heap.get(node) }

// The size of a node's state, or 0 if it isn't ranked.
pub spec fn Ranking.size_of(self, node: Node) -> Int {
  if @get(node) is some(candidate) { candidate.size } else { 0 }
}

pub spec fn Ranking.same_members(self, before: Ranking) -> Bool {
  every node: Node { @size_of(node) == before.size_of(node) }
}

spec fn Slots.same_candidates(self, before: Slots) -> Bool {
  every node: Node { @get(node) == before.get(node) }
}

pub spec fn Ranking.same_but_for(self, before: Ranking, changed: Node) -> Bool {
  every node: Node { node == changed or @get(node) == before.get(node) }
}

// No candidate is worth less than its parent in the heap.
spec fn Slots.is_ordered(self) -> Bool {
  every at in 1..@items.size { is_worth_at_most(@items[(at - 1) / 2], @items[at]) }
}

// The heap would be in order without the candidate at one position.
spec fn Slots.is_ordered_around(self, gap: Int) -> Bool {
  every at in 1..@items.size {
    parent = (at - 1) / 2
    if parent == gap {
      gap == 0 or is_worth_at_most(@items[(gap - 1) / 2], @items[at])
    } else {
      at == gap or is_worth_at_most(@items[parent], @items[at])
    }
  }
}

proof fn top_is_least(heap: Slots, at: Int) {
  require heap.is_ordered(), 0 <= at < heap.items.size
  decreases at
  claim is_worth_at_most(heap.items[0], heap.items[at])

  if at > 0 { top_is_least(heap, (at - 1) / 2) }
}
