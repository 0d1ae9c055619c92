// The states that may be dropped, in the order that they'd go. It's a binary heap that knows where
// each node is, so that a state can move when its worth changes.

import ./paths { Node }

pub data Candidate {
  node: Node,
  rework: i128,
  size: Size,
  arrival: Size,  // It's larger for a state that was offered later.
} where rework >= 0 and size > 0

// Whether `a` is dropped before `b`. In a tie the newer state goes, so that equals don't keep
// pushing each other out before any is used.
fn goes_before(a: Candidate, b: Candidate) -> Bool {
  order = compare_worth(a, b)
  order < 0 or (order == 0 and a.arrival > b.arrival)
}

// Below this, a rework times any size fits in an i128.
const small_rework: i128 = 1 << 70

// Returns a number with the sign of `a.rework / a.size - b.rework / b.size`, with no rounding.
fn compare_worth(a: Candidate, b: Candidate) -> i128 {
  claim (result < 0) == (a.rework * b.size < b.rework * a.size)
  claim (result == 0) == (a.rework * b.size == b.rework * a.size)

  if a.rework < small_rework and b.rework < small_rework {
    return a.rework * b.size - b.rework * a.size
  }

  proof wholes_decide(a, b)
  proof wholes_decide(b, a)
  wholes = a.rework / a.size - b.rework / b.size
  if wholes != 0 { wholes } else { (a.rework % a.size) * b.size - (b.rework % b.size) * a.size }
}

// Of two fractions, the one with the smaller whole part is the smaller.
proof fn wholes_decide(a: Candidate, b: Candidate) {
  claim if a.rework / a.size < b.rework / b.size { a.rework * b.size < b.rework * a.size }

  whole = b.rework / b.size
  if a.rework / a.size < whole { prove a.rework * b.size < whole * a.size * b.size }
}

pub type Ranking {
  heap: List<Candidate> = [],
  positions: List<Size?> = [],  // Where each node is in the heap.
}
  claim every at, candidate in @heap {
    candidate.node < @positions.size and @positions[candidate.node] == at
  }
  claim every node, position in @positions {
    if position is some(at) { at < @heap.size and @heap[at].node == node }
  }

pub fn Ranking.new() -> Ranking {
  claim every node: Node { result.size_of(node) == 0 }

  Ranking {}
}

// Returns the state that's the next to go.
pub fn Ranking.first(self) -> Candidate? {
  claim if result is some(first) { @size_of(first.node) == first.size }

  @heap.first()
}

// Adds a node that isn't ranked yet.
pub fn Ranking.add(edit self, candidate: Candidate) {
  proved require @size_of(candidate.node) == 0
  claim @size_of(candidate.node) == candidate.size and @same_but_for(old self, candidate.node)

  if candidate.node >= @positions.size { @positions.grow_to(candidate.node + 1, none) }
  @positions[candidate.node] = @heap.size
  @heap.push(candidate)
  @settle(@heap.size - 1)
}

// Takes a node out, if it's ranked.
pub fn Ranking.remove(edit self, node: Node) {
  claim @size_of(node) == 0 and @same_but_for(old self, node)

  at = @position(node) else return
  @swap(at, @heap.size - 1)
  _ = @heap.pop()
  @positions[node] = none
  if at < @heap.size { @settle(at) }
}

// Changes a node's rework, if it's ranked.
pub fn Ranking.set_rework(edit self, node: Node, rework: i128) {
  claim @same_members(old self)

  at = @position(node) else return
  @heap[at].rework = rework
  @settle(at)
}

fn Ranking.position(self, node: Node) -> Size? { try @positions.get(node) }

// Moves the one candidate that may be out of order up or down to its place.
fn Ranking.settle(edit self, start: Size) {
  claim @same_members(old self)

  var at = start
  while at > 0 and goes_before(@heap[at], @heap[(at - 1) / 2]) {
    @swap(at, (at - 1) / 2)
    at = (at - 1) / 2
  }

  while 2 * at + 1 < @heap.size {
    var child = 2 * at + 1
    if child + 1 < @heap.size and goes_before(@heap[child + 1], @heap[child]) { child += 1 }
    if not goes_before(@heap[child], @heap[at]) { return }
    @swap(at, child)
    at = child
  }
}

fn Ranking.swap(edit self, a: Size, b: Size) {
  claim @same_members(old self)

  @heap.swap(a, b)
  @positions[@heap[a].node] = a
  @positions[@heap[b].node] = b
}

// The size of a node's state, or 0 if it isn't ranked.
pub spec fn Ranking.size_of(self, node: Node) -> Int {
  if node < @positions.size and @positions[node] is some(at) { @heap[at].size } else { 0 }
}

pub spec fn Ranking.same_members(self, before: Ranking) -> Bool {
  every node: Node { @size_of(node) == before.size_of(node) }
}

pub spec fn Ranking.same_but_for(self, before: Ranking, changed: Node) -> Bool {
  every node: Node { node == changed or @size_of(node) == before.size_of(node) }
}
