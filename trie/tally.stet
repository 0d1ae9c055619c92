// Counts the requests at or beneath each node, wherever they resume.

import ./paths { Node, Paths, root }

pub type Tally { counts: List<Int> = [] }

pub fn Tally.new() -> Tally { Tally {} }

// A node that no request has come to may be past the end of the list.
pub fn Tally.count(self, node: Node) -> Int {
  if node < @counts.size { @counts[node] } else { 0 }
}

// Changes the count of each node from the end of a sequence up to the root.
pub fn Tally.add<Step: Key + Copy + Owned>(edit self, shape: Paths<Step>, end: Node, change: Int) {
  @counts.grow_to(shape.node_limit(), 0)
  var node = end
  loop {
    @counts[node] += change
    if node == root { return }
    node = shape.parent(node)
  }
}
