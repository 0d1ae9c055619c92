// Counts the requests at or beneath each node, wherever they resume.

import ./paths { Node, root }

pub type Tally { counts: List<Int> = [] }

pub fn Tally.new() -> Tally { Tally {} }

// A node that no request has come to may be past the end of the list.
pub fn Tally.count(self, node: Node) -> Int {
  if node < @counts.size { @counts[node] } else { 0 }
}

// Changes the count of the root, and of each node of a path from there.
pub fn Tally.add(edit self, path: [Node], change: Int) {
  @add_at(root, change)
  for node in path { @add_at(node, change) }
}

fn Tally.add_at(edit self, node: Node, change: Int) {
  if node >= @counts.size { @counts.grow_to(node + 1, 0) }
  @counts[node] += change
}
