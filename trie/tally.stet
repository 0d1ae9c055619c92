// Counts the requests at or beneath each node, wherever they resume.

import ./nodes { Node, root }
import ./padded { Padded }

pub type Tally { counts: Padded<Int> = Padded.new() }

pub fn Tally.new() -> Tally { Tally {} }

pub fn Tally.count(self, node: Node) -> Int { @counts.get(node) }

// Changes the count of the root, and of each node of a path from there.
pub fn Tally.add(edit self, path: [Node], change: Int) {
  proved require path.all_distinct(node => node) and not path.has(root)
  proved require every node: Node {
    if node == root or path.has(node) { 0 <= @count(node) + change <= Int.max_value() }
  }

  claim every node: Node {
    @count(node) == (old self).count(node) + if node == root or path.has(node) { change } else { 0 }
  }

  @counts.slot(root) += change
  for at, node in path {
    invariant every other: Node {
      @count(other)
        == (old self).count(other) + if other == root or path[..at].has(other) { change } else { 0 }
    }

    @counts.slot(node) += change
  }
}
