// The edges of the trie, with a count of those from each node and those with each step.
//
// A step is just a number here. An importer's release proves generic code again for its own types,
// and whether it finds a long proof depends on the type. So the counting is kept out of that code.

import ./nodes { Node, root }
import ./numbering { Numbering }
import ./padded { Padded }

pub data Edge { parent: Node, step: Size }

// Each node but the root has one edge that leads to it, and callers know an edge by that node.
pub type Edges {
  numbering: Numbering<Edge> = Numbering.new(),
  child_counts: Padded<Int> = Padded.new(),
  step_uses: Padded<Int> = Padded.new(),
}
  claim @counts_are_current()

// Edges are numbered from 0, and the nodes that they lead to come after the root.
fn node_for(number: Size) -> Node { number + 1 }

fn number_for(node: Node) -> Size {
  proved require node != root

  node - 1
}

pub fn Edges.new() -> Edges {
  claim result.count() == 0 and result.node_limit() == 1
  claim every node: Node { result.get(node) is none }

  Edges {}
}

pub fn Edges.count(self) -> Size { @numbering.count() }

// Whether an edge leads to a node.
pub fn Edges.has(self, node: Node) -> Bool { node != root and @numbering.has(number_for(node)) }

pub fn Edges.has_any_from(self, node: Node) -> Bool { @child_counts.get(node) > 0 }

// Returns the edge that leads to a node.
pub fn Edges.to(self, node: Node) -> Edge {
  proved require @has(node)

  @numbering.key(number_for(node))
}

// Returns the node that an edge leads to, if it was added.
pub inline fn Edges.find(self, edge: Edge) -> Node? {
  claim if result is some(node) { @get(node) == edge }

  node_for(try @numbering.find(edge))
}

// Adds an edge that's new, and returns the node that it leads to.
pub fn Edges.add(edit self, edge: Edge) -> Node {
  spec before = old self

  proved require @find(edge) is none
  claim before.get(result) is none and @get(result) == edge and @same_but_for(before, result)
  claim result <= before.node_limit() and @node_limit() == max(before.node_limit(), result + 1)

  number = @numbering.add(edge)
  @child_counts.slot(edge.parent) += 1
  @step_uses.slot(edge.step) += 1
  node_for(number)
}

// Removes the edge that leads to a node, and returns whether any other has its step.
pub fn Edges.remove(edit self, node: Node) -> Bool {
  spec before = old self

  proved require @has(node)
  claim @get(node) is none and @same_but_for(before, node)
  claim @node_limit() == before.node_limit() and @count() == before.count() - 1
  claim every other: Node {
    other == before.to(node).parent or @has_any_from(other) == before.has_any_from(other)
  }

  claim result or every other: Node {
    if @get(other) is some(edge) { edge.step != before.to(node).step }
  }

  edge = @to(node)
  proof all_are_counted(self)
  @numbering.remove(number_for(node))
  @child_counts.slot(edge.parent) -= 1
  @step_uses.slot(edge.step) -= 1
  proof all_are_counted(self)
  @step_uses.get(edge.step) > 0
}

// The edge that leads to a node, if any does.
pub spec fn Edges.get(self, node: Node) -> Edge? {
  if node == root { none } else { @numbering.get(number_for(node)) }
}

// Every node that there has ever been is below this.
pub spec fn Edges.node_limit(self) -> Int { @numbering.limit() + 1 }

// Lists the nodes that the edges lead to.
pub spec fn Edges.nodes(self) -> List<Int> {
  opaque

  claim result.size == @count() and result.all_distinct(node => node)
  claim every node: Node { result.has(node) == @has(node) } by {
    if @get(node) is some(edge) {
      prove @find(edge) == node and @numbering.key_list().has(edge)
    }
  }

  @numbering.key_list().map(edge => Int(@find(edge) else root))
}

pub spec fn Edges.same_but_for(self, before: Edges, changed: Node) -> Bool {
  every node: Node { node == changed or @get(node) == before.get(node) }
}

spec fn Edges.counts_are_current(self) -> Bool {
  opaque

  edges = @numbering.key_list()
  every at: Size {
    @child_counts.get(at) == edges.count(edge => edge.parent == at)
      and @step_uses.get(at) == edges.count(edge => edge.step == at)
  }
}

pub proof fn all_are_counted(edges: Edges) {
  claim every node: Node {
    if edges.get(node) is some(edge) {
      edges.has_any_from(edge.parent) and edges.step_uses.get(edge.step) > 0
    }
  }
}

// Returns where one of the edges from a node leads.
pub spec fn Edges.some_child(self, node: Node) -> Node {
  opaque

  require @has_any_from(node)
  claim @get(result) is some(edge) and edge.parent == node

  edge = @numbering.key_list().first_where(edge => edge.parent == node) else return root
  @find(edge) else root
}
