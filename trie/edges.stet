// The edges of the trie, with a count of those from each node and those with each step.
//
// A step is just a number here. An importer's release proves generic code again for its own types,
// and whether it finds a long proof depends on the type. So the counting is kept out of that code.

import ./numbering { Numbering }

pub data Edge { parent: Size, step: Size }

pub type Edges {
  pub readonly numbering: Numbering<Edge> = Numbering.new(),
  // Past their ends, the counts are 0.
  child_counts: List<Size> = [],
  step_uses: List<Size> = [],
}
  claim @counts_are_current()

pub fn Edges.new() -> Edges {
  claim result.numbering.count() == 0 and result.numbering.limit() == 0
  claim every number: Size { result.get(number) is none }

  Edges {}
}

pub fn Edges.has_any_from(self, node: Size) -> Bool { count_at(@child_counts, node) > 0 }

// Adds an edge that's new, and returns its number.
pub fn Edges.add(edit self, edge: Edge) -> Size {
  spec before = old @numbering

  proved require @numbering.find(edge) is none
  claim before.get(result) is none
    and @get(result) == edge
    and @numbering.same_but_for(before, result)
  claim result <= before.limit() and @numbering.limit() == max(before.limit(), result + 1)

  number = @numbering.add(edge)
  count_one(edit @child_counts, edge.parent)
  count_one(edit @step_uses, edge.step)
  number
}

// Removes an edge, and returns whether any other has its step.
pub fn Edges.remove(edit self, number: Size) -> Bool {
  spec before = old @numbering

  proved require @numbering.has(number)
  claim @get(number) is none and @numbering.same_but_for(before, number)
  claim @numbering.limit() == before.limit() and @numbering.count() == before.count() - 1
  claim every node: Size {
    node == before.key(number).parent or @has_any_from(node) == (old self).has_any_from(node)
  }

  claim result or every other: Size {
    if @get(other) is some(edge) { edge.step != before.key(number).step }
  }

  edge = @numbering.key(number)
  proof all_are_counted(self)
  @numbering.remove(number)
  @child_counts[edge.parent] -= 1
  @step_uses[edge.step] -= 1
  proof all_are_counted(self)
  @step_uses[edge.step] > 0
}

fn count_at(counts: [Size], at: Size) -> Size {
  if at < counts.size { counts[at] } else { 0 }
}

fn count_one(edit counts: List<Size>, at: Size) {
  if at >= counts.size { counts.grow_to(at + 1, 0) }
  counts[at] += 1
}

pub spec fn Edges.get(self, number: Size) -> Edge? { @numbering.get(number) }

spec fn Edges.counts_are_current(self) -> Bool {
  opaque

  edges = @numbering.key_list()
  every at: Size {
    count_at(@child_counts, at) == edges.count(edge => edge.parent == at)
      and count_at(@step_uses, at) == edges.count(edge => edge.step == at)
  }
}

pub proof fn all_are_counted(edges: Edges) {
  claim every number: Size {
    if edges.get(number) is some(edge) {
      edges.has_any_from(edge.parent) and count_at(edges.step_uses, edge.step) > 0
    }
  }
}

// Returns the number of an edge from a node.
pub spec fn Edges.some_from(self, node: Size) -> Size {
  opaque

  require @has_any_from(node)
  claim @get(result) is some(edge) and edge.parent == node

  edge = @numbering.key_list().first_where(edge => edge.parent == node) else return 0
  @numbering.find(edge) else 0
}
