// The shape of the trie. It gives a number to each beginning of the sequences that were added.

import ./edges { Edge, Edges }
import ./nodes { Node, end_of, root }
import ./numbering { Numbering }

spec data Beginnings<Step: Key + Copy + Owned> { items: List<List<Step>> }

pub type Paths<Step: Key + Copy + Owned> {
  // Each step is stored once, and an edge has its number.
  steps: Numbering<Step> = Numbering.new(),
  edges: Edges = Edges.new(),
  // What each node stands for.
  beginnings: ProofOnly<Beginnings<Step>> = proof_only(Beginnings { items: [[]] }),
}
  claim @beginnings.items.size == @edges.node_limit() and @beginnings.items[root].size == 0
  claim every node: Node {
    if @edges.get(node) is some(edge) {
      @has(edge.parent)
        and @steps.get(edge.step) is some(step)
        and @beginning_of(node) == @beginning_of(edge.parent) + [step]
    }
  }

pub fn Paths.new() -> Paths<Step> {
  claim every node: Node { result.has(node) == (node == root) }
  claim result.step_count() == 0

  Paths {}
}

// Returns the number of nodes besides the root.
pub fn Paths.step_count(self) -> Size { @edges.count() }

pub fn Paths.has(self, node: Node) -> Bool { node == root or @edges.has(node) }

// Whether it's a node with no children. The root never counts as one.
pub fn Paths.is_leaf(self, node: Node) -> Bool {
  node != root and @has(node) and not @edges.has_any_from(node)
}

pub fn Paths.parent(self, node: Node) -> Node {
  proved require node != root and @has(node)
  claim result == @parent_of(node) and @has(result)

  @edges.to(node).parent
}

pub inline fn Paths.child(self, parent: Node, step: Step) -> Node? {
  @edges.find(Edge { parent, step: try @steps.find(step) })
}

// Adds a sequence, and returns the node that each of its steps leads to.
pub fn Paths.add(edit self, steps: [Step]) -> List<Node> {
  claim @added(old self, steps, result)

  var path = List<Node>(), node = root
  for at, step in steps {
    // So far, it's as if just the first steps had been added.
    invariant @added(old self, steps[..at], path)
    invariant node == end_of(path, at) and @has(node) and @beginning_of(node) == steps[..at]

    node = @child_or_add(node, step)
    path.push(node)
  }

  path
}

fn Paths.child_or_add(edit self, parent: Node, step: Step) -> Node {
  proved require @has(parent)
  claim result != root and @has(result) and @parent_of(result) == parent
  claim @beginning_of(result) == @beginning_of(parent) + [step]
  claim @grew_from(old self)
  claim every node: Node { node == result or @has(node) == (old self).has(node) }

  if @child(parent, step) is some(node) { return node }
  number = @steps.find(step) else @steps.add(step)
  node = @edges.add(Edge { parent, step: number })
  @beginnings = proof_only(@beginnings.with_child(parent, step, node))
  node
}

// Removes a leaf, and its step too if no other edge has that.
pub fn Paths.remove(edit self, leaf: Node) {
  proved require @is_leaf(leaf)
  claim (old self).grew_from(self) and @step_count() == (old self).step_count() - 1
  claim every node: Node { @has(node) == (node != leaf and (old self).has(node)) }
  claim every node: Node {
    if @is_leaf(node) {
      (old self).is_leaf(node) or node == (old self).parent_of(leaf)
    }
  }

  proof edges.all_are_counted(@edges)
  step = @edges.to(leaf).step
  is_step_shared = @edges.remove(leaf)
  if not is_step_shared { @steps.remove(step) }
}

pub fn Paths.find(self, beginning: [Step]) -> Node? {
  claim result == @node_of(beginning)

  var node = root
  for at, step in beginning {
    invariant @node_of(beginning[..at]) == node

    node = try @child(node, step)
  }

  node
}

// Returns the nodes on the way down from the root, which is left out, to `end`.
pub fn Paths.path_to(self, end: Node) -> List<Node> {
  proved require @has(end)
  claim @leads_along(@beginning_of(end), result)

  var path = List<Node>(), node = end
  while node != root {
    decreases @beginning_of(node).size
    invariant @has(node) and @beginning_of(node).is_prefix_of(@beginning_of(end))
    invariant path.size + @beginning_of(node).size == @beginning_of(end).size
    invariant every at, other in path {
      other != root
        and @has(other)
        and @beginning_of(other) == @beginning_of(end)[..@beginning_of(end).size - at]
        and @parent_of(other) == if at + 1 < path.size { path[at + 1] } else { node }
    }

    path.push(node)
    node = @parent(node)
  }

  path.reverse()
  path
}

// Returns the beginning that a node stands for.
pub fn Paths.steps_to(self, node: Node) -> List<Step> {
  require @has(node)
  claim @node_of(result) == node by { nodes_stand_for(self, result) }

  var beginning = List<Step>(), at = node
  while at != root {
    decreases @beginning_of(at).size
    invariant @has(at) and @beginning_of(at) + beginning.reversed() == @beginning_of(node)

    edge = @edges.to(at)
    beginning.push(@steps.key(edge.step))
    at = edge.parent
  }

  beginning.reverse()
  beginning
}

// The node that a beginning leads to, if it was added.
pub spec fn Paths.node_of(self, beginning: [Step]) -> Node? {
  claim if result is some(node) {
    @has(node) and @beginning_of(node) == beginning and (node == root) == (beginning.size == 0)
  }

  if beginning.size == 0 { return root }
  parent = @node_of(beginning[..beginning.size - 1]) else return none
  @child(parent, beginning[beginning.size - 1])
}

spec fn Beginnings.with_child(self, parent: Int, step: Step, node: Int) -> Beginnings<Step> {
  require 0 <= parent < @items.size, 0 <= node <= @items.size

  beginning = @items[parent] + [step]
  if node == @items.size { return Beginnings { items: @items + [beginning] } }
  Beginnings { items: @items.with_item_at(node, beginning) }
}

// Lists the nodes besides the root.
pub spec fn Paths.nodes(self) -> List<Int> { @edges.nodes() }

// No node's beginning has more steps than this.
pub spec fn Paths.depth_limit(self) -> Int {
  opaque

  claim every node: Node { @beginning_of(node).size <= result }

  @beginnings.items.sum(beginning => beginning.size)
}

// The beginning that leads to a node.
pub spec fn Paths.beginning_of(self, node: Int) -> List<Step> {
  if 0 <= node < @beginnings.items.size { @beginnings.items[node] } else { [] }
}

// A node that isn't in use has the root as its parent.
pub spec fn Paths.parent_of(self, node: Node) -> Node {
  if @edges.get(node) is some(edge) { edge.parent } else { root }
}

// Whether these are the nodes that each of the steps leads to.
pub spec fn Paths.leads_along(self, steps: [Step], path: [Node]) -> Bool {
  path.size == steps.size and every at, node in path {
    node != root
      and @has(node)
      and @beginning_of(node) == steps[..at + 1]
      and @parent_of(node) == end_of(path, at)
  }
}

// The steps lead along the path, and the only new nodes are on it.
pub spec fn Paths.added(self, before: Paths<Step>, steps: [Step], path: [Node]) -> Bool {
  @grew_from(before) and @leads_along(steps, path) and every node: Node {
    if @has(node) { before.has(node) or path.has(node) }
  }
}

// Every node that was there is as it was.
pub spec fn Paths.grew_from(self, before: Paths<Step>) -> Bool {
  every node: Node {
    if before.has(node) {
      @has(node)
        and @beginning_of(node) == before.beginning_of(node)
        and @parent_of(node) == before.parent_of(node)
    }
  }
}

// A beginning leads to any node that stands for it.
pub proof fn nodes_stand_for<Step: Key + Copy + Owned>(paths: Paths<Step>, beginning: [Step]) {
  decreases beginning.size
  claim every node: Node {
    if paths.has(node) and paths.beginning_of(node) == beginning {
      paths.node_of(beginning) == node
    }
  }

  if beginning.size > 0 { nodes_stand_for(paths, beginning[..beginning.size - 1]) }
}

// The root and the nodes of a path are those that stand for the beginnings of its steps.
pub proof fn path_has_the_beginnings<Step: Key + Copy + Owned>(
  paths: Paths<Step>,
  steps: [Step],
  path: [Node],
) {
  require paths.leads_along(steps, path)
  claim path.all_distinct(node => node)
  claim every node: Node {
    (node == root or path.has(node))
      == (paths.has(node) and paths.beginning_of(node).is_prefix_of(steps))
  } by {
    nodes_stand_for(paths, paths.beginning_of(node))
    done = paths.beginning_of(node).size
    if 0 < done <= steps.size { prove paths.beginning_of(path[done - 1]) == steps[..done] }
  }
}

pub proof fn leaves_have_no_children<Step: Key + Copy + Owned>(paths: Paths<Step>) {
  claim every node: Node {
    paths.has(paths.parent_of(node)) and not paths.is_leaf(paths.parent_of(node))
  }

  // A parent has an edge from it, and a leaf has none.
  edges.all_are_counted(paths.edges)
}

// Adding a path makes no leaf but its end, and that's the only one that can be on it.
pub proof fn leaves_stay_or_end<Step: Key + Copy + Owned>(
  before: Paths<Step>,
  after: Paths<Step>,
  steps: [Step],
  path: [Node],
) {
  require after.added(before, steps, path)
  claim every node: Node {
    if after.is_leaf(node) {
      node == end_of(path, path.size) or (before.is_leaf(node) and not path.has(node))
    }
  } by {
    if before.has(node) and not before.is_leaf(node) {
      prove after.parent_of(before.some_child(node)) == node
    }
  }

  leaves_have_no_children(after)
}

// Returns a child of a node that isn't a leaf.
pub spec fn Paths.some_child(self, node: Node) -> Node {
  require node != root and @has(node) and not @is_leaf(node)
  claim result != root and @has(result) and @parent_of(result) == node

  @edges.some_child(node)
}

// No two beginnings share a node.
pub proof fn one_beginning_each<Step: Key + Copy + Owned>(paths: Paths<Step>) {
  claim every a: List<Step> {
    every b: List<Step> {
      if paths.node_of(a) is some(node) and paths.node_of(b) == node { a == b }
    }
  }
}

// As the trie grows, a beginning keeps its node, and no other beginning gets that node.
pub proof fn nodes_are_kept<Step: Key + Copy + Owned>(
  before: Paths<Step>,
  after: Paths<Step>,
  beginning: [Step],
) {
  require after.grew_from(before)
  claim match before.node_of(beginning) {
    some(node) => after.node_of(beginning) == node
    none => if after.node_of(beginning) is some(node) { not before.has(node) }
  }

  // A beginning that had no node can't lead to an old one, since that one would have stood for it.
  nodes_stand_for(before, beginning)
}

// Once a sequence leaves the trie, it doesn't come back.
pub proof fn stays_outside<Step: Key + Copy + Owned>(
  paths: Paths<Step>,
  steps: [Step],
  left: Int,
  done: Int,
) {
  require 0 <= left <= done <= steps.size, paths.node_of(steps[..left]) is none
  decreases done
  claim paths.node_of(steps[..done]) is none

  if done > left { stays_outside(paths, steps, left, done - 1) }
}

// Each beginning of a sequence that has a node has one too.
pub proof fn beginnings_are_added<Step: Key + Copy + Owned>(
  paths: Paths<Step>,
  beginning: [Step],
  steps: [Step],
) {
  claim if beginning.is_prefix_of(steps) and paths.node_of(steps) is not none {
    paths.node_of(beginning) is not none
  }
}
