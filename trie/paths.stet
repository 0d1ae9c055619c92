// The shape of the trie. It gives a number to each beginning of the sequences that were added.

import ./numbering { Numbering }

// Stands for one beginning. Once that's removed, its number may go to another.
pub type Node = Size

// The beginning that has no steps.
pub const root: Node = 0

type Edge { parent: Node, step: Size }

pub type Paths<Step: Key + Copy + Owned> {
  // Each step is stored once, and an edge has its number.
  steps: Numbering<Step> = Numbering.new(),
  edges: Numbering<Edge> = Numbering.new(),  // The edge with number n leads to node n + 1.
  step_uses: List<Size> = [],                // How many edges have each step.
  child_counts: List<Size> = [0],
}

pub fn Paths.new() -> Paths<Step> { Paths {} }

// Every node is below this.
pub fn Paths.node_limit(self) -> Size { @child_counts.size }

// Returns the number of nodes besides the root.
pub fn Paths.step_count(self) -> Size { @edges.count() }

pub fn Paths.has(self, node: Node) -> Bool { node == root or @edges.has(node - 1) }

// Whether it's a node with no children. The root never counts as one.
pub fn Paths.is_leaf(self, node: Node) -> Bool {
  node != root and @has(node) and @child_counts[node] == 0
}

pub fn Paths.parent(self, node: Node) -> Node {
  proved require node != root and @has(node)

  @edges.key(node - 1).parent
}

pub inline fn Paths.child(self, parent: Node, step: Step) -> Node? {
  edge = Edge { parent, step: try @steps.find(step) }
  (try @edges.find(edge)) + 1
}

// Adds a sequence, and returns the node that each of its steps leads to.
pub fn Paths.add(edit self, steps: [Step]) -> List<Node> {
  claim @grew_from(old self) and @added(old self, steps, result)

  var path = List<Node>(), node = root
  for at, step in steps {
    // So far, it's as if just the first steps had been added.
    invariant @grew_from(old self) and @added(old self, steps[..at], path)
    invariant node == end_of(path, at) and node < @node_limit()

    node = @child_or_add(node, step)
    path.push(node)
  }

  path
}

fn Paths.child_or_add(edit self, parent: Node, step: Step) -> Node {
  proved require @has(parent)
  claim @child(parent, step) == result and @has(result) and @parent_of(result) == parent
  claim @grew_from(old self) and @keeps_parents(old self)

  if @child(parent, step) is some(node) { return node }
  number = @steps.find(step) else @steps.add(step)
  if number == @step_uses.size { @step_uses.push(0) }
  @step_uses[number] += 1

  node = @edges.add(Edge { parent, step: number }) + 1
  if node == @child_counts.size { @child_counts.push(0) }
  @child_counts[parent] += 1
  node
}

// Removes a leaf, and its step too if no other edge has that.
pub fn Paths.remove(edit self, leaf: Node) {
  proved require @is_leaf(leaf)

  edge = @edges.key(leaf - 1)
  @edges.remove(leaf - 1)
  @child_counts[edge.parent] -= 1
  @step_uses[edge.step] -= 1
  if @step_uses[edge.step] == 0 { @steps.remove(edge.step) }
}

pub fn Paths.find(self, beginning: [Step]) -> Node? {
  claim result == @node_of(beginning)

  var node = root
  for at, step in beginning {
    invariant @node_of(beginning[..at]) == node

    node = try @child(node, step)
  }

  node
}

// Returns the nodes on the way down from the root, which is left out, to `end`.
pub fn Paths.path_to(self, end: Node) -> List<Node> {
  proved require @has(end)

  var path = List<Node>(), node = end
  while node != root {
    path.push(node)
    node = @parent(node)
  }

  path.reverse()
  path
}

// Returns the beginning that a node stands for.
pub fn Paths.steps_to(self, node: Node) -> List<Step> {
  require node < @node_limit()
  claim @node_of(result) == node by { steps_lead_back(self, node) }

  var beginning = List<Step>(), at = node
  while at != root {
    decreases at
    invariant at < @node_limit() and @beginning_of(at) + beginning.reversed() == @beginning_of(node)

    edge = @edges.key(at - 1)
    beginning.push(@steps.key(edge.step))
    at = edge.parent
  }

  beginning.reverse()
  beginning
}

// The node that a beginning leads to, if it was added.
pub spec fn Paths.node_of(self, beginning: [Step]) -> Node? {
  claim if result is some(node) {
    node < @node_limit() and (node == root) == (beginning.size == 0)
  }

  if beginning.size == 0 { return root }
  parent = @node_of(beginning[..beginning.size - 1]) else return none
  @child(parent, beginning[beginning.size - 1])
}

// The beginning that leads to a node.
spec fn Paths.beginning_of(self, node: Node) -> List<Step> {
  require node < @node_limit()
  decreases node

  if node == root { return [] }
  edge = @edges.key(node - 1)
  @beginning_of(edge.parent) + [@steps.key(edge.step)]
}

proof fn steps_lead_back<Step: Key + Copy + Owned>(paths: Paths<Step>, node: Node) {
  require node < paths.node_limit()
  decreases node
  claim paths.node_of(paths.beginning_of(node)) == node

  if node != root { steps_lead_back(paths, paths.edges.key(node - 1).parent) }
}

pub spec fn Paths.parent_of(self, node: Int) -> Int {
  if @edges.has(node - 1) { @edges.key(node - 1).parent } else { root }
}

spec fn Paths.keeps_parents(self, before: Paths<Step>) -> Bool {
  every node in 0..before.node_limit() { @parent_of(node) == before.parent_of(node) }
}

// The node that a path has reached after some of its steps.
pub spec fn end_of(path: [Int], done: Int) -> Int {
  if 0 < done <= path.size { path[done - 1] } else { root }
}

// The steps lead along the path, and the only new nodes are on it, where they took the next
// numbers.
pub spec fn Paths.added(self, before: Paths<Step>, steps: [Step], path: [Node]) -> Bool {
  path.size == steps.size
    and @node_limit() == max(before.node_limit(), end_of(path, path.size) + 1)
    and @keeps_parents(before)
    and (every node in before.node_limit()..@node_limit() { path.has(node) })
    and every at, node in path {
      parent = end_of(path, at)
      parent < node < @node_limit()
        and @child(Node(parent), steps[at]) == node
        and @parent_of(node) == parent
        and (node < before.node_limit() or node == max(before.node_limit(), parent + 1))
    }
}

// Each beginning of the steps that were added leads to its place on their path.
pub proof fn path_is_followed<Step: Key + Copy + Owned>(
  before: Paths<Step>,
  after: Paths<Step>,
  steps: [Step],
  path: [Node],
  done: Int,
) {
  require after.added(before, steps, path), 0 <= done <= steps.size
  decreases done
  claim after.node_of(steps[..done]) is some(node) and node == end_of(path, done)

  if done > 0 { path_is_followed(before, after, steps, path, done - 1) }
}

// Every edge that was there is as it was, and the others lead to new nodes.
pub spec fn Paths.grew_from(self, before: Paths<Step>) -> Bool {
  @node_limit() >= before.node_limit() and every parent: Node {
    every step: Step {
      match before.child(parent, step) {
        some(node) => @child(parent, step) == node
        none => (@child(parent, step) else before.node_limit()) >= before.node_limit()
      }
    }
  }
}

// No two beginnings share a node.
pub proof fn one_beginning_each<Step: Key + Copy + Owned>(
  paths: Paths<Step>,
  a: [Step],
  b: [Step],
) {
  decreases a.size
  claim if paths.node_of(a) is some(node) and paths.node_of(b) == node { a == b }

  if a.size > 0 and b.size > 0 { one_beginning_each(paths, a[..a.size - 1], b[..b.size - 1]) }
}

pub proof fn one_beginning_for<Step: Key + Copy + Owned>(paths: Paths<Step>, a: [Step]) {
  claim every b: List<Step> {
    if paths.node_of(a) is some(node) and paths.node_of(b) == node { a == b }
  }
}

// As the trie grows, a beginning keeps its node, and no other beginning gets that node.
pub proof fn nodes_are_kept<Step: Key + Copy + Owned>(
  before: Paths<Step>,
  after: Paths<Step>,
  beginning: [Step],
) {
  require after.grew_from(before)
  decreases beginning.size
  claim match before.node_of(beginning) {
    some(node) => after.node_of(beginning) == node
    none => (after.node_of(beginning) else before.node_limit()) >= before.node_limit()
  }

  if beginning.size > 0 {
    nodes_are_kept(before, after, beginning[..beginning.size - 1])
  }
}

// Once a sequence leaves the trie, it doesn't come back.
pub proof fn stays_outside<Step: Key + Copy + Owned>(
  paths: Paths<Step>,
  steps: [Step],
  left: Int,
  done: Int,
) {
  require 0 <= left <= done <= steps.size, paths.node_of(steps[..left]) is none
  decreases done
  claim paths.node_of(steps[..done]) is none

  if done > left { stays_outside(paths, steps, left, done - 1) }
}
