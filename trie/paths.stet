// The shape of the trie. It gives a number to each beginning of the sequences that were added.

// Stands for one beginning. Nodes are numbered as they're added, so a parent comes first.
pub type Node = Size

// The beginning that has no steps.
pub const root: Node = 0

type Edge { parent: Node, step: Size }

pub type Paths<Step: Key + Copy + Owned> {
  steps: Set<Step>,  // Each step is stored once, and an edge has its position here.
  edges: Set<Edge>,  // The edge at position n leads to node n + 1.
}

pub fn Paths.new() -> Paths<Step> { Paths { steps: Set(), edges: Set() } }

pub fn Paths.node_count(self) -> Size { @edges.size + 1 }

pub fn Paths.child(self, parent: Node, step: Step) -> Node? {
  edge = Edge { parent, step: try @steps.position(step) }
  (try @edges.position(edge)) + 1
}

pub fn Paths.child_or_add(edit self, parent: Node, step: Step) -> Node {
  require parent < @node_count()

  if @child(parent, step) is some(node) { return node }
  @steps.add(step)
  position = @steps.position(step) else panic("the step was just added")
  @edges.add(Edge { parent, step: position })
  @edges.size
}

pub fn Paths.find(self, beginning: [Step]) -> Node? {
  var node = root
  for step in beginning { node = try @child(node, step) }
  node
}

// Returns the beginning that a node stands for.
pub fn Paths.steps_to(self, node: Node) -> List<Step> {
  require node < @node_count()

  var beginning = List<Step>(), at = node
  while at != root {
    edge = @edges.key_at(at - 1)
    beginning.push(@steps.key_at(edge.step))
    at = edge.parent
  }

  beginning.reverse()
  beginning
}
