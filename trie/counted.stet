// The requests that count, as a plain list with a sequence for each. Only proofs use this. The trie
// keeps one, so that its batches and its counts can be compared with what they stand for.

import ./nodes { Node, end_of, root }
import ./paths { Paths }

// The oldest is first.
pub spec data Counted<Step: Key + Copy + Owned> { requests: List<List<Step>> }

// Recording a sequence with k requests makes k requests in a row.
pub spec fn in_a_row<Step: Key + Copy + Owned>(steps: [Step], count: Int) -> Counted<Step> {
  require count >= 0
  claim result.requests.size == count and every request in result.requests { request == steps }

  if count == 0 { return Counted { requests: [] } }
  Counted { requests: in_a_row(steps, count - 1).requests + [steps] }
}

pub spec fn Counted.then(self, later: Counted<Step>) -> Counted<Step> {
  Counted { requests: @requests + later.requests }
}

// Returns the latest `count` requests, or all of them if there are fewer.
pub spec fn Counted.latest(self, count: Int) -> Counted<Step> {
  require count >= 0

  Counted { requests: @requests[max(@requests.size - count, 0)..] }
}

// The number of requests for exactly this sequence.
pub spec fn Counted.exactly(self, steps: [Step]) -> Int {
  @requests.count(request => request == steps)
}

// The number of requests for any sequence that has this beginning.
pub spec fn Counted.beneath(self, beginning: [Step]) -> Int {
  claim 0 <= @exactly(beginning) <= result <= @requests.size
  claim (result > 0) == any request in @requests { beginning.is_prefix_of(request) }

  @requests.count(request => beginning.is_prefix_of(request))
}

pub spec fn Counted.ending_at(self, shape: Paths<Step>, node: Node) -> Int {
  opaque

  claim result >= 0

  if shape.has(node) { @exactly(shape.beginning_of(node)) } else { 0 }
}

pub spec fn Counted.through(self, shape: Paths<Step>, node: Node) -> Int {
  opaque

  claim 0 <= @ending_at(shape, node) <= result <= @requests.size

  if shape.has(node) { @beneath(shape.beginning_of(node)) } else { 0 }
}

pub spec fn Counted.is_recorded_in(self, shape: Paths<Step>) -> Bool {
  opaque
  every request in @requests { shape.node_of(request) is not none }
}

// A beginning has the counts of its node, or none if it isn't recorded.
pub proof fn counts_are_found<Step: Key + Copy + Owned>(
  counted: Counted<Step>,
  shape: Paths<Step>,
  beginning: [Step],
) {
  require counted.is_recorded_in(shape)
  claim match shape.node_of(beginning) {
    some(node) => counted.beneath(beginning) == counted.through(shape, node)
      and counted.exactly(beginning) == counted.ending_at(shape, node)
    none => counted.beneath(beginning) == 0 and counted.exactly(beginning) == 0
  }

  prove every request in counted.requests {
    if beginning.is_prefix_of(request) { shape.node_of(beginning) is not none }
  } by {
    paths.beginnings_are_added(shape, beginning, request)
  }
}

// No request goes through a new node.
pub proof fn new_nodes_have_none<Step: Key + Copy + Owned>(
  counted: Counted<Step>,
  smaller: Paths<Step>,
  larger: Paths<Step>,
) {
  require larger.grew_from(smaller), counted.is_recorded_in(smaller)
  claim counted.is_recorded_in(larger)
  claim every node: Node {
    counted.through(larger, node) == counted.through(smaller, node)
      and counted.ending_at(larger, node) == counted.ending_at(smaller, node)
  } by {
    paths.nodes_stand_for(larger, larger.beginning_of(node))
    paths.nodes_are_kept(smaller, larger, larger.beginning_of(node))
    counts_are_found(counted, smaller, larger.beginning_of(node))
  }
}

// Every request is still recorded without a node that none goes through.
pub proof fn unused_node_can_go<Step: Key + Copy + Owned>(
  counted: Counted<Step>,
  smaller: Paths<Step>,
  larger: Paths<Step>,
  gone: Node,
) {
  require larger.grew_from(smaller), counted.is_recorded_in(larger)
  require every node: Node { smaller.has(node) == (node != gone and larger.has(node)) }
  require counted.through(larger, gone) == 0
  claim counted.is_recorded_in(smaller)

  unfold counted.is_recorded_in(larger)

  // A count of 0 means that no request begins with that node's steps.
  unfold counted.through(larger, gone)
  prove every request in counted.requests { smaller.node_of(request) is not none } by {
    paths.nodes_stand_for(smaller, request)
  }
}

// Requests in a row count for their own sequence, and beneath each of its beginnings.
pub proof fn row_adds_to<Step: Key + Copy + Owned>(
  fewer: Counted<Step>,
  more: Counted<Step>,
  steps: [Step],
  count: Int,
  other: [Step],
) {
  require count >= 0

  spec row = in_a_row(steps, count)

  require more == fewer.then(row) or more == row.then(fewer)

  claim more.exactly(other) == fewer.exactly(other) + if other == steps { count } else { 0 }
  claim more.beneath(other)
    == fewer.beneath(other) + if other.is_prefix_of(steps) { count } else { 0 }
}

// The same, for the nodes of their path.
pub proof fn row_adds_along<Step: Key + Copy + Owned>(
  fewer: Counted<Step>,
  more: Counted<Step>,
  shape: Paths<Step>,
  steps: [Step],
  path: [Node],
  count: Int,
) {
  require count >= 0, shape.leads_along(steps, path)
  require more == fewer.then(in_a_row(steps, count)) or more == in_a_row(steps, count).then(fewer)
  claim path.all_distinct(node => node) and not path.has(root)
  claim more.is_recorded_in(shape) == fewer.is_recorded_in(shape)
  claim every node: Node {
    more.through(shape, node)
        == fewer.through(shape, node) + (if node == root or path.has(node) { count } else { 0 })
      and more.ending_at(shape, node)
        == fewer.ending_at(shape, node) + if node == end_of(path, path.size) { count } else { 0 }
  } by {
    row_adds_to(fewer, more, steps, count, shape.beginning_of(node))
  }

  paths.path_has_the_beginnings(shape, steps, path)
  paths.nodes_stand_for(shape, steps)
}
