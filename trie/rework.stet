// Says what rework is, in the spec's words, and proves the facts that let the ledger keep it up to
// date without going over every request.

import ./history { History }
import ./nodes { Node, root }

// What the loss of a saved state would add to the work of all the requests that were counted.
pub spec fn loss(history: History, node: Int) -> Int {
  opaque

  require history.has(node)

  total_work(history.with_saved(node, false)) - total_work(history)
}

spec fn total_work(history: History) -> Int {
  range_list(0, history.places.size).sum(end => history.requests(end) * work(history, end))
}

// The cost of the steps to a node from the deepest saved state on its way, or else from the start.
pub spec fn work(history: History, node: Int) -> Int {
  decreases history.depth(node)
  claim result >= 0

  if node == root or not history.has(node) or history.is_saved(node) { return 0 }
  history.cost(node) + work(history, history.parent(node))
}

// What it would cost to make a node's state again.
pub spec fn redo_cost(history: History, node: Int) -> Int {
  if node == root { 0 } else { history.cost(node) + work(history, history.parent(node)) }
}

// Whether a request that ends at one node gets up to another without meeting a saved state first.
pub spec fn reaches(history: History, end: Int, node: Int) -> Bool {
  decreases history.depth(end)
  claim if result {
    node == end or (history.has(node) and history.depth(node) < history.depth(end))
  }

  if end == node { return true }
  if end == root or not history.has(end) or history.is_saved(end) { return false }
  reaches(history, history.parent(end), node)
}

// Whether a node is beneath another, with no saved state between them.
pub spec fn is_just_beneath(history: History, node: Int, top: Int) -> Bool {
  node != root and reaches(history, history.parent(node), top)
}

// The first of the steps in a node's redo cost that's repriced, if any is.
pub spec fn first_repriced(history: History, repriced: Set<Node>, node: Int) -> Node? {
  decreases history.depth(node)
  claim if result is some(first) {
    repriced.has(first)
      and (first == node or (not history.is_saved(first) and is_just_beneath(history, node, first)))
  }

  if node == root or not history.has(node) { return none }
  parent = history.parent(node)
  if not history.is_saved(parent) and first_repriced(history, repriced, parent) is some(first) {
    return first
  }

  if node <= Size.largest() and repriced.has(Node(node)) { Node(node) } else { none }
}

pub proof fn first_repriced_is_its_own(history: History, repriced: Set<Node>, node: Int) {
  about first_repriced(history, repriced, node)

  decreases history.depth(node)

  claim if first_repriced(history, repriced, node) is some(first) {
    first_repriced(history, repriced, first) == first
  }

  if node != root and history.has(node) {
    first_repriced_is_its_own(history, repriced, history.parent(node))
  }
}

// The requests that would resume from a state at this node.
pub spec fn demand(history: History, node: Int) -> Int {
  opaque
  demand_below(history, node, history.places.size)
}

spec fn demand_below(history: History, node: Int, limit: Int) -> Int {
  decreases limit
  claim result >= 0

  if limit <= 0 { return 0 }
  end = limit - 1
  demand_below(history, node, end)
    + if reaches(history, end, node) { history.requests(end) } else { 0 }
}

// No amount is more than the total that it's part of, so none overflows while the totals don't.
pub proof fn totals_are_bounds(history: History) {
  claim every node in 0..history.places.size {
    work(history, node) <= history.total_cost() and redo_cost(history, node) <= history.total_cost()
  } by {
    redo_cost_is_bounded(history, node)
  }

  claim every node in 0..history.places.size {
    0 <= demand(history, node) <= history.total_requests()
  } by {
    unfold demand(history, node)
  }
}

proof fn redo_cost_is_bounded(history: History, node: Int) {
  require history.has(node)
  decreases history.depth(node)
  claim redo_cost(history, node) <= cost_down_to(history, history.depth(node), history.places.size)

  if node != root {
    redo_cost_is_bounded(history, history.parent(node))
    cost_grows_with_depth(history, node, history.places.size)
  }
}

// The cost of the nodes below a limit that are no deeper than `depth`.
spec fn cost_down_to(history: History, depth: Int, limit: Int) -> Int {
  require 0 <= limit <= history.places.size
  decreases limit
  claim 0 <= result <= history.places[..limit].sum(place => place.cost)

  if limit == 0 { return 0 }
  last = history.places[limit - 1]
  cost_down_to(history, depth, limit - 1) + if last.depth <= depth { last.cost } else { 0 }
}

proof fn cost_grows_with_depth(history: History, node: Int, limit: Int) {
  require history.has(node), 0 <= limit <= history.places.size
  decreases limit
  claim cost_down_to(history, history.depth(node), limit)
    >= cost_down_to(history, history.depth(node) - 1, limit)
      + if node < limit { history.cost(node) } else { 0 }

  if limit > 0 { cost_grows_with_depth(history, node, limit - 1) }
}

// The ledger's two numbers multiply to give the loss.
pub proof fn loss_is_a_product(history: History, node: Int) {
  require history.is_saved(node)
  claim loss(history, node) == demand(history, node) * redo_cost(history, node)

  loss_below(history.with_saved(node, false), history, node, history.places.size)
}

proof fn loss_below(without: History, within: History, node: Int, limit: Int) {
  require saves(without, within, node), 0 <= limit
  decreases limit
  claim range_list(0, limit).sum(end => without.requests(end) * work(without, end))
    == range_list(0, limit).sum(end => within.requests(end) * work(within, end))
      + demand_below(within, node, limit) * redo_cost(within, node)

  if limit > 0 {
    loss_below(without, within, node, limit - 1)
    state_spares_work(without, within, node, limit - 1)
  }
}

// Two histories differ just in that the second has a state at this node.
pub spec fn saves(without: History, within: History, node: Int) -> Bool {
  within.differs_only_in_states(without)
    and within.is_saved(node)
    and not without.is_saved(node)
    and every other in 0..within.places.size {
      other == node or within.is_saved(other) == without.is_saved(other)
    }
}

proof fn state_spares_work(without: History, within: History, node: Int, end: Int) {
  require saves(without, within, node), end >= 0
  decreases within.depth(end)
  claim work(without, end)
    == work(within, end) + if reaches(within, end, node) { redo_cost(within, node) } else { 0 }

  if end != root and within.has(end) {
    state_spares_work(without, within, node, within.parent(end))
  }
}

// A new state takes its demand from the nodes that those requests used to reach.
pub proof fn state_takes_demand(without: History, within: History, node: Int) {
  require saves(without, within, node)
  claim every other in 0..within.places.size {
    is_just_beneath(without, node, other) == is_just_beneath(within, node, other)
      and demand(without, other)
        == demand(within, other)
          + if is_just_beneath(within, node, other) { demand(within, node) } else { 0 }
  } by {
    state_takes_demand_below(without, within, node, other, within.places.size)
  }
}

proof fn state_takes_demand_below(
  without: History,
  within: History,
  node: Int,
  other: Int,
  limit: Int,
) {
  require saves(without, within, node)
  decreases limit
  claim demand_below(without, other, limit)
    == demand_below(within, other, limit)
      + if is_just_beneath(within, node, other) { demand_below(within, node, limit) } else { 0 }

  if limit > 0 {
    state_takes_demand_below(without, within, node, other, limit - 1)
    state_stops_requests(without, within, node, limit - 1, other)
  }
}

proof fn state_stops_requests(without: History, within: History, node: Int, end: Int, other: Int) {
  require saves(without, within, node), end >= 0
  decreases within.depth(end)

  spec is_stopped = reaches(within, end, node) and is_just_beneath(within, node, other)
  claim reaches(without, end, other) == (reaches(within, end, other) or is_stopped)
  claim not (reaches(within, end, other) and is_stopped)

  if end != root and within.has(end) {
    state_stops_requests(without, within, node, within.parent(end), other)
  }
}

// Every node of the first history has the same parent and the same state in the second.
pub spec fn keeps_ways(before: History, after: History) -> Bool {
  before.places.size <= after.places.size and every node in 0..before.places.size {
    after.parent(node) == before.parent(node) and after.is_saved(node) == before.is_saved(node)
  }
}

// The second history has no other requests than the first, but for those added at one node.
pub spec fn adds_requests(before: History, after: History, end: Int, added: Int) -> Bool {
  keeps_ways(before, after) and before.has(end) and every node in 0..after.places.size {
    after.requests(node) == before.requests(node) + if node == end { added } else { 0 }
  }
}

// New requests add to the demand of the nodes that they reach.
pub proof fn requests_add_demand(before: History, after: History, end: Int, added: Int) {
  require adds_requests(before, after, end, added)
  claim every node in 0..after.places.size {
    demand(after, node)
      == if before.has(node) {
        demand(before, node) + if reaches(after, end, node) { added } else { 0 }
      } else {
        0
      }
  } by {
    requests_add_demand_below(before, after, end, added, node, after.places.size)
  }
}

// New nodes and new costs don't change any demand, since they bring no requests and move no state.
pub proof fn demands_are_kept(before: History, after: History) {
  require keeps_ways(before, after)
  require every node in 0..after.places.size { after.requests(node) == before.requests(node) }
  claim every node in 0..after.places.size {
    demand(after, node) == if before.has(node) { demand(before, node) } else { 0 }
  }

  // This is the case of adding 0 requests, at any node.
  requests_add_demand(before, after, root, 0)
}

proof fn requests_add_demand_below(
  before: History,
  after: History,
  end: Int,
  added: Int,
  node: Int,
  limit: Int,
) {
  require adds_requests(before, after, end, added), limit <= after.places.size
  decreases limit
  claim demand_below(after, node, limit)
    == if node < before.places.size {
      demand_below(before, node, min(limit, before.places.size))
        + if end < limit and reaches(after, end, node) { added } else { 0 }
    } else {
      0
    }

  if limit > 0 {
    requests_add_demand_below(before, after, end, added, node, limit - 1)
    if before.has(limit - 1) { ways_are_kept(before, after, limit - 1, node) }
  }
}

proof fn ways_are_kept(before: History, after: History, end: Int, node: Int) {
  require keeps_ways(before, after), before.has(end)
  decreases before.depth(end)
  claim reaches(after, end, node) == reaches(before, end, node)

  if end != root { ways_are_kept(before, after, before.parent(end), node) }
}

// Moving a spare node changes no demand, and no other node's redo cost.
pub proof fn spare_node_changes_nothing(
  before: History,
  after: History,
  spare: Int,
  parent: Int,
  repriced: Set<Node>,
) {
  require before.has(spare), before.is_spare(spare), before.has(parent), parent != spare
  require after == before.with_leaf(spare, parent)
  claim every node in 0..after.places.size {
    demand(after, node) == demand(before, node)
      and (node == spare or redo_cost(after, node) == redo_cost(before, node))
  } by {
    spare_node_keeps_demand(before, after, spare, node, after.places.size)
    spare_node_keeps_ways(before, after, spare, after.parent(node), node)
  }

  claim every node in 0..after.places.size {
    node == spare or first_repriced(after, repriced, node) == first_repriced(before, repriced, node)
  } by {
    spare_node_keeps_repriced(before, after, spare, repriced, node)
  }

  claim demand(after, spare) == 0 by {
    spare_node_keeps_demand(before, after, spare, spare, after.places.size)
  }
}

// The second history differs from the first just at a node that's spare in both.
spec fn moves(before: History, after: History, spare: Int) -> Bool {
  before.is_spare(spare)
    and after.is_spare(spare)
    and after.places.size == before.places.size
    and every node, place in after.places { node == spare or place == before.places[node] }
}

proof fn spare_node_keeps_demand(
  before: History,
  after: History,
  spare: Int,
  node: Int,
  limit: Int,
) {
  require moves(before, after, spare)
  decreases limit
  claim demand_below(after, node, limit) == demand_below(before, node, limit)
  claim node != spare or demand_below(after, node, limit) == 0

  if limit > 0 {
    spare_node_keeps_demand(before, after, spare, node, limit - 1)
    spare_node_keeps_ways(before, after, spare, limit - 1, node)
  }
}

proof fn spare_node_keeps_ways(before: History, after: History, spare: Int, end: Int, node: Int) {
  require moves(before, after, spare)
  decreases after.depth(end)
  claim if end != spare {
    work(after, end) == work(before, end)
      and reaches(after, end, node) == reaches(before, end, node)
      and not reaches(after, end, spare)
  }

  if end != root and after.has(end) {
    spare_node_keeps_ways(before, after, spare, after.parent(end), node)
  }
}

proof fn spare_node_keeps_repriced(
  before: History,
  after: History,
  spare: Int,
  repriced: Set<Node>,
  node: Int,
) {
  require moves(before, after, spare)
  decreases after.depth(node)
  claim node == spare
    or first_repriced(after, repriced, node) == first_repriced(before, repriced, node)

  if node != root and after.has(node) {
    spare_node_keeps_repriced(before, after, spare, repriced, after.parent(node))
  }
}

// A new state only changes what goes into the redo costs of the nodes just beneath it.
pub proof fn state_changes_ways_beneath(
  without: History,
  within: History,
  node: Int,
  repriced: Set<Node>,
) {
  require saves(without, within, node)
  claim every other in 0..within.places.size {
    is_just_beneath(without, other, node) == is_just_beneath(within, other, node)
      and (is_just_beneath(within, other, node)
        or has_the_same_way(without, within, repriced, other))
  } by {
    state_keeps_other_ways(without, within, node, repriced, other)
  }
}

proof fn state_keeps_other_ways(
  without: History,
  within: History,
  node: Int,
  repriced: Set<Node>,
  other: Int,
) {
  require saves(without, within, node), within.has(other)
  decreases within.depth(other)
  claim is_just_beneath(without, other, node) == is_just_beneath(within, other, node)
  claim is_just_beneath(within, other, node) or has_the_same_way(without, within, repriced, other)

  if other != root {
    state_keeps_other_ways(without, within, node, repriced, within.parent(other))
  }
}

// Whether a node has the same redo cost in two histories, with the same first repriced step.
pub spec fn has_the_same_way(a: History, b: History, repriced: Set<Node>, node: Int) -> Bool {
  redo_cost(a, node) == redo_cost(b, node)
    and first_repriced(a, repriced, node) == first_repriced(b, repriced, node)
}

// New nodes and new requests don't change what anything costs.
pub proof fn redo_costs_are_kept(before: History, after: History, repriced: Set<Node>) {
  require keeps_ways(before, after)
  require every node in 0..before.places.size { after.cost(node) == before.cost(node) }
  claim every node in 0..before.places.size { has_the_same_way(before, after, repriced, node) } by {
    redo_cost_is_kept(before, after, repriced, node)
  }
}

proof fn redo_cost_is_kept(before: History, after: History, repriced: Set<Node>, end: Int) {
  require keeps_ways(before, after), before.has(end)
  require every node in 0..before.places.size { after.cost(node) == before.cost(node) }
  decreases before.depth(end)
  claim has_the_same_way(before, after, repriced, end)

  if end != root {
    redo_cost_is_kept(before, after, repriced, before.parent(end))
  }
}
