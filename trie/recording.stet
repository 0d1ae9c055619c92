// The private methods by which `record` adds a sequence and its requests.

part of checkpoints

// Adds a sequence and sets its costs. It returns the node that each step leads to.
fn Trie.add_steps(edit self, steps: [Step], costs: [Cost]) -> List<Node> {
  spec before = old self

  proved require costs.size == steps.size
  proved require @ledger.history.has_room_for(costs.sum() - @known_costs(steps).sum(), 0)
  claim @paths.leads_along(steps, result)
  claim @window() is none or @paths.beginning_of(@retention.last_recorded()) == steps
  claim @counted == before.counted and identical(@shelf, before.shelf)
  claim every at, cost in costs { @cost_at(steps[..at + 1]) == cost } by {
    paths.nodes_stand_for(@paths, steps[..at + 1])
  }

  claim every other: List<Step> {
    (other.is_prefix_of(steps) or @cost_at(other) == before.cost_at(other))
      and @holds_the_same(before, other)
  } by {
    paths.nodes_are_kept(before.paths, @paths, other)
  }

  path = @paths.add(steps)
  proof known_costs_are_replaced(before, @paths, steps, path, before.known_costs(steps))
  proof path_can_be_added(before, @paths, steps, path)
  proof counted.new_nodes_have_none(@counted, before.paths, @paths)
  proof paths.leaves_stay_or_end(before.paths, @paths, steps, path)
  @ledger.record(path, costs)
  @retention.note_recording(path.last() else root)
  path
}

// Counts requests for the sequence that was just added, which has this path.
fn Trie.add_requests(edit self, steps: [Step], path: [Node], count: Size) {
  proved require @paths.leads_along(steps, path)
  proved require @counted.requests.size + count <= Int(@window() else Int.max_value())
  claim @counted == (old @counted).then(in_a_row(steps, count)) and @has_the_steps_of(old self)

  if count == 0 { return }
  @counted = proof_only(@counted.then(in_a_row(steps, count)))
  proof counted.row_adds_along(old @counted, @counted, @paths, steps, path, count)
  end = path.last() else root
  @ledger.add_requests(end, count)
  @tally.add(path, count)
  @retention.note_requests(end, count)

  // Stale states only go first with a window.
  if @window() is not none { @ledger.note_request(path) }
}

// The costs that `record` takes off the total are those that its path had.
proof fn known_costs_are_replaced<Step: Key + Copy + Owned, State: Owned>(
  before: Trie<Step, State>,
  grown: Paths<Step>,
  steps: [Step],
  path: [Node],
  known: [Cost],
) {
  require grown.added(before.paths, steps, path)
  require before.are_known_costs(steps, known)
  claim path.sum(node => before.ledger.history.cost(node)) == known.sum()

  prove every at, node in path {
    before.ledger.history.cost(node) == if at < known.size { known[at] } else { 0 }
  } by {
    paths.nodes_stand_for(grown, steps[..at + 1])
    paths.nodes_are_kept(before.paths, grown, steps[..at + 1])
    if at >= known.size {
      paths.stays_outside(before.paths, steps, known.size + 1, at + 1)
    }
  }

  prove path[..known.size].sum(node => before.ledger.history.cost(node)) == known.sum()
}

// A new node has a blank account, or none yet.
proof fn path_can_be_added<Step: Key + Copy + Owned, State: Owned>(
  before: Trie<Step, State>,
  grown: Paths<Step>,
  steps: [Step],
  path: [Node],
) {
  require grown.added(before.paths, steps, path)
  claim before.ledger.history.can_add(path)
}
