// The steps by which `record` lets requests fade and forgets steps, if there's a window.

part of checkpoints

// Lets the oldest requests fade, until at most `kept` count.
fn Trie.fade(edit self, kept: Size) {
  proved require @window_size is not none
  claim @counted == (old @counted).latest(kept) and @has_the_steps_of(old self)

  while @recent.size > kept {
    decreases @recent.size
    invariant @window_size == old @window_size and @has_the_steps_of(old self)

    // Only the oldest have faded, and no more of them than had to.
    invariant @counted == (old @counted).latest(@recent.size)
      and @recent.size >= min(kept, old @recent.size)

    @fade_oldest(@recent.size - kept)
  }
}

// Lets the oldest batch fade, or just `most` of its requests.
fn Trie.fade_oldest(edit self, most: Size) {
  proved require @window_size is not none and 0 < most <= @recent.size
  claim old @recent.size - most <= @recent.size < old @recent.size
  claim @counted == (old @counted).latest(@recent.size) and @has_the_steps_of(old self)

  faded = @recent.take_oldest(most)
  prove (old @recent).ends()[0] == faded.end
  path = @paths.path_to(faded.end)
  spec steps = @paths.beginning_of(faded.end)
  @counted = proof_only(@counted.latest(@recent.size))
  prove old @counted == in_a_row(steps, faded.count).then(@counted)
  proof counted.row_adds_along(@counted, old @counted, @paths, steps, path, faded.count)
  proof paths.leaves_stay_or_end(@paths, @paths, steps, path)
  prove paths.end_of(path, path.size) == faded.end by { paths.nodes_stand_for(@paths, steps) }
  prove @ledger.history.requests(faded.end) == @counted.ending_at(@paths, faded.end) + faded.count
  @ledger.add_requests(faded.end, -faded.count)
  @tally.add(path, -faded.count)
  @loose_ends.add(faded.end)
}

// Forgets every step that's no longer needed, from the leaves up.
fn Trie.forget(edit self) {
  claim @loose_ends.is_empty() and @only_forgot(old self)
  claim every other: List<Step> {
    (@cost_at(other) is none or @cost_at(other) == (old self).cost_at(other))
      and @holds_the_same(old self, other)
  } by {
    paths.nodes_are_kept(@paths, old @paths, other)
  }

  while not @loose_ends.is_empty() {
    decreases (@paths.step_count(), @loose_ends.size)

    @settle(@loose_ends.key_at(@loose_ends.size - 1))
  }
}

// Forgets a loose end if it's a leaf that nothing needs. Its parent is then a loose end.
fn Trie.settle(edit self, node: Node) {
  proved require @loose_ends.has(node)
  claim @only_forgot(old self)
  claim @step_count() < (old self).step_count()
    or (@step_count() == (old self).step_count() and @loose_ends.size < old @loose_ends.size)

  @loose_ends.swap_remove(node)
  if node == @last_recorded or not @paths.is_leaf(node) { return }
  if @tally.count(node) > 0 or @shelf.held.has(node) { return }

  proof paths.leaves_have_no_children(@paths)
  @loose_ends.add(@paths.parent(node))
  @paths.remove(node)
  proof counted.unused_node_can_go(@counted, @paths, old @paths, node)
  proof counted.new_nodes_have_none(@counted, @paths, old @paths)
  @ledger.reset(node, root)
}

// It has the same steps, costs and states, and the same sequence was recorded last.
spec fn Trie.has_the_steps_of(self, before: Trie<Step, State>) -> Bool {
  identical(@paths, before.paths) and @keeps_what_is_left(before)
}

spec fn Trie.only_forgot(self, before: Trie<Step, State>) -> Bool {
  before.paths.grew_from(@paths) and @counted == before.counted and @keeps_what_is_left(before)
}

spec fn Trie.keeps_what_is_left(self, before: Trie<Step, State>) -> Bool {
  identical(@shelf, before.shelf) and @last_recorded == before.last_recorded and every node: Node {
    if @paths.has(node) {
      @ledger.history.cost(node) == before.ledger.history.cost(node)
    }
  }
}

// Whether the queue has the node of each request that counts, in order.
spec fn are_queued<Step: Key + Copy + Owned>(
  all: Counted<Step>,
  queue: Recent,
  shape: Paths<Step>,
) -> Bool {
  queue.ends().size == all.requests.size and every at, end in queue.ends() {
    shape.has(end) and shape.beginning_of(end) == all.requests[at]
  }
}

// With no loose ends, a beginning is recorded just if it's needed.
proof fn just_the_needed_are_left<Step: Key + Copy + Owned, State: Owned>(
  trie: Trie<Step, State>,
  beginning: [Step],
) {
  require trie.window_size is not none, trie.loose_ends.is_empty()

  spec recorded = trie.paths.beginning_of(trie.last_recorded)
  claim (trie.paths.node_of(beginning) is not none) == trie.needs(beginning, recorded)

  if trie.paths.node_of(beginning) is some(node) {
    leads_to_a_needed_leaf(trie, node, beginning)
  } else {
    prove every node: Node {
      not (trie.paths.has(node) and beginning.is_prefix_of(trie.paths.beginning_of(node)))
    } by {
      paths.nodes_stand_for(trie.paths, trie.paths.beginning_of(node))
      paths.beginnings_are_added(trie.paths, beginning, trie.paths.beginning_of(node))
    }
  }
}

proof fn leads_to_a_needed_leaf<Step: Key + Copy + Owned, State: Owned>(
  trie: Trie<Step, State>,
  node: Node,
  beginning: [Step],
) {
  require trie.window_size is not none, trie.loose_ends.is_empty()
  require trie.paths.has(node), beginning.is_prefix_of(trie.paths.beginning_of(node))
  decreases trie.paths.depth_limit() - trie.paths.beginning_of(node).size
  claim trie.needs(beginning, trie.paths.beginning_of(trie.last_recorded))

  if trie.paths.is_leaf(node) {
    unfold trie.counted.through(trie.paths, node)
  } else if node != root {
    child = trie.paths.some_child(node)
    leads_to_a_needed_leaf(trie, child, beginning)
  }
}
