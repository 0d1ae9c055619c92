// The private methods by which `record` lets requests fade and forgets steps. Without a window they
// find nothing to do.

part of checkpoints

// Lets the oldest requests fade, until `count` more would fit the window.
fn Trie.fade_for(edit self, count: Size) {
  proved require count <= (@window() else count)
  claim @has_the_steps_of(old self)
  claim @counted
    == if @window() is some(window) { (old @counted).latest(window - count) } else { old @counted }

  while @retention.excess(count) > 0 {
    decreases @retention.excess(count)
    invariant @window() == (old self).window() and @has_the_steps_of(old self)

    // Only the oldest have faded, and no more of them than had to.
    invariant @counted == (old @counted).latest(@counted.requests.size)
    invariant @counted == old @counted or (@window() is not none and @retention.excess(count) >= 0)

    @fade_oldest(@retention.excess(count))
  }
}

// Lets the oldest batch fade, or just `most` of its requests.
fn Trie.fade_oldest(edit self, most: Size) {
  spec before = old @counted

  proved require @window() is not none and 0 < most <= @counted.requests.size
  claim before.requests.size - most <= @counted.requests.size < before.requests.size
  claim @counted == before.latest(@counted.requests.size) and @has_the_steps_of(old self)

  faded = @retention.take_oldest(most)
  prove (old @retention).ends()[0] == faded.end
  path = @paths.path_to(faded.end)
  spec steps = @paths.beginning_of(faded.end)
  @counted = proof_only(@counted.latest(@retention.ends().size))
  prove old @counted == in_a_row(steps, faded.count).then(@counted)
  proof counted.row_adds_along(@counted, old @counted, @paths, steps, path, faded.count)
  proof paths.leaves_stay_or_end(@paths, @paths, steps, path)
  prove end_of(path, path.size) == faded.end by { paths.nodes_stand_for(@paths, steps) }
  prove @ledger.history.requests(faded.end) == @counted.ending_at(@paths, faded.end) + faded.count
  @ledger.add_requests(faded.end, -faded.count)
  @tally.add(path, -faded.count)
  @retention.note_loose_end(faded.end)
}

// Forgets every step that's no longer needed, from the leaves up.
fn Trie.forget(edit self) {
  claim @retention.loose_end_count() == 0 and @only_forgot(old self)
  claim if @window() is none { identical(self, old self) }
  claim every other: List<Step> {
    (@cost_at(other) is none or @cost_at(other) == (old self).cost_at(other))
      and @holds_the_same(old self, other)
  } by {
    paths.nodes_are_kept(@paths, old @paths, other)
  }

  while @retention.next_loose_end() is some(node) {
    decreases (@paths.step_count(), @retention.loose_end_count())

    @settle(node)
  }
}

// Forgets a loose end if it's a leaf that nothing needs. Its parent is then a loose end.
fn Trie.settle(edit self, node: Node) {
  proved require @retention.is_loose(node)
  claim @only_forgot(old self)
  claim @step_count() < (old self).step_count()
    or (@step_count() == (old self).step_count()
      and @retention.loose_end_count() < (old @retention).loose_end_count())

  if not @retention.release(node) or not @paths.is_leaf(node) { return }
  if @tally.count(node) > 0 or @shelf.held.has(node) { return }

  proof paths.leaves_have_no_children(@paths)
  @retention.note_loose_end(@paths.parent(node))
  @paths.remove(node)
  proof counted.unused_node_can_go(@counted, @paths, old @paths, node)
  proof counted.new_nodes_have_none(@counted, @paths, old @paths)
  @ledger.reset(node, root)
}

// It has the same steps, costs and states, and the same sequence was recorded last.
spec fn Trie.has_the_steps_of(self, before: Trie<Step, State>) -> Bool {
  identical(@paths, before.paths) and @keeps_what_is_left(before)
}

spec fn Trie.only_forgot(self, before: Trie<Step, State>) -> Bool {
  before.paths.grew_from(@paths) and @counted == before.counted and @keeps_what_is_left(before)
}

spec fn Trie.keeps_what_is_left(self, before: Trie<Step, State>) -> Bool {
  identical(@shelf, before.shelf)
    and @retention.last_recorded() == before.retention.last_recorded()
    and every node: Node {
      if @paths.has(node) {
        @ledger.history.cost(node) == before.ledger.history.cost(node)
      }
    }
}

// Whether these are the nodes that the requests end at, in order.
spec fn are_queued<Step: Key + Copy + Owned>(
  all: Counted<Step>,
  ends: [Node],
  shape: Paths<Step>,
) -> Bool {
  ends.size == all.requests.size and every at, end in ends {
    shape.has(end) and shape.beginning_of(end) == all.requests[at]
  }
}

// With no loose ends, a beginning is recorded just if it's needed.
proof fn just_the_needed_are_left<Step: Key + Copy + Owned, State: Owned>(
  trie: Trie<Step, State>,
  beginning: [Step],
) {
  require trie.window() is not none, trie.retention.loose_end_count() == 0

  spec recorded = trie.paths.beginning_of(trie.retention.last_recorded())
  claim (trie.paths.node_of(beginning) is not none) == trie.needs(beginning, recorded)

  if trie.paths.node_of(beginning) is some(node) {
    leads_to_a_needed_leaf(trie, node, beginning)
  } else {
    prove every node: Node {
      not (trie.paths.has(node) and beginning.is_prefix_of(trie.paths.beginning_of(node)))
    } by {
      paths.nodes_stand_for(trie.paths, trie.paths.beginning_of(node))
      paths.beginnings_are_added(trie.paths, beginning, trie.paths.beginning_of(node))
    }
  }
}

proof fn leads_to_a_needed_leaf<Step: Key + Copy + Owned, State: Owned>(
  trie: Trie<Step, State>,
  node: Node,
  beginning: [Step],
) {
  require trie.window() is not none, trie.retention.loose_end_count() == 0
  require trie.paths.has(node), beginning.is_prefix_of(trie.paths.beginning_of(node))
  decreases trie.paths.depth_limit() - trie.paths.beginning_of(node).size
  claim trie.needs(beginning, trie.paths.beginning_of(trie.retention.last_recorded()))

  if trie.paths.is_leaf(node) {
    unfold trie.counted.through(trie.paths, node)
  } else if node != root {
    child = trie.paths.some_child(node)
    leads_to_a_needed_leaf(trie, child, beginning)
  }
}
