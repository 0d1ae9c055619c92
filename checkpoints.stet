// A trie of step sequences that keeps saved states at the points where they spare the most rework,
// within a size budget, and says where to resume.
//
// A *beginning* is the first few steps of a sequence, from none of them to all of them.
//
// Each pub function claims that it ends and never panics. Don't use a `must not panic` line for
// that: an importer's release would have to prove the generic code's guards without the claims.

pub module

// This file has the calls and what they promise. The terms that those promises use, and the private
// methods that do the work, are in these parts.
part trie/terms, trie/recording, trie/forgetting, trie/holding

import ./trie/contest { Contest }
import ./trie/counted { Counted, in_a_row }
import ./trie/ledger { Ledger }
import ./trie/nodes { Node, end_of, root }
import ./trie/paths { Paths }
import ./trie/ranking { Candidate }
import ./trie/retention { Retention }
import ./trie/rework { loss }
import ./trie/shelf { Held, Shelf }
import ./trie/tally { Tally }

// What it takes to run a step once, in any one unit, such as milliseconds. It's never negative.
pub type Cost = ledger.Cost

// How many of the latest requests count toward a state's worth.
pub type Window = Size where it >= 1

// Why a call was refused. A call that fails changes nothing.
pub type Problem = costs_mismatch | totals_too_large | not_saved | pinned | pinned_over_budget

Problem is Shown {
  fn text(self) -> Text {
    match self {
      :costs_mismatch => "a sequence needs exactly one cost for each step"
      :totals_too_large => "the recorded costs or requests would add up to more than an Int holds"
      :not_saved => "no state is saved for those steps"
      :pinned => "a pinned state can't be removed"
      :pinned_over_budget => "the pinned states wouldn't fit that budget"
    }
  }
}

// Where to resume a sequence. `state` is what its first `done` steps led to. If no state is held on
// its way, that's none, and all the steps remain. Those are a copy, so that a caller can offer
// states while it loops over them.
pub data Resume<Step, State> { state: read State?, done: Size, remaining: List<Step> }

// A state that was dropped to make room. It's handed back, in case there's a file to delete.
pub data Dropped<Step, State> { beginning: List<Step>, state: State }

// What became of an offered state. One that wasn't saved is handed back. That's why no refusal is a
// failure, which can't hold every kind of State.
pub type Outcome<Step, State> =
  | saved(List<Dropped<Step, State>>)  // It's held, and these were dropped for it, in this order.
  | already_held(State)  // Its beginning has a state, which stays.
  | not_worth_it(State)  // Its own turn to be dropped came before there was room.
  | no_room(State)  // It's larger than what the pinned states leave of the budget.
  | not_recorded(State)  // No recorded sequence begins with those steps. Call `record` first.

// Describes a saved state. Its worth is `rework / size`.
pub data Checkpoint {
  size: Size,
  // What its loss would add: the requests that resume from it, times the cost of the steps since
  // the saved state above it.
  rework: i128,
  is_pinned: Bool,
}

// Two steps are the same if they're `==`, so a Step has to stand for every setting and input that
// affects its result. Give a large input as its digest, since each beginning that's handed back or
// listed has its own copy of its steps. A State can be the data itself, or something like the name
// of a file.
pub type Trie<Step: Key + Copy + Owned, State: Owned> {
  paths: Paths<Step>,          // A node for each recorded beginning.
  ledger: Ledger,              // The costs, and what each saved state is worth.
  shelf: Shelf<State>,         // The saved states and the budget.
  tally: Tally = Tally.new(),  // The requests at or beneath each node.
  retention: Retention,        // The window, if there is one.
  counted: ProofOnly<Counted<Step>> = proof_only(Counted { requests: [] }),
}
  claim every node: Node {
    if @ledger.history.is_saved(node) { @paths.has(node) }
  }
  // The ledger has the same nodes and the same saved states.
  claim every node: Node {
    @ledger.history.parent(node) == @paths.parent_of(node)
      and if @paths.has(node) { @ledger.history.has(node) } else { @ledger.history.cost(node) == 0 }
  }
  claim every node: Node { @ledger.history.is_saved(node) == @shelf.held.has(node) }
  // Its numbers are up to date, apart from a ranking that it refreshes before each drop.
  claim @ledger.is_sound()
  // Just the unpinned states are in line to be dropped.
  claim every node: Node { @ledger.ranking.size_of(node) == @shelf.droppable_size(node) }
  // Worths and counts come from just the requests that count, whose steps are all recorded.
  claim @counted.is_recorded_in(@paths)
  claim @ledger.history.total_requests() == @counted.requests.size
  claim every node: Node {
    @ledger.history.requests(node) == @counted.ending_at(@paths, node)
  }
  claim every node: Node { @tally.count(node) == @counted.through(@paths, node) }
  // A window has those requests in order, so that the oldest can fade.
  claim if @retention.window() is not none { are_queued(@counted, @retention.ends(), @paths) }
  // A leaf that nothing needs is among the loose ends, so the next recording will forget it.
  claim @paths.has(@retention.last_recorded())
  claim every node: Node {
    if @retention.window() is not none and @paths.is_leaf(node) {
      node == @retention.last_recorded()
        or @tally.count(node) > 0
        or @shelf.held.has(node)
        or @retention.is_loose(node)
    }
  }
  claim every method { @window() == (old self).window() }
  claim every method except [set_budget] { @budget() == (old self).budget() }
  // Only recording changes the sequences, their costs or their counts.
  claim every pub method except [record] {
    identical(@paths, old @paths)
      and @counted == old @counted
      and @ledger.history.differs_only_in_states(old @ledger.history)
  }
  // A pinned state stays as it is until it's unpinned.
  claim every pub method except [unpin] {
    every node, held in (old @shelf).held {
      if held.is_pinned { @shelf.held.get(node) is some(now) and identical(now, held) }
    }
  }

// The budget is in the same unit as the states' sizes, such as bytes. With a window, only that many
// of the latest requests count. Without one, they all do.
pub fn Trie.new(budget: Size, window: Window? = none) -> Trie<Step, State> {
  claim never panics
  claim terminates

  claim result.budget() == budget and result.used() == 0 and result.window() == window
  claim result.counted.requests.size == 0 and result.step_count() == 0
  claim every beginning: List<Step> {
    result.held_at(beginning) is none
      and result.requests_for(beginning) == 0
      and (beginning.is_empty() or result.cost_at(beginning) is none)
  }

  Trie {
    paths: Paths.new(),
    ledger: Ledger.new(),
    shelf: Shelf.new(budget),
    retention: Retention.new(window),
  }
}

pub fn Trie.budget(self) -> Size {
  claim never panics
  claim terminates

  @shelf.budget
}

pub fn Trie.window(self) -> Window? {
  claim never panics
  claim terminates

  @retention.window()
}

// Returns the total size of the saved states.
pub fn Trie.used(self) -> Size {
  claim never panics
  claim terminates

  claim result == @shelf.held.map((_, held) => held.size).sum() and result <= @budget()

  @shelf.used
}

// Returns how many steps are recorded. One that sequences share, with all before it, counts once.
pub fn Trie.step_count(self) -> Size {
  claim never panics
  claim terminates

  // There's a node for each recorded beginning, and the empty one has no step.
  claim result == @paths.nodes().size

  @paths.step_count()
}

// Returns how many requests count at or beneath a beginning. That's 0 if it isn't recorded.
pub fn Trie.request_count(self, beginning: [Step]) -> Int {
  claim never panics
  claim terminates

  claim result == @counted.beneath(beginning) by {
    counted.counts_are_found(@counted, @paths, beginning)
  }

  @tally.count(@paths.find(beginning) else return 0)
}

// Adds a sequence with the cost of each step, and counts a request for it. A step that was recorded
// before, after the same beginning, takes the new cost. To correct costs only, pass `requests: 0`.
//
// With a window, the oldest requests fade. Then every step is forgotten but those of this sequence,
// those of a request that still counts, and those that lead to a saved state.
pub fn Trie.record(edit self, steps: [Step], costs: [Cost], requests: Size = 1) fails Problem {
  claim never panics
  claim terminates

  spec before = old self
  spec added_cost = costs.sum() - before.known_costs(steps).sum()

  claim (fails :costs_mismatch) == (costs.size != steps.size)
  spec added_requests = if before.window() is none { requests } else { 0 }
  claim succeeds
    == (costs.size == steps.size and before.ledger.history.has_room_for(added_cost, added_requests))
  claim if fails and costs.size == steps.size { fails :totals_too_large }
  claim if fails { identical(self, before) }

  // Each step takes its cost, and no other step is recorded or changed, unless it's forgotten.
  claim if succeeds {
    every at, cost in costs { @cost_at(steps[..at + 1]) == cost }
  }

  claim every other: List<Step> {
    other.is_prefix_of(steps)
      or @cost_at(other) == before.cost_at(other)
      or (@window() is not none and @cost_at(other) is none)
  }

  // With a window, just the steps that are needed are left.
  claim if succeeds and @window() is not none {
    every other: List<Step> { (@cost_at(other) is not none) == @needs(other, steps) }
  }

  // The new requests come after the old, and with a window just the latest of them all count.
  spec all = before.counted.then(in_a_row(steps, requests))
  claim if succeeds {
    @counted == if @window() is some(window) { all.latest(window) } else { all }
  }

  claim every other: List<Step> { @requests_for(other) == @counted.exactly(other) } by {
    counted.counts_are_found(@counted, @paths, other)
  }

  // Without a window, the requests are counted for this sequence alone, and none fades.
  claim every other: List<Step> {
    @window() is not none
      or @requests_for(other)
        == before.requests_for(other) + if succeeds and other == steps { requests } else { 0 }
  } by {
    counted.counts_are_found(before.counted, before.paths, other)
    counted.row_adds_to(before.counted, all, steps, requests, other)
  }

  claim every other: List<Step> { @holds_the_same(before, other) }

  if costs.size != steps.size { fail :costs_mismatch }
  known = @known_costs(steps)
  if not @ledger.can_count(known, costs, requests) { fail :totals_too_large }

  path = @add_steps(steps, costs)

  // The old requests fade first, so that there are never more than the window holds.
  count = min(requests, @window() else requests)
  @fade_for(count)
  @add_requests(steps, path, count)
  @forget()
  prove every other: List<Step> {
    if @window() is not none { (@cost_at(other) is not none) == @needs(other, steps) }
  } by {
    just_the_needed_are_left(self, other)
  }
}

// Returns the costs of the longest beginning of `steps` that has been recorded.
pub fn Trie.known_costs(self, steps: [Step]) -> List<Cost> {
  claim never panics
  claim terminates

  claim @are_known_costs(steps, result)

  var costs = List<Cost>(), node = root
  for at, step in steps {
    invariant costs.size == at and @paths.node_of(steps[..at]) == node

    node = @paths.child(node, step) else break
    costs.push(@ledger.cost(node))
  }

  costs
}

// Returns the deepest saved state on the way of `steps`, and the steps that remain. The sequence
// needn't have been recorded, and this doesn't count as a request.
pub fn Trie.lookup(self, steps: [Step]) -> Resume<Step, State> {
  claim never panics
  claim terminates

  // The state belongs to an exact beginning, and no step is skipped or repeated.
  claim result.done <= steps.size and steps[..result.done] + result.remaining == steps
  claim match result.state {
    some(state) => @held_at(steps[..result.done]) is some(held) and identical(state, held.state)
    none => result.done == 0 and @held_at(steps[..0]) is none
  }

  // No deeper state is held.
  claim every deeper in result.done + 1..=steps.size { @held_at(steps[..deeper]) is none }

  var node = root, deepest = root, done = 0
  for at, step in steps {
    invariant @paths.node_of(steps[..at]) == node
    invariant 0 <= done <= at and @paths.node_of(steps[..done]) == deepest
    invariant done == 0 or @shelf.held.has(deepest)
    invariant every deeper in done + 1..=at { @held_at(steps[..deeper]) is none }

    // Once a sequence leaves the trie, it doesn't come back.
    prove every deeper in at + 1..=steps.size {
      if @paths.child(node, step) is none { @paths.node_of(steps[..deeper]) is none }
    }

    node = @paths.child(node, step) else break
    if @shelf.held.has(node) { (deepest, done) = (node, at + 1) }
  }

  Resume { state: @shelf.held.get(deepest)?.state, done, remaining: steps[done..] }
}

// Offers the state that a beginning of a recorded sequence leads to. While space is short, the
// state that spares the least rework per unit of size is dropped, and the rest are weighed again.
// The new state is weighed with them, and if it isn't saved then nothing is dropped.
//
// With `pinned`, it's saved whatever it's worth, if there's room beside the other pinned states. If
// its beginning already has a state, that one is pinned.
pub fn Trie.offer(
  edit self,
  beginning: [Step],
  take state: State,
  size: Size,
  pinned: Bool = false,
) -> Outcome<Step, State> {
  claim never panics
  claim terminates

  spec before = old self

  // The offered state is never lost. A failure would lose it, since a Problem holds nothing.
  claim succeeds and match result {
    :saved(_) => @holds(beginning, old state, size, pinned)
    :already_held(back) | :not_worth_it(back) | :no_room(back) | :not_recorded(back) =>
      identical(back, old state)
  }

  claim (result is :not_recorded(_)) == (before.paths.node_of(beginning) is none)
  claim match before.held_at(beginning) {
    some(held) => result is :already_held(_)
      and @holds(beginning, held.state, held.size, held.is_pinned or pinned)
    none =>
      result is not :already_held(_) and (result is :saved(_) or identical(@shelf, before.shelf))
  }

  spec is_vacant = before.paths.node_of(beginning) is not none and before.held_at(beginning) is none

  // While there's room, a state is taken and none is dropped.
  claim if is_vacant and before.used() + size <= @budget() {
    result is :saved([]) and @used() == before.used() + size
  }

  // An offer has no room just if the pinned states leave too little. If they leave enough, a pinned
  // offer is saved.
  claim if is_vacant {
    (result is :no_room(_)) == (before.shelf.pinned_size + size > @budget())
      and not (pinned and result is :not_worth_it(_))
  }

  // Each state that goes is of least worth at its turn, and space is still short then. An offer is
  // only declined if its own turn comes.
  claim if before.paths.node_of(beginning) is some(node) {
    match result {
      :saved(dropped) => before.contest(node, size, pinned).is_settled_by(before.nodes_of(dropped))
      :not_worth_it(_) => before.contest(node, size, pinned).is_lost_by(node)
      :already_held(_) | :no_room(_) | :not_recorded(_) => true
    }
  }

  // Any other state is as it was, unless it's handed back as dropped.
  claim if result is :saved(dropped) { @dropped_just(dropped, before, offered: beginning) }

  claim every other: List<Step> {
    result is :saved(_) or other == beginning or @holds_the_same(before, other)
  }

  node = @paths.find(beginning) else return :not_recorded(state)
  if @shelf.held.has(node) {
    if pinned { @set_pinned(node, true) }
    return :already_held(state)
  }

  if size > @shelf.budget - @shelf.pinned_size { return :no_room(state) }

  shortfall = @shelf.used + size - @shelf.budget
  proof shelf.unpinned_sizes_add_up(@shelf, @ledger.droppable_sizes())
  victims = @ledger.admit(node, size, pinned, shortfall) else return :not_worth_it(state)
  dropped = hand_back(edit @shelf, edit @retention, @paths, victims)

  // The ledger is now ahead of the shelf by just the new state. The proof is slow without these
  // steps.
  prove every other: Node {
    @ledger.history.is_saved(other) == (other == node or @shelf.held.has(other))
  }

  prove every other: Node {
    if @shelf.held.has(other) {
      identical(@shelf.held.get(other), before.shelf.held.get(other))
        and @ledger.ranking.size_of(other) == @shelf.droppable_size(other)
    } else {
      (other == node or @ledger.ranking.size_of(other) == 0)
        and if before.shelf.held.get(other) is some(held) { not held.is_pinned }
    }
  }

  @shelf.put(node, state, size, pinned)

  // The proof of `dropped_just` is slow without this step and the next.
  prove if dropped.last() is some(last) {
    before.held_at(last.beginning) is some(held) and @used() + held.size > @budget()
  }

  // Another beginning has another node, so the new state isn't put there.
  prove every other: List<Step> {
    other == beginning
      or @holds_the_same(before, other)
      or any gone in dropped { gone.beginning == other }
  } by {
    paths.one_beginning_each(@paths)
  }

  :saved(dropped)
}

// Changes the budget. While the saved states don't fit it, they're dropped as for an offer. It
// returns those that went, in order. It fails if the pinned states alone wouldn't fit.
pub fn Trie.set_budget(edit self, budget: Size) -> List<Dropped<Step, State>> fails Problem {
  claim never panics
  claim terminates

  spec before = old self

  claim succeeds == (before.shelf.pinned_size <= budget)
  claim if fails { (fails :pinned_over_budget) and identical(self, before) }
  claim if succeeds { @budget() == budget }

  // If the states fit, none is dropped.
  claim if before.used() <= budget { succeeds and result.is_empty() and @used() == before.used() }

  // Each state that goes is of least worth at its turn, and space is still short then.
  claim if succeeds {
    before.ledger.contest_for(before.used() - budget).is_settled_by(before.nodes_of(result))
  }

  // Each state is as it was, unless it's handed back as dropped.
  claim if succeeds { @dropped_just(result, before, offered: none) } by {
    paths.one_beginning_each(@paths)
  }

  if budget < @shelf.pinned_size { fail :pinned_over_budget }

  proof shelf.unpinned_sizes_add_up(@shelf, @ledger.droppable_sizes())
  victims = @ledger.shed(@shelf.used - budget)
  dropped = hand_back(edit @shelf, edit @retention, @paths, victims)
  @shelf.set_budget(budget)
  dropped
}

// What `offer` and `set_budget` both promise of the states that they hand back as dropped.
spec fn Trie.dropped_just(
  self,
  dropped: [Dropped<Step, State>],
  before: Trie<Step, State>,
  offered: List<Step>?,
) -> Bool {
  // Each was held for that beginning, wasn't pinned, and has gone. None is listed twice.
  have_gone = dropped.all_distinct(gone => gone.beginning) and every gone in dropped {
    before.held_at(gone.beginning) is some(held)
      and identical(gone.state, held.state)
      and not held.is_pinned
      and @held_at(gone.beginning) is none
  }

  // The last to go couldn't have stayed.
  had_to_go = dropped.is_empty()
    or (before.held_at(dropped[dropped.size - 1].beginning) is some(last)
      and @used() + last.size > @budget())

  // No other state has come, gone or changed, except at the beginning that was offered.
  rest_stay = every other: List<Step> {
    other == offered
      or @holds_the_same(before, other)
      or any gone in dropped { gone.beginning == other }
  }

  have_gone and had_to_go and rest_stay
}

// Keeps the state that's saved for this beginning until `unpin`. Pins aren't counted, so one
// `unpin` undoes any number of them.
pub fn Trie.pin(edit self, beginning: [Step]) fails Problem {
  claim never panics
  claim terminates

  claim match (old self).held_at(beginning) {
    some(held) => succeeds and @holds(beginning, held.state, held.size, true)
    none => (fails :not_saved) and @held_at(beginning) is none
  }

  claim every other: List<Step> { other == beginning or @holds_the_same(old self, other) }

  @set_pinned(@saved_node(beginning) else fail :not_saved, true)
}

// Lets the state that's saved for this beginning be dropped again.
pub fn Trie.unpin(edit self, beginning: [Step]) fails Problem {
  claim never panics
  claim terminates

  claim match (old self).held_at(beginning) {
    some(held) => succeeds and @holds(beginning, held.state, held.size, false)
    none => (fails :not_saved) and @held_at(beginning) is none
  }

  claim every other: List<Step> { other == beginning or @holds_the_same(old self, other) }

  @set_pinned(@saved_node(beginning) else fail :not_saved, false)
}

// Takes out the state that's saved for exactly this beginning, if there is one. It fails if that's
// pinned.
pub fn Trie.remove(edit self, beginning: [Step]) -> State? fails Problem {
  claim never panics
  claim terminates

  claim match (old self).held_at(beginning) {
    some(held) if held.is_pinned => (fails :pinned) and @holds_the_same(old self, beginning)
    some(held) => succeeds and result is some(state) and identical(state, held.state)
    none => succeeds and result is none
  }

  claim if succeeds { @held_at(beginning) is none }
  claim every other: List<Step> { other == beginning or @holds_the_same(old self, other) }

  node = try @paths.find(beginning)
  if (try @shelf.held.get(node)).is_pinned { fail :pinned }

  @ledger.drop(node)
  take_state(edit @shelf, edit @retention, node)
}

// Describes the state that's saved for exactly this beginning, if there is one.
pub fn Trie.checkpoint(self, beginning: [Step]) -> Checkpoint? {
  claim never panics
  claim terminates

  claim match @held_at(beginning) {
    some(held) =>
      result is some(found) and found.size == held.size and found.is_pinned == held.is_pinned
    none => result is none
  }

  // The rework is what the state's loss would add now, whatever has changed above or beneath it.
  claim if result is some(found) {
    @paths.node_of(beginning) is some(node) and found.rework == loss(@ledger.history, node)
  }

  node = try @paths.find(beginning)
  held = try @shelf.held.get(node)
  Checkpoint { size: held.size, rework: @ledger.rework(node), is_pinned: held.is_pinned }
}

// Lists the beginnings that have a saved state, in no particular order.
pub fn Trie.saved_beginnings(self) -> List<List<Step>> {
  claim never panics
  claim terminates

  claim every beginning in result { @held_at(beginning) is not none }
  claim result.all_distinct(beginning => beginning)
  claim every beginning: List<Step> {
    if @held_at(beginning) is not none { result.has(beginning) }
  }

  @shelf.held.map((node, _) => @paths.steps_to(node))
}
