// Works out the rework that the loss of each saved state would add. That's the number of requests
// that resume from it, times the cost of the steps since the saved state above it. A change only
// goes as far as the nearest saved states above and beneath. A step's new cost may have any number
// of states beneath it, so it only goes to those once one has to be dropped.

part soundness

import ./contest { Contest }
import ./history { History }
import ./nodes { Node, end_of, root }
import ./padded { Padded }
import ./ranking { Candidate, Ranking, is_worth_at_most }
import ./rework

// What it takes to run a step once, in any one unit, such as milliseconds.
pub type Cost = Int where it >= 0

type Account {
  parent: Node,
  // The cost of the step that leads here.
  cost: Cost = 0,
  // The requests that end at or beneath this node, and have no deeper saved state on their way.
  demand: Int = 0,
  is_saved: Bool = false,
  // If a state is saved here, what it cost to make it again when that was last worked out. That's
  // stale while a step on its way is repriced, so it's only for the ranking. `Ledger.redo_cost`
  // gives the latest.
  cached_redo_cost: Int = 0,
  // How many offers were weighed before the latest one here.
  arrival: u64 = 0,
  // The children with a saved state at or beneath them, so that a search for those skips the rest.
  branches: List<Node> = [],
  // Where this node is among its parent's branches, while it's one of them.
  branch_at: Size = 0,
}

fn Account.leads_to_saved(self) -> Bool { @is_saved or not @branches.is_empty() }

// It's stale whenever the cached redo cost is. `Ledger.rework` never is.
fn Account.cached_rework(self) -> i128 {
  proved require @is_saved

  i128(@demand) * @cached_redo_cost
}

// A node that a search down has yet to look at, and the cost of getting to its parent.
type Visit { node: Node, cost_above: Int }

pub type Ledger {
  accounts: List<Account>,
  // It ranks by cached reworks, so `reweigh` has to come before a state is chosen from it.
  pub readonly ranking: Ranking = Ranking.new(),
  // The nodes whose new costs have yet to reach the states at or beneath them.
  repriced: Set<Node> = Set(),
  total_cost: i128 = 0,
  total_requests: Int = 0,
  // These only break ties, so after 2^64 they start again, and don't stop the program.
  arrivals: u64 = 0,
  batches: u64 = 0,
  // The number of the latest batch of requests at or beneath each node, or 0 if none was noted.
  // It's kept out of the accounts, so that it takes no room without a window.
  last_requests: Padded<u64> = Padded.new(),
  pub readonly history: ProofOnly<History>,
}
  claim @accounts.size == @history.places.size
  claim every node, account in @accounts {
    account.parent == @history.parent(node) and account.is_saved == @history.is_saved(node)
  }
  claim @accounts[root].parent == root
  claim every account in @accounts { account.demand >= 0 and account.cached_redo_cost >= 0 }
  claim @history.has_room_for(0, 0)
  claim every node: Node {
    if @repriced.has(node) { root < node < @accounts.size }
  }
  claim every node, account in @accounts {
    every at, branch in account.branches {
      root < branch < @accounts.size
        and @accounts[branch].parent == node
        and @accounts[branch].branch_at == at
    }
  }
  // A state is ranked by the numbers that its account has now, even if those are stale.
  claim every node: Node {
    if @ranking.get(node) is some(candidate) {
      node < @accounts.size
        and @accounts[node].is_saved
        and candidate.rework == @accounts[node].demand * @accounts[node].cached_redo_cost
    }
  }

// The ledger agrees with its history, except that a cached redo cost may be stale while a step on
// its way is repriced. Only its private methods break this, partway through a change.
pub spec fn Ledger.is_sound(self) -> Bool {
  @costs_are_current()
    and @totals_are_current()
    and @demands_are_current()
    and @branches_are_current()
    and @only_repriced_are_stale()
}

pub fn Ledger.new() -> Ledger {
  claim every node: Node { result.ranking.size_of(node) == 0 }
  claim result.is_sound() and result.history == History.new()

  Ledger { accounts: [Account { parent: root }], history: proof_only(History.new()) }
}

pub fn Ledger.cost(self, node: Node) -> Cost {
  proved require @history.has(node)
  claim if @is_sound() { result == @history.cost(node) }

  @accounts[node].cost
}

// Returns the rework that the loss of a saved state would add, from the latest costs.
pub fn Ledger.rework(self, node: Node) -> i128 {
  proved require @is_sound() and @history.is_saved(node)
  claim result == rework.loss(@history, node) by { rework.loss_is_a_product(@history, node) }

  i128(@accounts[node].demand) * @redo_cost(node)
}

// Whether all the costs and all the requests would each still add up to an Int. While they do, no
// path's cost or node's demand can overflow, and their product fits in an i128.
pub fn Ledger.can_count(self, replaced: [Cost], costs: [Cost], requests: Size) -> Bool {
  proved require @is_sound()
  claim result == @history.has_room_for(costs.sum() - replaced.sum(), requests)

  prove 0 <= @total_cost <= Int.max_value()
  proof sum_bounds(costs, cost => cost, 0, Int.max_value())
  added = costs.sum(cost => i128(cost)) - replaced.sum(cost => i128(cost))
  @total_cost + added <= Int.max_value() and @total_requests.checked_add(requests) is not none
}

// Sets the costs along a path from the root. The path leaves out the root, and may end with nodes
// that are new to the ledger, or that it had forgotten.
pub fn Ledger.record(edit self, path: [Node], costs: [Cost]) {
  proved require @is_sound() and @history.can_add(path) and path.size == costs.size
  spec before = old @history
  proved require before.has_room_for(costs.sum() - path.sum(node => before.cost(node)), 0)
  claim @is_sound() and @ranking.same_members(old @ranking)
  claim @history.added(before, path) and @history.total_requests() == before.total_requests()
  claim every at, node in path { @history.cost(node) == costs[at] }
  claim every node: Node { path.has(node) or @history.cost(node) == before.cost(node) }
  claim every node: Node { @history.requests(node) == before.requests(node) }

  @open_accounts(path)
  prove path.sum(node => @history.cost(node)) == path.sum(node => before.cost(node))
  @set_costs(path, costs)
}

// Changes the number of requests that end at a node. The change is negative when they fade.
pub fn Ledger.add_requests(edit self, end: Node, change: Int) {
  proved require @is_sound() and @history.has(end)
  proved require @history.requests(end) + change >= 0 and @history.has_room_for(0, change)
  claim @is_sound() and @history == (old @history).with_requests(end, change)
  claim @ranking.same_members(old @ranking)

  @history = proof_only(@history.with_requests(end, change))
  proof rework.requests_add_demand(old @history, @history, end, change)
  proof rework.redo_costs_are_kept(old @history, @history, @repriced)
  @add_demand(end, change)
  @total_requests += change
}

// Notes that the root and every node of a path were just requested, to break ties by.
pub fn Ledger.note_request(edit self, path: [Node]) {
  proved require @is_sound() and @history.is_path(path)
  claim @is_sound() and @history == old @history and @ranking.same_members(old @ranking)

  @batches = @batches +% 1
  @set_last_request(root)
  for node in path { @set_last_request(node) }
}

fn Ledger.set_last_request(edit self, node: Node) {
  proved require @is_sound() and @history.has(node)
  claim @is_sound() and @ranking.same_members(old @ranking)

  @last_requests.slot(node) = @batches
  @ranking.set_last_request(node, @batches)
}

// Gives an account to each node of a path that's new.
fn Ledger.open_accounts(edit self, path: [Node]) {
  proved require @is_sound() and @history.can_add(path)
  spec before = old @history
  claim @is_sound() and identical(@ranking, old @ranking)
  claim @history.added(before, path)
  claim @history.has_the_numbers_of(before)

  var end = root
  for at, node in path {
    invariant end == end_of(path, at) and @history.added(before, path[..at])
    invariant @is_sound() and @history.has_the_numbers_of(before)
    invariant @history.can_add(path) and @history.has(end)

    if node >= @accounts.size { @add_blanks(node) }
    if @accounts[node].parent != end { @reset(node, end) }
    end = node
  }
}

// Adds blank accounts beneath the root, up to the one for `last`.
fn Ledger.add_blanks(edit self, last: Node) {
  proved require @is_sound()
  claim @is_sound() and identical(@ranking, old @ranking) and @history.has(last)
  claim @history.added(old @history, []) and @history.has_the_numbers_of(old @history)

  while @accounts.size <= last {
    invariant @is_sound()
    invariant @history.added(old @history, []) and @history.has_the_numbers_of(old @history)

    @accounts.push(Account { parent: root })
    spec smaller = @history
    @history = proof_only(@history.with_blank())
    proof rework.demands_are_kept(smaller, @history)
    proof rework.redo_costs_are_kept(smaller, @history, @repriced)
  }
}

// Blanks the account of a leaf that has no state and no requests, and puts it beneath a parent.
// That's the root for a node that's forgotten.
pub fn Ledger.reset(edit self, leaf: Node, parent: Node) {
  proved require @is_sound() and @history.has(leaf) and @history.is_spare(leaf)
  proved require @history.has(parent) and parent != leaf
  claim @is_sound() and identical(@ranking, old @ranking)
  claim @history == (old @history).with_leaf(leaf, parent)

  prove @accounts[leaf].branches.is_empty() by {
    if @accounts[leaf].branches.first() is some(branch) { prove @history.parent(branch) == leaf }
  }

  prove not @is_branch(leaf)

  // Taking this leaf's cost off the total can't overflow.
  prove 0 <= @total_cost <= Int.max_value()

  // A node that outlives most of its children gives back the room that they took. That copies the
  // branches that are left, so it waits until those are few.
  edit siblings = @accounts[@accounts[leaf].parent].branches
  if siblings.size <= 16 { siblings.shrink_to_fit() }

  @total_cost -= @accounts[leaf].cost
  @accounts[leaf] = Account { parent }
  @last_requests.clear(leaf)
  @history = proof_only(@history.with_leaf(leaf, parent))
  proof rework.spare_node_changes_nothing(old @history, @history, leaf, parent, @repriced)
}

// Saves a state at a node that has none, and then drops the state of least worth, again and again,
// until `shortfall` has been freed. It returns those, in order. If the new state's own turn comes
// first, the others are put back, since they fitted without it, and the result is none.
pub fn Ledger.admit(
  edit self,
  node: Node,
  size: Size,
  is_pinned: Bool,
  shortfall: Int,
) -> List<Candidate>? {
  proved require @is_sound() and @history.has(node) and not @history.is_saved(node)
  spec start = (old self).contest(node, if is_pinned { 0 } else { size }, shortfall)
  proved require shortfall <= Size.largest() and shortfall <= start.sizes.sum()
  claim @is_sound() and @history.differs_only_in_states(old @history)
  claim every other: Node {
    @history.is_saved(other) == match result {
      some(dropped) =>
        other == node or ((old @history).is_saved(other) and not is_among(other, dropped))
      none => (old @history).is_saved(other)
    }
  }

  claim if is_pinned or shortfall <= 0 { result is not none }
  claim if result is none { @ranking.same_members(old @ranking) }
  claim if result is some(dropped) {
    took_out(old @ranking, @ranking, dropped, node)
      and @ranking.size_of(node) == if is_pinned { 0 } else { size }
  }

  claim if result is some(dropped) { dropped.sum(victim => victim.size) >= shortfall }
  claim if result is some(dropped) and shortfall <= 0 { dropped.is_empty() }
  claim if result is some(dropped) and dropped.last() is some(last) {
    dropped.sum(victim => victim.size) - last.size < shortfall
  }

  claim match result {
    some(dropped) => start.is_settled_by(nodes_of(dropped))
    none => start.is_lost_by(node)
  }

  @accounts[node].arrival = @arrivals
  @arrivals = @arrivals +% 1
  @save(node)
  if not is_pinned { @rank(node, size) }

  prove @droppable_sizes() == start.sizes
  prove @contest_for(shortfall) == start
  victims = @shed(shortfall, newcomer: node)
  if victims.sum(victim => victim.size) >= shortfall { return victims }

  @drop(node)
  @restore(victims)
  none
}

// Drops the state of least worth, again and again, until `shortfall` has been freed, and returns
// those in order. It stops short if a newcomer's turn comes, and leaves that one saved.
pub fn Ledger.shed(edit self, shortfall: Int, newcomer: Node? = none) -> List<Candidate> {
  spec start = (old self).contest_for(shortfall)
  proved require @is_sound() and shortfall <= Size.largest() and shortfall <= start.sizes.sum()
  claim @is_sound() and @history.differs_only_in_states(old @history)
  claim every node: Node {
    @history.is_saved(node) == ((old @history).is_saved(node) and not is_among(node, result))
  }

  claim took_out(old @ranking, @ranking, result, none)
  claim every victim in result { victim.node != newcomer }
  claim if shortfall <= 0 { result.is_empty() }
  claim if result.last() is some(last) { result.sum(victim => victim.size) - last.size < shortfall }

  spec rest = start.after(nodes_of(result))
  claim start.drops(nodes_of(result))
  claim rest.shortfall == shortfall - result.sum(victim => victim.size)
  claim rest.shortfall <= 0
    or (newcomer is some(node) and rest.is_next(node) and @ranking.size_of(node) > 0)

  var victims = List<Candidate>(), freed = 0
  spec var left = start
  while freed < shortfall {
    invariant start.drops(nodes_of(victims)) and left == start.after(nodes_of(victims))
    invariant @agrees_with(left) and left.shortfall == shortfall - freed
    invariant left.shortfall <= left.sizes.sum()
    invariant freed == victims.sum(victim => victim.size)
    invariant @is_sound() and @history.differs_only_in_states(old @history)

    @reweigh()
    prove any other in left.sizes { other > 0 }
    victim = @ranking.first() else panic("the ranked states take up at least the shortfall")
    proof first_is_next(self, left, victim)
    if victim.node == newcomer { break }

    @drop(victim.node)
    spec earlier = nodes_of(victims)
    victims.push(victim)
    prove nodes_of(victims) == earlier + [victim.node]
    freed += victim.size
    spec left = left.without(victim.node)
  }

  victims
}

// The contest among the states that are saved now.
pub spec fn Ledger.contest_for(self, shortfall: Int) -> Contest {
  Contest { history: @history, sizes: @droppable_sizes(), shortfall }
}

// The contest that starts when a state is offered. Its size counts as 0 if it's pinned.
pub spec fn Ledger.contest(self, node: Int, size: Int, shortfall: Int) -> Contest {
  require @history.has(node)

  sizes = @droppable_sizes().with_item_at(node, size)
  Contest { history: @history.with_saved(node, true), sizes, shortfall }
}

pub spec fn Ledger.droppable_sizes(self) -> List<Int> {
  range_list(0, @accounts.size).map(node => @ranking.size_of(Node(node)))
}

pub spec fn nodes_of(victims: [Candidate]) -> List<Int> { victims.map(victim => Int(victim.node)) }

fn Ledger.restore(edit self, victims: [Candidate]) {
  proved require @is_sound() and are_distinct(victims)
  proved require every victim in victims {
    @history.has(victim.node) and not @history.is_saved(victim.node)
  }

  claim @is_sound() and @history.differs_only_in_states(old @history)
  claim every node: Node {
    @history.is_saved(node) == ((old @history).is_saved(node) or is_among(node, victims))
  }

  claim every victim in victims { @ranking.size_of(victim.node) == victim.size }
  claim every node: Node {
    is_among(node, victims) or @ranking.size_of(node) == (old @ranking).size_of(node)
  }

  for at, victim in victims {
    invariant every node: Node {
      @history.is_saved(node) == ((old @history).is_saved(node) or is_among(node, victims[..at]))
    }

    @save(victim.node)
    @rank(victim.node, victim.size)
  }
}

// Lets a saved state be dropped, unless that would free nothing.
pub fn Ledger.rank(edit self, node: Node, size: Size) {
  proved require @is_sound() and @history.is_saved(node) and @ranking.size_of(node) == 0
  claim @is_sound()
  claim @ranking.size_of(node) == size and @ranking.same_but_for(old @ranking, node)

  if size == 0 { return }
  account = @accounts[node]
  @ranking.add(Candidate {
    node,
    rework: account.cached_rework(),
    size,
    last_request: @last_requests.get(node),
    arrival: account.arrival,
  })
}

// Keeps a saved state from being dropped.
pub fn Ledger.unrank(edit self, node: Node) { @ranking.remove(node) }

// Notes that a state is now saved at a node that had none.
fn Ledger.save(edit self, node: Node) {
  proved require @is_sound() and @history.has(node) and not @history.is_saved(node)
  claim @is_sound() and @history == (old @history).with_saved(node, true)
  claim @ranking.same_members(old @ranking)

  redo_cost = @redo_cost(node)
  @link_branch(node)
  @accounts[node].is_saved = true
  @accounts[node].cached_redo_cost = redo_cost
  @history = proof_only(@history.with_saved(node, true))
  proof rework.state_takes_demand(old @history, @history, node)
  proof rework.state_changes_ways_beneath(old @history, @history, node, @repriced)
  if node != root { @add_demand(@accounts[node].parent, -@accounts[node].demand) }
  @reweigh_beneath(node)
}

// Notes that a node's saved state is gone.
pub fn Ledger.drop(edit self, node: Node) {
  proved require @is_sound() and @history.is_saved(node)
  claim @is_sound() and @history == (old @history).with_saved(node, false)
  claim every other: Node {
    @ranking.size_of(other) == if other == node { 0 } else { (old @ranking).size_of(other) }
  }

  @accounts[node].is_saved = false
  @history = proof_only(@history.with_saved(node, false))
  proof rework.state_takes_demand(@history, old @history, node)
  proof rework.state_changes_ways_beneath(@history, old @history, node, @repriced)
  proof rework.totals_are_bounds(@history)
  @ranking.remove(node)
  @unlink_branch(node)
  if node != root { @add_demand(@accounts[node].parent, @accounts[node].demand) }
  @reweigh_beneath(node)
}

fn Ledger.set_costs(edit self, path: [Node], costs: [Cost]) {
  proved require @is_sound() and @history.is_path(path) and path.size == costs.size
  spec before = old @history
  proved require before.with_costs(path, costs).total_cost() <= Int.max_value()
  claim @is_sound() and @ranking.same_members(old @ranking)
  claim @history == before.with_costs(path, costs)

  proof history.path_descends(before, path)
  @history = proof_only(before.with_costs(path, costs))
  proof rework.demands_are_kept(before, @history)
  for at, node in path {
    invariant every other, account in @accounts {
      account.cost
        == if @history.depth(other) <= at { @history.cost(other) } else { before.cost(other) }
    }

    invariant @notes_new_costs_since(old self)
    invariant @total_cost
      == before.total_cost() + costs[..at].sum() - path[..at].sum(other => before.cost(other))

    invariant -at * Int.max_value() <= @total_cost <= (at + 1) * Int.max_value()

    prove @accounts[node].cost == before.cost(node) and costs[at] == @history.cost(node)
    change = costs[at] - replace(edit @accounts[node].cost, costs[at])
    @total_cost += change
    if change != 0 and @accounts[node].leads_to_saved() { @repriced.add(node) }
  }

  prove @only_repriced_are_stale() by { new_costs_are_noted(old self, self) }
}

// Brings the ranking up to date with the steps that were repriced. Only the first of those on any
// way is searched from, so that each node is visited once.
fn Ledger.reweigh(edit self) {
  proved require @is_sound()
  claim @is_sound() and @repriced.is_empty() and @ranking.same_members(old @ranking)

  repriced = replace(edit @repriced, Set())
  for top in repriced {
    invariant @ranking.same_members(old @ranking) and @branches_are_current()
    invariant every node, account in @accounts {
      if account.is_saved {
        account.cached_redo_cost == rework.redo_cost(@history, node)
          or (rework.first_repriced(@history, repriced, node) is some(first) and _rest.has(first))
      }
    }

    if not @is_first_among(repriced, top) { continue }
    if @accounts[top].is_saved {
      @cache_redo_cost(top, @redo_cost(top))
    } else {
      @reweigh_beneath(top)
    }
  }
}

// Whether no other repriced node comes between this one and the saved state above it.
fn Ledger.is_first_among(self, repriced: Set<Node>, start: Node) -> Bool {
  proved require root < start < @accounts.size and repriced.has(start)
  claim result == (rework.first_repriced(@history, repriced, start) == start)

  var node = @accounts[start].parent
  while node != root and not @accounts[node].is_saved {
    decreases @history.depth(node)
    invariant (rework.first_repriced(@history, repriced, start) == start)
      == (@history.is_saved(node) or rework.first_repriced(@history, repriced, node) is none)

    if repriced.has(node) { return false }
    node = @accounts[node].parent
  }

  true
}

// Works out the cost of making a node's state again, from the latest costs.
fn Ledger.redo_cost(self, node: Node) -> Int {
  proved require @history.has(node) and @costs_are_current()
  claim result == rework.redo_cost(@history, node)

  proof rework.totals_are_bounds(@history)
  if node == root {
    0
  } else {
    @accounts[node].cost + @cost_since_saved(@accounts[node].parent)
  }
}

fn Ledger.cost_since_saved(self, end: Node) -> Int {
  proved require @history.has(end) and @costs_are_current()
  claim result == rework.work(@history, end)

  proof rework.totals_are_bounds(@history)
  var node = end, total = 0
  while node != root and not @accounts[node].is_saved {
    decreases @history.depth(node)
    invariant @history.has(node)
      and total + rework.work(@history, node) == rework.work(@history, end)

    total += @accounts[node].cost
    node = @accounts[node].parent
  }

  total
}

// Changes the demand from a node up to the saved state that its requests resume from.
fn Ledger.add_demand(edit self, start: Node, change: Int) {
  proved require @history.has(start) and @lacks_demand(start, change)
  claim @demands_are_current() and @ranking.same_members(old @ranking)

  proof rework.totals_are_bounds(@history)
  var node = start
  loop {
    decreases @history.depth(node)
    invariant @history.has(node) and @lacks_demand(node, change)

    @accounts[node].demand += change
    if @accounts[node].is_saved {
      return @ranking.set_rework(node, @accounts[node].cached_rework())
    }

    if node == root { return }
    node = @accounts[node].parent
  }
}

fn Ledger.cache_redo_cost(edit self, node: Node, latest: Cost) {
  proved require @history.is_saved(node)
  claim every other, account in @accounts {
    account.cached_redo_cost
      == if other == node { latest } else { (old @accounts)[other].cached_redo_cost }
  }

  claim @ranking.same_members(old @ranking)

  @accounts[node].cached_redo_cost = latest
  @ranking.set_rework(node, @accounts[node].cached_rework())
}

// Works out afresh the redo costs of the nearest saved states beneath a node.
fn Ledger.reweigh_beneath(edit self, top: Node) {
  spec before = old self

  proved require @history.has(top) and @branches_are_current() and @costs_are_current()
  claim @branches_are_current() and @ranking.same_members(old @ranking)
  claim every node, account in @accounts {
    if account.is_saved {
      if rework.is_just_beneath(@history, node, top) {
        account.cached_redo_cost == rework.redo_cost(@history, node)
      } else {
        account.cached_redo_cost == before.accounts[node].cached_redo_cost
      }
    }
  }

  proof rework.totals_are_bounds(@history)
  var pending = List<Visit>()
  add_visits(edit pending, @accounts[top].branches, @cost_since_saved(top))
  spec var done = List.filled(@accounts.size, false)
  while pending.pop() is some(visit) {
    decreases done.count(is_done => not is_done)
    invariant done.size == @accounts.size and @branches_are_current()
    invariant pending.all_distinct(other => other.node)
    invariant every other in pending {
      before.is_due(other.node, top, done)
        and not done[other.node]
        and other.cost_above == rework.work(@history, @history.parent(other.node))
    }

    invariant every other in 0..done.size {
      if done[other] {
        before.is_due(other, top, done) and rework.is_just_beneath(@history, other, top)
      } else {
        (any later in pending { later.node == other }) or not before.is_due(other, top, done)
      }
    }

    invariant every other, account in @accounts {
      if account.is_saved {
        if done[other] {
          account.cached_redo_cost == rework.redo_cost(@history, other)
        } else {
          account.cached_redo_cost == before.accounts[other].cached_redo_cost
        }
      }
    }

    spec done[visit.node] = true
    cost = visit.cost_above + @accounts[visit.node].cost
    if @accounts[visit.node].is_saved {
      @cache_redo_cost(visit.node, cost)
    } else {
      add_visits(edit pending, @accounts[visit.node].branches, cost)
    }
  }

  prove every node in 0..done.size {
    if @history.is_saved(node) and rework.is_just_beneath(@history, node, top) { done[node] }
  } by {
    search_is_complete(before, node, top, done)
  }
}

fn add_visits(edit pending: List<Visit>, branches: [Node], cost_above: Int) {
  claim pending == old pending + branches.map(node => Visit { node, cost_above })

  for node in branches { pending.push(Visit { node, cost_above }) }
}

// Adds the branches that lead to a node that's about to be saved.
fn Ledger.link_branch(edit self, end: Node) {
  proved require @history.has(end) and @branches_are_current()
  claim @branches_lead_to(end)

  var node = end, is_linked = @accounts[end].leads_to_saved()
  while node != root and not is_linked {
    decreases @history.depth(node)
    invariant @history.has(node)
    invariant node == end
      or (@history.depth(node) < @history.depth(end) and @accounts[node].leads_to_saved())
    invariant every other in 1..@accounts.size {
      @is_branch(other)
        == if other == node { is_linked } else { @accounts[other].leads_to_saved() or other == end }
    }

    parent = @accounts[node].parent
    is_linked = @accounts[parent].leads_to_saved()
    spec unlinked = self
    prove parent == root or @is_branch(parent) == is_linked or parent == end
    prove @history.depth(parent) < @history.depth(node) <= @history.depth(end)
    @accounts[node].branch_at = @accounts[parent].branches.size
    @accounts[parent].branches.push(node)
    prove every other in 1..@accounts.size {
      @is_branch(other) == (other == node or unlinked.is_branch(other))
    }

    node = parent
  }
}

// Removes the branches that led only to a node whose state was dropped.
fn Ledger.unlink_branch(edit self, end: Node) {
  proved require @history.has(end) and @branches_lead_to(end)
  claim @branches_are_current()

  var node = end
  while node != root and not @accounts[node].leads_to_saved() {
    decreases @history.depth(node)
    invariant @history.has(node) and @branches_lead_to(node)

    parent = @accounts[node].parent
    at = @accounts[node].branch_at
    _ = @accounts[parent].branches.swap_remove(at)
    if @accounts[parent].branches.get(at) is some(moved) { @accounts[moved].branch_at = at }
    node = parent
  }
}

pub spec fn is_among(node: Node, victims: [Candidate]) -> Bool {
  any victim in victims { victim.node == node }
}

pub spec fn are_distinct(victims: [Candidate]) -> Bool {
  every j in 0..victims.size {
    every i in 0..j { victims[i].node != victims[j].node }
  }
}

// The victims were ranked and no longer are. Apart from them, only the newcomer may have changed.
pub spec fn took_out(
  before: Ranking,
  after: Ranking,
  victims: [Candidate],
  newcomer: Node?,
) -> Bool {
  are_distinct(victims)
    and (every victim in victims {
      before.size_of(victim.node) == victim.size and after.size_of(victim.node) == 0
    })
    and every node: Node {
      node == newcomer or is_among(node, victims) or after.size_of(node) == before.size_of(node)
    }
}
