// What it means for each part of the ledger to be up to date, and the lemmas that its proofs use.

part of ledger

spec fn Ledger.costs_are_current(self) -> Bool {
  every node, account in @accounts { account.cost == @history.cost(node) }
}

spec fn Ledger.totals_are_current(self) -> Bool {
  @total_cost == @history.total_cost() and @total_requests == @history.total_requests()
}

spec fn Ledger.demands_are_current(self) -> Bool {
  every node, account in @accounts { account.demand == rework.demand(@history, node) }
}

// The demands are up to date, but for a change that has yet to go up from a node.
spec fn Ledger.lacks_demand(self, start: Node, change: Int) -> Bool {
  every node, account in @accounts {
    rework.demand(@history, node)
      == account.demand + if rework.reaches(@history, start, node) { change } else { 0 }
  }
}

spec fn Ledger.redo_costs_are_current(self) -> Bool {
  every node, account in @accounts {
    if account.redo_cost is some(redo_cost) { redo_cost == rework.redo_cost(@history, node) }
  }
}

spec fn Account.can_take(self, change: Int) -> Bool {
  if @redo_cost is some(redo_cost) { 0 <= redo_cost + change <= Int.max_value() }
}

spec fn Account.has_redo_cost_of(self, before: Account, change: Int) -> Bool {
  if @redo_cost is some(now) { before.redo_cost is some(was) and now == was + change }
}

spec fn Ledger.branches_are_current(self) -> Bool { @branches_lead_to(root) }

// The branches are the ways to the saved states, and to one more node.
spec fn Ledger.branches_lead_to(self, extra: Int) -> Bool {
  every node in 1..@accounts.size {
    @is_branch(node) == (@accounts[node].leads_to_saved() or node == extra)
  }
}

spec fn Ledger.is_branch(self, node: Int) -> Bool {
  require 0 <= node < @accounts.size

  account = @accounts[node]
  siblings = @accounts[account.parent].branches
  account.branch_at < siblings.size and siblings[account.branch_at] == node
}

// Whether a node is a branch of one that the search from `top` has gone through.
spec fn Ledger.is_due(self, node: Int, top: Int, skipped: Int?, done: [Bool]) -> Bool {
  if not (root < node < @accounts.size and done.size == @accounts.size) { return false }
  parent = @accounts[node].parent
  @is_branch(node)
    and if parent == top { node != skipped } else { done[parent] and not @history.is_saved(parent) }
}

// Once nothing is pending, the branches have led the search to every saved state in its reach.
proof fn search_is_complete(ledger: Ledger, node: Int, top: Int, skipped: Int?, done: [Bool]) {
  require ledger.branches_are_current(), done.size == ledger.accounts.size, 0 <= node < done.size
  require every other in 0..done.size {
    done[other] or not ledger.is_due(other, top, skipped, done)
  }

  decreases ledger.history.depth(node)
  claim if ledger.accounts[node].leads_to_saved()
      and rework.is_searched(ledger.history, node, top, skipped) {
    done[node]
  }

  if node != root {
    search_is_complete(ledger, ledger.accounts[node].parent, top, skipped, done)
  }
}

spec fn Ledger.agrees_with(self, left: Contest) -> Bool {
  left.history == @history
    and every node in 0..@accounts.size { left.sizes[node] == @ranking.size_of(Node(node)) }
}

// The first state in the ranking is the one that the spec's rule picks.
proof fn first_is_next(ledger: Ledger, left: Contest, first: Candidate) {
  require ledger.is_sound(), ledger.agrees_with(left), left.shortfall > 0
  require ledger.ranking.get(first.node) == first
  require every node: Node {
    if ledger.ranking.get(node) is some(other) { is_worth_at_most(first, other) }
  }

  claim left.is_next(first.node)

  prove every node: Node {
    if ledger.ranking.get(node) is some(other) { other.rework == rework.loss(left.history, node) }
  } by {
    rework.loss_is_a_product(left.history, node)
  }
}
