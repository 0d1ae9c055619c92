// What it means for each part of the ledger to be sound, and the lemmas that its proofs use.

part of ledger

spec fn Ledger.costs_are_current(self) -> Bool {
  every node, account in @accounts { account.cost == @history.cost(node) }
}

spec fn Ledger.totals_are_current(self) -> Bool {
  @total_cost == @history.total_cost() and @total_requests == @history.total_requests()
}

spec fn Ledger.demands_are_current(self) -> Bool {
  every node, account in @accounts { account.demand == rework.demand(@history, node) }
}

// The demands are up to date, but for a change that has yet to go up from a node.
spec fn Ledger.lacks_demand(self, start: Node, change: Int) -> Bool {
  every node, account in @accounts {
    rework.demand(@history, node)
      == account.demand + if rework.reaches(@history, start, node) { change } else { 0 }
  }
}

// A cached redo cost is only stale if one of the steps that it covers is repriced.
spec fn Ledger.only_repriced_are_stale(self) -> Bool {
  every node, account in @accounts {
    if account.is_saved {
      account.cached_redo_cost == rework.redo_cost(@history, node)
        or rework.first_repriced(@history, @repriced, node) is not none
    }
  }
}

// The nodes that were repriced still are, and so is each with a new cost that leads to a state.
spec fn Ledger.notes_new_costs_since(self, before: Ledger) -> Bool {
  every node, account in @accounts {
    @repriced.has(node)
      or (not before.repriced.has(node)
        and (account.cost == before.history.cost(node) or not account.leads_to_saved()))
  }
}

proof fn new_costs_are_noted(before: Ledger, after: Ledger) {
  require after.history.differs_only_in_costs(before.history), after.notes_new_costs_since(before)
  require after.costs_are_current(), after.branches_are_current()
  claim every node, account in after.accounts {
    if account.is_saved and rework.first_repriced(after.history, after.repriced, node) is none {
      rework.first_repriced(before.history, before.repriced, node) is none
        and rework.redo_cost(after.history, node) == rework.redo_cost(before.history, node)
    }
  } by {
    new_costs_are_noted_above(before, after, node)
  }
}

proof fn new_costs_are_noted_above(before: Ledger, after: Ledger, node: Int) {
  require after.history.differs_only_in_costs(before.history), after.notes_new_costs_since(before)
  require after.costs_are_current(), after.branches_are_current(), after.history.has(node)
  decreases after.history.depth(node)
  claim if after.accounts[node].leads_to_saved()
      and rework.first_repriced(after.history, after.repriced, node) is none {
    rework.first_repriced(before.history, before.repriced, node) is none
      and rework.redo_cost(after.history, node) == rework.redo_cost(before.history, node)
  }

  if node != root {
    new_costs_are_noted_above(before, after, after.history.parent(node))
  }
}

spec fn Ledger.branches_are_current(self) -> Bool { @branches_lead_to(root) }

// The branches are the ways to the saved states, and to one more node.
spec fn Ledger.branches_lead_to(self, extra: Int) -> Bool {
  every node in 1..@accounts.size {
    @is_branch(node) == (@accounts[node].leads_to_saved() or node == extra)
  }
}

spec fn Ledger.is_branch(self, node: Int) -> Bool {
  require 0 <= node < @accounts.size

  account = @accounts[node]
  siblings = @accounts[account.parent].branches
  account.branch_at < siblings.size and siblings[account.branch_at] == node
}

// Whether a node is a branch of one that the search from `top` has gone through.
spec fn Ledger.is_due(self, node: Int, top: Int, done: [Bool]) -> Bool {
  if not (root < node < @accounts.size and done.size == @accounts.size) { return false }
  parent = @accounts[node].parent
  @is_branch(node) and (parent == top or (done[parent] and not @history.is_saved(parent)))
}

// Once nothing is pending, the branches have led the search to every saved state in its reach.
proof fn search_is_complete(ledger: Ledger, node: Int, top: Int, done: [Bool]) {
  require ledger.branches_are_current(), done.size == ledger.accounts.size, 0 <= node < done.size
  require every other in 0..done.size { done[other] or not ledger.is_due(other, top, done) }

  decreases ledger.history.depth(node)
  claim if ledger.accounts[node].leads_to_saved()
      and rework.is_just_beneath(ledger.history, node, top) {
    done[node]
  }

  if node != root {
    search_is_complete(ledger, ledger.accounts[node].parent, top, done)
  }
}

spec fn Ledger.agrees_with(self, left: Contest) -> Bool {
  left.history == @history
    and every node in 0..@accounts.size { left.sizes[node] == @ranking.size_of(Node(node)) }
}

// The first state in the ranking is the one that the spec's rule picks.
proof fn first_is_next(ledger: Ledger, left: Contest, first: Candidate) {
  require ledger.is_sound(),
    ledger.repriced.is_empty(),
    ledger.agrees_with(left),
    left.shortfall > 0
  require ledger.ranking.get(first.node) == first
  require every node: Node {
    if ledger.ranking.get(node) is some(other) { is_worth_at_most(first, other) }
  }

  claim left.is_next(first.node)

  prove every node: Node {
    if ledger.ranking.get(node) is some(other) { other.rework == rework.loss(left.history, node) }
  } by {
    rework.loss_is_a_product(left.history, node)
  }
}
