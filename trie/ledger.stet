// Keeps the cost of each step, and counts the requests beneath each node.

import ./paths { Node, root }

// What it takes to run a step once, in any one unit, such as milliseconds.
pub type Cost = Int where it >= 0

type Account {
  parent: Node,
  cost: Cost = 0,   // Of the step that leads here.
  demand: Int = 0,  // The requests that end at or beneath this node.
}

pub type Ledger { accounts: List<Account>, total_cost: i128 = 0, total_requests: Int = 0 }

pub fn Ledger.new() -> Ledger { Ledger { accounts: [Account { parent: root }] } }

pub fn Ledger.cost(self, node: Node) -> Cost { @accounts[node].cost }

// Whether all the costs and all the requests would each still add up to an Int. While they do, no
// path's cost or node's demand can overflow, and their product fits in an i128.
pub fn Ledger.can_count(self, replaced: [Cost], costs: [Cost], requests: Size) -> Bool {
  added = costs.sum(cost => i128(cost)) - replaced.sum(cost => i128(cost))
  @total_cost + added <= Int.max_value() and @total_requests.checked_add(requests) is not none
}

// Sets the costs along a path from the root, and counts requests that end where it does. The path
// leaves out the root, and may end with nodes that are new to the ledger.
pub fn Ledger.record(edit self, path: [Node], costs: [Cost], requests: Size) {
  require path.size == costs.size

  var end = root
  for node in path {
    if node == @accounts.size { @accounts.push(Account { parent: end }) }
    end = node
  }

  @set_costs(path, costs)
  @add_demand(end, requests)
  @total_requests += requests
}

fn Ledger.set_costs(edit self, path: [Node], costs: [Cost]) {
  for at, node in path {
    @total_cost += costs[at] - replace(edit @accounts[node].cost, costs[at])
  }
}

fn Ledger.add_demand(edit self, start: Node, change: Int) {
  var node = start
  loop {
    @accounts[node].demand += change
    if node == root { return }
    node = @accounts[node].parent
  }
}
