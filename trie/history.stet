// What the trie has been told, with nothing worked out from it. Only proofs use this. The ledger
// keeps one, so that its running totals can be compared with what they stand for.

import ./nodes { end_of, root }

// What's known about one beginning.
pub spec data Place {
  parent: Int,
  depth: Int = 0,     // The number of its steps.
  cost: Int = 0,      // The cost of its last step.
  requests: Int = 0,  // The requests for exactly this sequence.
  is_saved: Bool = false,
} where parent >= 0 and depth >= 0 and cost >= 0 and requests >= 0

// Has a Place for each node. One that isn't in use is blank, and just beneath the root.
pub spec type History { pub readonly places: List<Place> }
  claim @places.size > 0 and @places[root].depth == 0 and @places[root].parent == root
  claim every node in 1..@places.size {
    parent = @places[node].parent
    parent < @places.size and @places[parent].depth + 1 == @places[node].depth
  }

pub spec fn History.new() -> History { History { places: [Place { parent: root }] } }

pub spec fn History.has(self, node: Int) -> Bool { 0 <= node < @places.size }

pub spec fn History.total_cost(self) -> Int { @places.sum(place => place.cost) }

pub spec fn History.total_requests(self) -> Int { @places.sum(place => place.requests) }

pub spec fn History.has_room_for(self, added_cost: Int, added_requests: Int) -> Bool {
  @total_cost() + added_cost <= Int.max_value()
    and @total_requests() + added_requests <= Int.max_value()
}

// A node that hasn't been added yet has no cost and no requests.
pub spec fn History.cost(self, node: Int) -> Int {
  if @has(node) { @places[node].cost } else { 0 }
}

pub spec fn History.requests(self, node: Int) -> Int {
  if @has(node) { @places[node].requests } else { 0 }
}

pub spec fn History.is_saved(self, node: Int) -> Bool { @has(node) and @places[node].is_saved }

pub spec fn History.parent(self, node: Int) -> Int {
  if @has(node) { @places[node].parent } else { root }
}

pub spec fn History.depth(self, node: Int) -> Int {
  if @has(node) { @places[node].depth } else { 0 }
}

// Whether a node has no children, no requests and no state, so that nothing depends on it.
pub spec fn History.is_spare(self, node: Int) -> Bool {
  node > root
    and @requests(node) == 0
    and not @is_saved(node)
    and every other in 1..@places.size { @parent(other) != node }
}

// Whether these are the nodes on the way down from the root, which is left out.
pub spec fn History.is_path(self, path: [Int]) -> Bool {
  every at, node in path {
    node != root and @has(node) and @parent(node) == end_of(path, at)
  }
}

// The same, but some of them may not be in use yet.
pub spec fn History.can_add(self, path: [Int]) -> Bool {
  path.all_distinct(node => node) and every at, node in path {
    (node != root and @has(node) and @parent(node) == end_of(path, at))
      or (@is_spare(node) and @cost(node) == 0)
  }
}

// It has the nodes of a path, the others are where they were, and the same states are saved.
pub spec fn History.added(self, before: History, path: [Int]) -> Bool {
  @is_path(path) and @places.size >= before.places.size and every node in 0..@places.size {
    @is_saved(node) == before.is_saved(node)
      and (path.has(node) or @parent(node) == before.parent(node))
  }
}

pub spec fn History.has_the_numbers_of(self, before: History) -> Bool {
  @total_cost() == before.total_cost()
    and @total_requests() == before.total_requests()
    and every node in 0..@places.size {
      @cost(node) == before.cost(node) and @requests(node) == before.requests(node)
    }
}

pub spec fn History.with_blank(self) -> History {
  History { places: @places + [Place { parent: root, depth: 1 }] }
}

// A spare node is made blank, and put beneath a parent.
pub spec fn History.with_leaf(self, node: Int, parent: Int) -> History {
  require @has(node), @is_spare(node), @has(parent), parent != node

  History { places: @places.with_item_at(node, Place { parent, depth: @depth(parent) + 1 }) }
}

pub spec fn History.with_saved(self, node: Int, is_saved: Bool) -> History {
  require @has(node)

  History { places: @places.with_item_at(node, Place { ..@places[node], is_saved }) }
}

pub spec fn History.with_requests(self, node: Int, added: Int) -> History {
  require @has(node), @requests(node) + added >= 0

  requests = @requests(node) + added
  History { places: @places.with_item_at(node, Place { ..@places[node], requests }) }
}

pub spec fn History.with_costs(self, path: [Int], costs: [Int]) -> History {
  require @is_path(path), costs.size == path.size, every cost in costs { cost >= 0 }
  decreases path.size
  claim result.differs_only_in_costs(self)
  claim every at, node in path { result.cost(node) == costs[at] }
  claim every node in 0..@places.size { path.has(node) or result.cost(node) == @cost(node) }
  claim result.total_cost() == @total_cost() + costs.sum() - path.sum(node => @cost(node))
  claim result.total_requests() == @total_requests()

  if path.size == 0 { return self }
  proof path_descends(self, path)
  last = path.size - 1
  places = @with_costs(path[..last], costs[..last]).places
  History {
    places: places.with_item_at(path[last], Place { ..places[path[last]], cost: costs[last] }),
  }
}

pub spec fn History.differs_only_in_costs(self, other: History) -> Bool {
  @places.size == other.places.size
    and every node, place in @places { place == Place { ..other.places[node], cost: place.cost } }
}

pub spec fn History.differs_only_in_states(self, other: History) -> Bool {
  @places.size == other.places.size and every node, place in @places {
    place == Place { ..other.places[node], is_saved: place.is_saved }
  }
}

pub proof fn path_descends(history: History, path: [Int]) {
  require history.is_path(path)
  decreases path.size
  claim every at, node in path { history.depth(node) == at + 1 }

  if path.size > 0 { path_descends(history, path[..path.size - 1]) }
}
