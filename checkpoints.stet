// A trie of step sequences that keeps saved states at the points where they spare the most rework,
// within a size budget, and says where to resume.
//
// A *beginning* is the first few steps of a sequence, from none of them to all of them.

pub module

import ./trie/ledger { Ledger }
import ./trie/paths { Node, Paths, root }

// What it takes to run a step once, in any one unit, such as milliseconds. It's never negative.
pub type Cost = ledger.Cost

// Why a call was refused. A call that fails changes nothing.
pub type Problem = costs_mismatch | totals_too_large

Problem is Shown {
  fn text(self) -> Text {
    match self {
      :costs_mismatch => "a sequence needs exactly one cost for each step"
      :totals_too_large => "the recorded costs or requests would add up to more than an Int holds"
    }
  }
}

// Two steps are the same if they're `==`, so a Step has to hold every setting and input that
// affects its result.
pub type Trie<Step: Key + Copy + Owned> { paths: Paths<Step>, ledger: Ledger }

pub fn Trie.new() -> Trie<Step> { Trie { paths: Paths.new(), ledger: Ledger.new() } }

// Adds a sequence with the cost of each step, and counts a request for it. A step that was recorded
// before, after the same beginning, takes the new cost. To correct costs only, pass `requests: 0`.
pub fn Trie.record(edit self, steps: [Step], costs: [Cost], requests: Size = 1) fails Problem {
  if costs.size != steps.size { fail :costs_mismatch }
  if not @ledger.can_count(@known_costs(steps), costs, requests) { fail :totals_too_large }

  var path = List<Node>()
  for step in steps { path.push(@paths.child_or_add(path.last() else root, step)) }
  @ledger.record(path, costs, requests)
}

// Returns the costs of the longest beginning of `steps` that has been recorded.
pub fn Trie.known_costs(self, steps: [Step]) -> List<Cost> {
  var costs = List<Cost>(), node = root
  for step in steps {
    node = @paths.child(node, step) else break
    costs.push(@ledger.cost(node))
  }

  costs
}
