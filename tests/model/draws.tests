// The ways to draw calls at random. Most look at the model, so that a call meets what's there.

import checkpoints { Cost }
import random { Rng }
import ./model { Model, Sequence }
import ./pair { Call }

pub const max_size = 1 << 56

pub type Draw =
  | short_words(Int, Int)  // Any words, with this many letters to choose from and this length.
  | near_recent(Int)       // Words like the last few, with this many letters to choose from.
  | near_limits            // Long sequences, and numbers that are often at their limits.
  | siblings               // A recording, and then a state comes or goes on its way.
  | new_budget(Int, Size)  // Once in this many rounds, a budget that's often up to this limit.
  | squeeze(Int)           // Once in this many rounds, just room for what's pinned, and back.

// Returns the calls that it adds to one round.
pub fn Draw.calls(self, edit rng: Rng, model: Model) -> List<Call> {
  match self {
    :short_words(letters, longest) => [short_word_call(edit rng, letters, longest)]
    :near_recent(letters) => [call_near_recent(edit rng, model, letters)]
    :near_limits => [call_near_limits(edit rng, model)]
    :siblings => sibling_calls(edit rng)
    :new_budget(period, limit) => if rng.below(period) == 0 {
      [:set_budget(some_budget(edit rng, model, limit))]
    } else {
      []
    }
    :squeeze(period) => if rng.below(period) == 0 {
      [:set_budget(model.pinned_size()), :set_budget(model.budget)]
    } else {
      []
    }
  }
}

// It's mostly an offer, so that the trie fills up. A word has at most five letters.
fn short_word_call(edit rng: Rng, letters: Int, longest: Int) -> Call {
  // There are more long words than short ones, so they're drawn more often.
  length = max(rng.below(longest + 1), rng.below(longest + 1))
  word = List.filled_by(length, _ => u8(rng.below(letters)))
  match rng.below(20) {
    0..=4 => {
      costs = List.filled_by(5, _ => Cost(rng.below(6)))
      :record(word, costs[..length], rng.below(3))
    }
    5..=7 => :set_pinned(word, rng.below(4) == 0)
    8 => :remove(word)
    else => :offer(word, rng.below(6), rng.below(25) == 0)
  }
}

// Most offers are for a beginning of one of the last few sequences, since the rest soon fade.
fn call_near_recent(edit rng: Rng, model: Model, letters: Int) -> Call {
  var steps = rng.choice(model.recordings.last_items(4))?.0 else []
  if rng.below(4) == 0 { steps = rng.choice(model.saved)?.beginning else [] }
  steps.truncate(max(rng.below(steps.size + 1), rng.below(steps.size + 1)))
  match rng.below(20) {
    0..=6 => {
      steps.truncate(rng.below(5))
      for _ in 0..rng.below(4) { steps.push(u8(rng.below(letters))) }
      :record(steps, steps.map(_ => Cost(rng.below(4))), rng.below(4))
    }
    7..=8 => :set_pinned(steps, rng.below(3) == 0)
    9..=10 => :remove(steps)
    else => :offer(steps, rng.below(4), rng.below(25) == 0)
  }
}

fn call_near_limits(edit rng: Rng, model: Model) -> Call {
  var steps = some_beginning(edit rng, model)
  match rng.below(10) {
    0..=2 => {
      for _ in 0..rng.below(16) { steps.push(u8(rng.below(3))) }
      :record(steps, costs_near_limit(edit rng, model, steps), up_to(edit rng, max_size))
    }
    3 => :set_pinned(steps, rng.below(4) == 0)
    4 => :remove(steps)
    else => {
      size = up_to(edit rng, model.budget >> rng.below(4))
      :offer(steps, size, rng.below(25) == 0)
    }
  }
}

fn sibling_calls(edit rng: Rng) -> List<Call> {
  steps: Sequence = [0, u8(rng.below(2)), u8(rng.below(6)), 0]
  recording = Call.record(steps, steps.map(_ => Cost(rng.below(50))), rng.below(3))
  beginning = steps[..max(rng.below(5), rng.below(5))]
  [recording, if rng.below(2) == 0 { :remove(beginning) } else { :offer(beginning, 1, false) }]
}

// Returns about what's pinned, or what's used, or anything up to a limit.
fn some_budget(edit rng: Rng, model: Model, limit: Size) -> Size {
  budget = match rng.below(6) {
    0 => model.pinned_size() + rng.below(3) - 1
    1 => model.saved.sum(one => one.size) + rng.below(3) - 1
    2 => model.saved.sum(one => one.size) / 2
    else => up_to(edit rng, limit)
  }

  budget.clamp(0, max_size)
}

// Returns a number up to a limit. It's often at either end, and otherwise has any number of digits.
fn up_to(edit rng: Rng, limit: Int) -> Int {
  match rng.below(4) {
    0 => min(rng.below(3), limit)
    1 => max(limit - rng.below(3), 0)
    2 => limit >> rng.below(63)
    else => limit / (1 + rng.below(9))
  }
}

// Returns a beginning of a sequence that's been recorded, so that long ones overlap too.
fn some_beginning(edit rng: Rng, model: Model) -> Sequence {
  steps = rng.choice(model.requests.keys()) else return []
  steps[..rng.below(steps.size + 1)]
}

// Returns costs that bring the total of all costs to just about its limit, from either side.
fn costs_near_limit(edit rng: Rng, model: Model, steps: [u8]) -> List<Cost> {
  others = model.costs.filter_map((beginning, cost) => {
    if steps.starts_with(beginning) { none } else { cost }
  })

  var left = Int.max_value() - others.sum(), costs = List<Cost>()
  for _ in steps {
    cost = up_to(edit rng, left)
    costs.push(cost)
    left -= cost
  }

  if not costs.is_empty() and rng.below(4) == 0 {
    edit cost = costs[rng.below(costs.size)]
    cost = (cost + left).saturating_add(rng.below(2))
  }

  rng.shuffle(edit costs)
  costs
}
