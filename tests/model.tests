// Compares the trie with a slow model that's written from the spec's words. The model has no trie
// and keeps no totals. It finds what a loss would add by rerunning every request without the state.

import big { Nat }
import checkpoints { Checkpoint, Cost, Dropped, Outcome, Trie, Window }
import random

type Sequence = List<u8>
type Saved { beginning: Sequence, state: Int, size: Size, is_pinned: Bool }

type Model {
  budget: Size,
  window: Window? = none,
  costs: Map<Sequence, Cost> = Map(),         // The cost of each beginning's last step.
  recordings: List<(Sequence, Size)> = [],    // Every one that succeeded, with its requests.
  requests: Map<Sequence, Int> = Map(),       // Those that count, for each sequence ever recorded.
  last_requests: Map<Sequence, Int> = Map(),  // Which recording last requested each beginning.
  saved: List<Saved> = [],                    // The oldest is first.
}

fn deepest(saved: [Saved], steps: [u8]) -> Saved? {
  saved.filter(one => steps.starts_with(one.beginning)).max_by(one => one.beginning.size)
}

// Counts the requests afresh, from the latest back.
fn Model.recount(edit self) {
  for _, edit count in @requests { count = 0 }
  var left = Int(@window else Int.max_value())
  for (steps, requests) in reverse @recordings {
    @requests.get_or_insert(steps, 0) += min(requests, left)
    left -= min(requests, left)
  }
}

fn Model.forget(edit self, just_recorded: [u8]) {
  var needed = @saved.map(one => one.beginning) + [copy just_recorded]
  for steps, count in @requests {
    if count > 0 { needed.push(steps) }
  }

  @costs.retain((beginning, _) => needed.any(steps => steps.starts_with(beginning)))
  @last_requests.retain((beginning, _) => needed.any(steps => steps.starts_with(beginning)))
}

// The costs of the longest beginning that's recorded.
fn Model.known_costs(self, steps: [u8]) -> List<Cost> {
  var costs = List<Cost>()
  for done in 1..=steps.size { costs.push(@costs.get(steps[..done]) else break) }
  costs
}

fn Model.total_work(self, saved: [Saved]) -> i128 {
  var total = i128(0)
  for steps, count in @requests {
    if count == 0 { continue }
    done = deepest(saved, steps)?.beginning.size else 0
    for end in done + 1..=steps.size { total += i128(count) * @costs[steps[..end]] }
  }

  total
}

fn Model.request_count(self, beginning: [u8]) -> Int {
  var total = 0
  for steps, count in @requests {
    if steps.starts_with(beginning) { total += count }
  }

  total
}

fn Model.loss(self, saved: [Saved], lost: Saved) -> i128 {
  @total_work(saved.filter(one => one != lost)) - @total_work(saved)
}

// A loss times a size may not fit in an i128.
fn times(loss: i128, size: Size) -> Nat {
  Nat.from_limbs([u64.wrap(loss), u64(loss >> 64)]).mul(Nat.from_u64(u64(size)))
}

fn Model.next_to_go(self, saved: [Saved]) -> Saved {
  losses =
    saved.filter(one => not one.is_pinned and one.size > 0).map(one => (one, @loss(saved, one)))
  least = losses.filter(((one, loss)) => {
    losses.all(
      ((other, other_loss)) => times(loss, other.size).compare(times(other_loss, one.size)) <= 0
    )
  })

  // The first of those that tie is taken, so the newest has to be first.
  (next, _) = least.reversed().min_by(((one, _)) => @last_requests.get(one.beginning) else -1)
    else panic("something can be dropped")
  next
}

fn Model.offer(edit self, offered: Saved) -> Outcome<u8, Int> {
  if edit @find(offered.beginning) is some(held) {
    held.is_pinned = held.is_pinned or offered.is_pinned
    return :already_held(offered.state)
  }

  if @pinned_size() + offered.size > @budget { return :no_room(offered.state) }

  var saved = @saved + [offered], dropped = List<Dropped<u8, Int>>()
  while saved.sum(one => one.size) > @budget {
    victim = @next_to_go(saved)
    if victim == offered { return :not_worth_it(offered.state) }
    saved.retain(one => one != victim)
    dropped.push(Dropped { beginning: victim.beginning, state: victim.state })
  }

  @saved = saved
  :saved(dropped)
}

fn Model.set_budget(edit self, budget: Size) -> List<Dropped<u8, Int>> {
  @budget = budget
  var dropped = List<Dropped<u8, Int>>()
  while @saved.sum(one => one.size) > budget {
    victim = @next_to_go(@saved)
    @saved.retain(one => one != victim)
    dropped.push(Dropped { beginning: victim.beginning, state: victim.state })
  }

  dropped
}

fn Model.pinned_size(self) -> Int { @saved.filter(one => one.is_pinned).sum(one => one.size) }

fn Model.find(self, beginning: [u8]) -> edit Saved? {
  @saved.first_where(one => one.beginning == beginning)
}

// The numbers are small, so that sequences overlap and worths tie.
type Letter = u8 where it < 6
type Small = Int where 0 <= it <= 5
type Word = List<Letter> where it.size <= 5

type Call =
  | record(Word, [Small; 5], Small)
  | offer(Word, Small, Bool)
  | set_pinned(Word, Bool)
  | remove(Word)
  | set_budget(Small)

type Pair { trie: Trie<u8, Int>, model: Model }

fn Pair.new(budget: Size, window: Window? = none) -> Pair {
  Pair { trie: Trie.new(budget, window), model: Model { budget, window } }
}

fn Pair.record(edit self, steps: [u8], costs: [Cost], requests: Size) {
  var all_costs = copy @model.costs
  for at, cost in costs { all_costs[steps[..at + 1]] = cost }
  total_cost = all_costs.values().sum(cost => i128(cost))
  total_requests = i128(@model.requests.values().sum()) + requests
  if total_cost > Int.max_value() or (@model.window is none and total_requests > Int.max_value()) {
    expect @trie.record(steps, costs, requests) fails problem
      and problem == :totals_too_large
      and "{problem}" == "the recorded costs or requests would add up to more than an Int holds"
  } else {
    @trie.record(steps, costs, requests)
    @model.costs = all_costs
    @model.recordings.push((steps, requests))
    @model.recount()
    if @model.window is not none and requests > 0 {
      for done in 0..=steps.size { @model.last_requests[steps[..done]] = @model.recordings.size }
    }

    if @model.window is not none { @model.forget(steps) }
  }

  recorded = @model.costs.count((beginning, _) => steps.starts_with(beginning))
  expect @trie.known_costs(steps).size == recorded
}

fn Pair.offer(edit self, offered: Saved) {
  Saved { beginning, state, size, is_pinned } = offered
  if beginning.is_empty() or @model.costs.has(beginning) {
    expect @trie.offer(beginning, state, size, is_pinned) == @model.offer(offered)
  } else {
    expect @trie.offer(beginning, state, size, is_pinned) == :not_recorded(state)
  }
}

fn Pair.set_pinned(edit self, beginning: [u8], is_pinned: Bool) {
  if edit @model.find(beginning) is some(held) {
    held.is_pinned = is_pinned
    if is_pinned { @trie.pin(beginning) } else { @trie.unpin(beginning) }
  } else {
    expect @trie.pin(beginning) fails :not_saved
    expect @trie.unpin(beginning) fails problem
      and problem == :not_saved
      and "{problem}" == "no state is saved for those steps"
  }
}

fn Pair.remove(edit self, beginning: [u8]) {
  if @model.find(beginning)?.is_pinned == true {
    expect @trie.remove(beginning) fails problem
      and problem == :pinned
      and "{problem}" == "a pinned state can't be removed"
  } else {
    expect @trie.remove(beginning) == @model.find(beginning)?.state
    @model.saved.retain(one => one.beginning != beginning)
  }
}

fn Pair.set_budget(edit self, budget: Size) {
  if @model.pinned_size() > budget {
    expect @trie.set_budget(budget) fails problem
      and problem == :pinned_over_budget
      and "{problem}" == "the pinned states wouldn't fit that budget"
  } else {
    expect @trie.set_budget(budget) == @model.set_budget(budget)
  }
}

fn Pair.expect_agreement(self) {
  expect @trie.budget() == @model.budget
  expect @trie.used() == @model.saved.sum(one => one.size) and @trie.used() <= @model.budget
  expect @trie.saved_beginnings().sorted() == @model.saved.map(one => one.beginning).sorted()
  for one in @model.saved {
    rework = @model.loss(@model.saved, one)
    expect @trie.checkpoint(one.beginning)
      == Checkpoint { size: one.size, rework, is_pinned: one.is_pinned }
  }

  expect @trie.step_count() == @model.costs.size
  for beginning in @model.costs.keys() + [[]] {
    expect @trie.request_count(beginning) == @model.request_count(beginning)
  }

  for steps, _ in @model.requests {
    resume = @trie.lookup(steps)
    expected = deepest(@model.saved, steps)
    expect resume.state == expected?.state
    expect resume.done == (expected?.beginning.size else 0)
      and resume.remaining == steps[resume.done..]
    expect @trie.known_costs(steps) == @model.known_costs(steps)
    expect @trie.request_count(steps) == @model.request_count(steps)
  }
}

fn steps_of(word: Word) -> Sequence { word.map(letter => u8(letter)) }

fn compare(budget: Size, calls: [Call], window: Window? = none) {
  var pair = Pair.new(budget, window)
  for state, call in calls {
    match call {
      :record(word, costs, requests) =>
        pair.record(steps_of(word), costs[..word.size].map(cost => Cost(cost)), requests)
      :offer(word, size, is_pinned) =>
        pair.offer(Saved { beginning: steps_of(word), state, size, is_pinned })
      :set_pinned(word, is_pinned) => pair.set_pinned(steps_of(word), is_pinned)
      :remove(word) => pair.remove(steps_of(word))
      :set_budget(size) => pair.set_budget(size)
    }

    pair.expect_agreement()
  }
}

test "any calls agree with the model" (budget: Small, calls: List<Call>) { compare(budget, calls) }

// Generated lists seldom fill the trie, so these runs are long, and mostly offers.
fn random_call(edit rng: random.Rng, letters: Int, longest: Int) -> Call {
  // There are more long words than short ones, so they're drawn more often.
  length = max(rng.below(longest + 1), rng.below(longest + 1))
  word: Word = List.filled_by(length, _ => Letter(rng.below(letters)))
  match rng.below(20) {
    0..=4 => {
      var costs = [Small(0); 5]
      for edit cost in costs { cost = rng.below(6) }
      :record(word, costs, rng.below(3))
    }
    5..=7 => :set_pinned(word, rng.below(4) == 0)
    8 => :remove(word)
    else => :offer(word, rng.below(6), rng.below(25) == 0)
  }
}

test "long and crowded runs agree with the model" {
  var rng = random.new(each(0..20))
  (letters, longest) = each((2, 5), (3, 4), (6, 2))
  compare(5 + rng.below(25), List.filled_by(200, _ => random_call(edit rng, letters, longest)))
}

const max_size = 1 << 56

// Returns a number up to a limit. It's often at either end, and otherwise has any number of digits.
fn up_to(edit rng: random.Rng, limit: Int) -> Int {
  match rng.below(4) {
    0 => min(rng.below(3), limit)
    1 => max(limit - rng.below(3), 0)
    2 => limit >> rng.below(63)
    else => limit / (1 + rng.below(9))
  }
}

// Returns a beginning of a sequence that's been recorded, so that long ones overlap too.
fn Model.some_beginning(self, edit rng: random.Rng) -> Sequence {
  steps = rng.choice(@requests.keys()) else return []
  steps[..rng.below(steps.size + 1)]
}

// Returns costs that bring the total of all costs to just about its limit, from either side.
fn Model.costs_near_limit(self, edit rng: random.Rng, steps: [u8]) -> List<Cost> {
  others = @costs.filter_map((beginning, cost) => {
    if steps.starts_with(beginning) { none } else { cost }
  })

  var left = Int.max_value() - others.sum(), costs = List<Cost>()
  for _ in steps {
    cost = up_to(edit rng, left)
    costs.push(cost)
    left -= cost
  }

  if not costs.is_empty() and rng.below(4) == 0 {
    edit cost = costs[rng.below(costs.size)]
    cost = (cost + left).saturating_add(rng.below(2))
  }

  rng.shuffle(edit costs)
  costs
}

fn Pair.call_near_limits(edit self, edit rng: random.Rng, state: Int) {
  var steps = @model.some_beginning(edit rng)
  match rng.below(10) {
    0..=2 => {
      for _ in 0..rng.below(16) { steps.push(u8(rng.below(3))) }
      @record(steps, @model.costs_near_limit(edit rng, steps), up_to(edit rng, max_size))
    }
    3 => @set_pinned(steps, rng.below(4) == 0)
    4 => @remove(steps)
    else => {
      size = up_to(edit rng, @model.budget >> rng.below(4))
      @offer(Saved { beginning: steps, state, size, is_pinned: rng.below(25) == 0 })
    }
  }
}

test "long sequences with numbers near the limits agree with the model" {
  var rng = random.new(each(0..12))
  budget = max_size - rng.below(2)
  var pair = Pair.new(budget)

  // A call counts at most 2^56 requests, so it takes 128 to reach the limit.
  for _ in 0..each(0, 122) { pair.record([0, 1, 2], [1, 1, 1], max_size) }
  for state in 0..100 {
    pair.call_near_limits(edit rng, state)
    pair.expect_agreement()
  }
}

// The runs above seldom take several siblings away and then change something above the rest.
test "siblings that come and go agree with the model" {
  var rng = random.new(each(0..6))
  var pair = Pair.new(100)
  for state in 0..200 {
    steps: Sequence = [0, u8(rng.below(2)), u8(rng.below(6)), 0]
    pair.record(steps, steps.map(_ => Cost(rng.below(50))), rng.below(3))
    beginning = steps[..max(rng.below(5), rng.below(5))]
    if rng.below(2) == 0 {
      pair.remove(beginning)
    } else {
      pair.offer(Saved { beginning, state, size: 1, is_pinned: false })
    }

    pair.expect_agreement()
  }
}

test "any calls agree with the model, with a window" (
  budget: Small,
  window: Small,
  calls: List<Call>,
) {
  compare(budget, calls, window + 1)
}

// Most offers are for a beginning of one of the last few sequences, since the rest soon fade.
fn Pair.call_near_recent(edit self, edit rng: random.Rng, state: Int, letters: Int) {
  var steps = rng.choice(@model.recordings.last_items(4))?.0 else []
  if rng.below(4) == 0 { steps = rng.choice(@model.saved)?.beginning else [] }
  steps.truncate(max(rng.below(steps.size + 1), rng.below(steps.size + 1)))
  match rng.below(20) {
    0..=6 => {
      steps.truncate(rng.below(5))
      for _ in 0..rng.below(4) { steps.push(u8(rng.below(letters))) }
      @record(steps, steps.map(_ => Cost(rng.below(4))), rng.below(4))
    }
    7..=8 => @set_pinned(steps, rng.below(3) == 0)
    9..=10 => @remove(steps)
    else =>
      @offer(Saved { beginning: steps, state, size: rng.below(4), is_pinned: rng.below(25) == 0 })
  }
}

test "long and crowded runs agree with the model, with a window" {
  var rng = random.new(each(0..8))
  var pair = Pair.new(3 + rng.below(15), each(1, 2, 5, 30))
  letters = each(2, 6)
  for state in 0..300 {
    pair.call_near_recent(edit rng, state, letters)
    pair.expect_agreement()
  }
}

test "numbers near the limits agree with the model, with a window" {
  var rng = random.new(each(0..6))
  var pair = Pair.new(max_size, each(1, 3, max_size - 1, max_size))
  for state in 0..100 {
    pair.call_near_limits(edit rng, state)
    pair.expect_agreement()
  }
}

// Sets the budget to about what's pinned, or what's used, or anything up to a limit.
fn Pair.change_budget(edit self, edit rng: random.Rng, limit: Size) {
  budget = match rng.below(6) {
    0 => @model.pinned_size() + rng.below(3) - 1
    1 => @model.saved.sum(one => one.size) + rng.below(3) - 1
    2 => @model.saved.sum(one => one.size) / 2
    else => up_to(edit rng, limit)
  }

  @set_budget(budget.clamp(0, max_size))
  @expect_agreement()
}

test "crowded runs whose budget keeps changing agree with the model" {
  var rng = random.new(each(0..8))
  var pair = Pair.new(30, each(none, some(1), some(5), some(30)))
  for state in 0..300 {
    if rng.below(12) == 0 { pair.change_budget(edit rng, 40) }
    pair.call_near_recent(edit rng, state, letters: 3)
    pair.expect_agreement()
  }
}

test "a budget that keeps changing near the limits agrees with the model" {
  var rng = random.new(each(0..6))
  var pair = Pair.new(max_size, each(none, some(3)))
  for state in 0..100 {
    if rng.below(8) == 0 { pair.change_budget(edit rng, max_size) }
    pair.call_near_limits(edit rng, state)
    pair.expect_agreement()
  }
}

// While there's room, costs change and states come and go above and beneath them. Then a budget of
// just the pinned states shows the whole order in which the rest go.
test "many changes of cost between drops agree with the model" {
  var rng = random.new(each(0..12))
  var pair = Pair.new(1_000, each(none, some(3), some(30)))
  for state in 0..300 {
    if rng.below(30) == 0 {
      pair.set_budget(pair.model.pinned_size())
      pair.set_budget(1_000)
    }

    pair.call_near_recent(edit rng, state, letters: 2)
    pair.expect_agreement()
  }
}
