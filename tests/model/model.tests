// A slow model that's written from the spec's words. It has no trie and keeps no totals. It finds
// what a loss would add by rerunning every request without the state.

import big { Nat }
import checkpoints { Cost, Dropped, Outcome, Window }

pub type Sequence = List<u8>
pub data Saved { beginning: Sequence, state: Int, size: Size, is_pinned: Bool }

pub data Model {
  budget: Size,
  window: Window? = none,
  costs: Map<Sequence, Cost> = Map(),         // The cost of each beginning's last step.
  recordings: List<(Sequence, Size)> = [],    // Every one that succeeded, with its requests.
  requests: Map<Sequence, Int> = Map(),       // Those that count, for each sequence ever recorded.
  last_requests: Map<Sequence, Int> = Map(),  // Which recording last requested each beginning.
  saved: List<Saved> = [],                    // The oldest is first.
}

pub fn deepest(saved: [Saved], steps: [u8]) -> Saved? {
  saved.filter(one => steps.starts_with(one.beginning)).max_by(one => one.beginning.size)
}

// Returns false, and changes nothing, if the costs or the requests would add up to too much.
pub fn Model.record(edit self, steps: [u8], costs: [Cost], requests: Size) -> Bool {
  var all_costs = copy @costs
  for at, cost in costs { all_costs[steps[..at + 1]] = cost }
  total_cost = all_costs.values().sum(cost => i128(cost))
  total_requests = i128(@requests.values().sum()) + requests
  if total_cost > Int.max_value() or (@window is none and total_requests > Int.max_value()) {
    return false
  }

  @costs = all_costs
  @recordings.push((steps, requests))
  @recount()
  if @window is not none and requests > 0 {
    for done in 0..=steps.size { @last_requests[steps[..done]] = @recordings.size }
  }

  if @window is not none { @forget(steps) }
  true
}

// Counts the requests afresh, from the latest back.
fn Model.recount(edit self) {
  for _, edit count in @requests { count = 0 }
  var left = Int(@window else Int.max_value())
  for (steps, requests) in reverse @recordings {
    @requests.get_or_insert(steps, 0) += min(requests, left)
    left -= min(requests, left)
  }
}

fn Model.forget(edit self, just_recorded: [u8]) {
  var needed = @saved.map(one => one.beginning) + [copy just_recorded]
  for steps, count in @requests {
    if count > 0 { needed.push(steps) }
  }

  @costs.retain((beginning, _) => needed.any(steps => steps.starts_with(beginning)))
  @last_requests.retain((beginning, _) => needed.any(steps => steps.starts_with(beginning)))
}

// The costs of the longest beginning that's recorded.
pub fn Model.known_costs(self, steps: [u8]) -> List<Cost> {
  var costs = List<Cost>()
  for done in 1..=steps.size { costs.push(@costs.get(steps[..done]) else break) }
  costs
}

fn Model.total_work(self, saved: [Saved]) -> i128 {
  var total = i128(0)
  for steps, count in @requests {
    if count == 0 { continue }
    done = deepest(saved, steps)?.beginning.size else 0
    for end in done + 1..=steps.size { total += i128(count) * @costs[steps[..end]] }
  }

  total
}

pub fn Model.request_count(self, beginning: [u8]) -> Int {
  var total = 0
  for steps, count in @requests {
    if steps.starts_with(beginning) { total += count }
  }

  total
}

pub fn Model.loss(self, saved: [Saved], lost: Saved) -> i128 {
  @total_work(saved.filter(one => one != lost)) - @total_work(saved)
}

// A loss times a size may not fit in an i128.
fn times(loss: i128, size: Size) -> Nat {
  Nat.from_limbs([u64.wrap(loss), u64(loss >> 64)]).mul(Nat.from_u64(u64(size)))
}

fn Model.next_to_go(self, saved: [Saved]) -> Saved {
  losses =
    saved.filter(one => not one.is_pinned and one.size > 0).map(one => (one, @loss(saved, one)))
  least = losses.filter(((one, loss)) => {
    losses.all(
      ((other, other_loss)) => times(loss, other.size).compare(times(other_loss, one.size)) <= 0
    )
  })

  // The first of those that tie is taken, so the newest has to be first.
  (next, _) = least.reversed().min_by(((one, _)) => @last_requests.get(one.beginning) else -1)
    else panic("something can be dropped")
  next
}

pub fn Model.offer(edit self, offered: Saved) -> Outcome<u8, Int> {
  if not offered.beginning.is_empty() and not @costs.has(offered.beginning) {
    return :not_recorded(offered.state)
  }

  if edit @find(offered.beginning) is some(held) {
    held.is_pinned = held.is_pinned or offered.is_pinned
    return :already_held(offered.state)
  }

  if @pinned_size() + offered.size > @budget { return :no_room(offered.state) }

  var saved = @saved + [offered], dropped = List<Dropped<u8, Int>>()
  while saved.sum(one => one.size) > @budget {
    victim = @next_to_go(saved)
    if victim == offered { return :not_worth_it(offered.state) }
    saved.retain(one => one != victim)
    dropped.push(Dropped { beginning: victim.beginning, state: victim.state })
  }

  @saved = saved
  :saved(dropped)
}

pub fn Model.set_budget(edit self, budget: Size) -> List<Dropped<u8, Int>> {
  @budget = budget
  var dropped = List<Dropped<u8, Int>>()
  while @saved.sum(one => one.size) > budget {
    victim = @next_to_go(@saved)
    @saved.retain(one => one != victim)
    dropped.push(Dropped { beginning: victim.beginning, state: victim.state })
  }

  dropped
}

pub fn Model.pinned_size(self) -> Int { @saved.filter(one => one.is_pinned).sum(one => one.size) }

pub fn Model.find(self, beginning: [u8]) -> edit Saved? {
  @saved.first_where(one => one.beginning == beginning)
}
