// Saves 100,000 states, changes the budget a million times so that they all still fit, and then
// sets it to 0. It panics if the wrong states go, and prints the milliseconds that each part took.

import checkpoints { Cost, Trie }
import random

const count = 100_000

fn main() {
  start = Clock.monotonic()
  var trie = Trie<Int, Int>.new(count), costs = List.filled_by(count, at => Cost(at + 1))
  var rng = random.new(1)
  rng.shuffle(edit costs)
  for cost in costs {
    trie.record([-cost], [cost])
    if trie.offer([-cost], cost, 1) is not :saved([]) { panic("every state fits") }
  }

  filled = Clock.monotonic()
  for _ in 0..500_000 {
    for budget in [2 * count, count] {
      if not trie.set_budget(budget).is_empty() { panic("every state still fits") }
    }
  }

  changed = Clock.monotonic()
  dropped = trie.set_budget(0)
  emptied = Clock.monotonic()
  if dropped.size != count or trie.used() != 0 { panic("every state goes") }
  for at, gone in dropped {
    if gone.state != at + 1 or gone.beginning != [-gone.state] { panic("the cheapest goes first") }
  }

  Console.print("{(filled - start).ms()} {(changed - filled).ms()} {(emptied - changed).ms()}")
}
