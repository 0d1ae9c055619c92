// Times the trie on large workloads of four shapes.

import checkpoints { Cost, Trie }
import random

// Each run has 12 steps, looks up where to resume, and offers every state that it has to make.
fn bushy(runs: Size) -> Size {
  var trie = Trie<Int, Int>.new(5_000_000), rng = random.new(1)
  for _ in 0..runs {
    steps = List.filled_by(12, _ => rng.below(4))
    trie.record(steps, steps.map(step => Cost(10 + 30 * step)))
    for at in trie.lookup(steps).done..steps.size {
      _ = trie.offer(steps[..at + 1], at, 1 + rng.below(100))
    }
  }

  trie.used()
}

// One long sequence has a state offered at 100 points, and then has all of its costs corrected.
fn deep(length: Size) -> Size {
  var trie = Trie<Int, Int>.new(20)
  steps = List.filled_by(length, at => at)
  trie.record(steps, List.filled(length, Cost(1)))
  for point in 1..=100 { _ = trie.offer(steps[..length * point / 100], point, 1) }
  trie.record(steps, List.filled(length, Cost(2)))
  trie.used()
}

// A state is declined 100 times, and all the saved states are just beneath it.
fn wide(width: Size) -> Size {
  var trie = Trie<Int, Int>.new(width), rng = random.new(1)
  for ending in 0..width {
    trie.record([0, ending], [500, 1000 + rng.below(1000)], 1 + rng.below(9))
    _ = trie.offer([0, ending], ending, 1)
  }

  for _ in 0..100 { _ = trie.offer([0], 0, 1) }
  trie.used()
}

// One sequence has a state at every step. A large state elsewhere would push them all out, but then
// loses to one more, so they're all put back. Only that offer is timed.
fn time_chained(length: Size) {
  var trie = Trie<Int, Int>.new(length + 1)
  steps = List.filled_by(length, at => at)
  trie.record(steps, List.filled(length, Cost(1)))
  for done in 1..=length { _ = trie.offer(steps[..done], done, 1) }
  for other in [-1, -2] { trie.record([other], [1 << 50]) }
  _ = trie.offer([-1], 0, 1)

  time("an offer that outweighs a chain of {length.with_commas()} states", () => {
    _ = trie.offer([-2], 0, length + 1)
    trie.used()
  })
}

fn time<E>(name: Str, workload: fn() -> Size fails E) fails E {
  start = Clock.monotonic()
  used = workload()
  Console.print("{name}: {(Clock.monotonic() - start).ms()} ms, with {used} used")
}

fn main() {
  time("1,000,000 runs of 12 steps", () => bushy(1_000_000))
  time("a sequence of 1,000,000 steps", () => deep(1_000_000))
  time("100 offers above 100,000 states", () => wide(100_000))
  time_chained(1_000)
  time_chained(10_000)
}
