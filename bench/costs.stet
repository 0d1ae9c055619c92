// Runs the workload that's named with steady costs, and then with costs that keep changing, as
// measured ones do. It does both with no window and then with one, and for each prints the two
// processor times in milliseconds.

import checkpoints { Cost, Trie, Window }
import random
import unix { Process }

const runs = 100_000

// Every run has the same first step, and there's room for every state.
fn sweep(window: Window?, noise: Size) {
  var trie = Trie<Int, Int>.new(1_000_000, window)
  for run in 0..runs {
    shared = Cost(400 + run % 2 * noise)
    trie.record([-1, run], [shared, 100])
    if trie.offer([-1, run], run, 1) is not :saved([]) { panic("every state fits") }
    if trie.checkpoint([-1, run])?.rework != shared + 100 { panic("it spares the latest costs") }
  }

  for run in 0..runs {
    spared = if run >= runs - (window else runs) { 500 + noise } else { 0 }
    if trie.checkpoint([-1, run])?.rework != spared { panic("each spares the latest costs") }
  }
}

// Each run has 12 random steps, whose costs may all change, and makes every call that drops
// nothing.
fn no_drops(window: Window?, noise: Size) {
  var trie = Trie<Int, Int>.new(runs, window), rng = random.new(1)
  for run in 0..runs {
    steps = List.filled_by(12, _ => rng.below(4))
    trie.record(steps, steps.map(_ => Cost(30 + noise * rng.below(5))))
    _ = trie.offer(steps, run, 1, pinned: true)
    trie.unpin(steps)
    _ = trie.checkpoint(steps[..trie.lookup(steps).done])
    if run % 3 == 0 { _ = trie.remove(steps) }
    if trie.offer(steps[..1], run, 1 << 56) is not :no_room(_) { panic("it's too large") }
    if not trie.set_budget(runs + run % 2).is_empty() { panic("every state fits") }
  }
}

// The budget is full, and the shared step's state is pinned, as the README advises.
fn pinned(window: Window?, noise: Size) {
  var trie = Trie<Int, Int>.new(runs / 2, window)
  for run in 0..runs {
    trie.record([-1, run], [400 + run % 2 * noise, 100])
    _ = trie.offer([-1], run, 1, pinned: true)
    _ = trie.offer([-1, run], run, 1)
  }
}

// The budget is full, but only ten runs share each first step.
fn small_groups(window: Window?, noise: Size) {
  var trie = Trie<Int, Int>.new(runs / 2, window)
  for run in 0..runs {
    trie.record([run / 10, run], [400 + run % 2 * noise, 100])
    _ = trie.offer([run / 10, run], run, 1)
  }
}

// The budget is full, and every cost on the long way to its one state changes before each offer.
fn long_way(window: Window?, noise: Size) {
  var trie = Trie<Int, Int>.new(1, window)
  steps = List.filled_by(runs, at => at)
  for run in 0..10 {
    trie.record(steps, List.filled(runs, Cost(5 + run % 2 * noise)))
    _ = trie.offer(steps[..runs - run], run, 1)
  }
}

fn processor_time() -> Int {
  :ok(user, kernel, _) = Process.resource_usage() else panic("can't measure this process")
  (user + kernel) / 1000
}

fn compare<E>(workload: fn(Window?, Size) fails E) fails E {
  for window in [none, some(Window(1_000))] {
    start = processor_time()
    workload(window, 0)
    middle = processor_time()
    workload(window, 1)
    Console.print("{middle - start} {processor_time() - middle}")
  }
}

fn main() {
  match Env.args() {
    ["sweep"] => compare(sweep)
    ["no-drops"] => compare(no_drops)
    ["pinned"] => compare(pinned)
    ["small-groups"] => compare(small_groups)
    ["long-way"] => compare(long_way)
    else => panic("the workloads are sweep, no-drops, pinned, small-groups and long-way")
  }
}
