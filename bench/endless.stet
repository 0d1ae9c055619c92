// Makes a million runs with a window, of steps that were never seen before. After 100,000 runs, and
// again at the end, it prints the most steps that were recorded, the most memory in KB and the
// processor time in milliseconds.

import checkpoints { Cost, Trie }
import unix { Process }

fn main() {
  var trie = Trie<Int, Int>.new(100, window: 1_000), most_steps = 0
  costs = List.filled(12, Cost(5))
  for run in 1..=1_000_000 {
    steps = List.filled_by(12, at => 12 * run + at)
    trie.record(steps, costs)
    _ = trie.offer(steps, run, 1)
    most_steps = max(most_steps, trie.step_count())

    if run is 100_000 | 1_000_000 {
      :ok(user, kernel, memory) = Process.resource_usage() else panic("can't measure this process")
      Console.print("{most_steps} {memory / 1024} {(user + kernel) / 1000}")
    }
  }
}
