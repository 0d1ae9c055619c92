// Makes a million runs with a window, of the workload that's named. After 100,000 runs, and again
// at the end, it prints the most steps that were recorded, the most memory in KB and the processor
// time in milliseconds.

import checkpoints { Cost, Trie }
import unix { Process }

// Offers a state at the end of each run's steps, and pins that of every `pin_every`th run.
fn measure(budget: Size, pin_every: Int?, steps_of: fn(Int) -> List<Int>) {
  var trie = Trie<Int, Int>.new(budget, window: 1_000), most_steps = 0
  for run in 1..=1_000_000 {
    steps = steps_of(run)
    trie.record(steps, steps.map(_ => Cost(5)))
    _ = trie.offer(steps, run, 1, pinned: pin_every is some(period) and run % period == 0)
    most_steps = max(most_steps, trie.step_count())

    if run is 100_000 | 1_000_000 {
      :ok(user, kernel, memory) = Process.resource_usage() else panic("can't measure this process")
      Console.print("{most_steps} {memory / 1024} {(user + kernel) / 1000}")
    }
  }
}

fn main() {
  match Env.args() {
    // No step was ever seen before.
    ["new-steps"] => measure(100, none, run => List.filled_by(12, at => 12 * run + at))
    // Each photo has 2,000 endings. One is pinned, so its first step outlives all the others.
    ["photos"] => measure(3_000, 2_000, run => [run / 2_000, run])
    else => panic("the workloads are new-steps and photos")
  }
}
