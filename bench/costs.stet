// Sweeps 100,000 endings of a shared step whose cost is 400 or 401 in turn, with room for every
// state. It panics if a state's rework is wrong.

import checkpoints { Cost, Trie, Window }

const runs = 100_000

fn sweep(window: Window?) {
  var trie = Trie<Int, Int>.new(1_000_000, window)
  for run in 0..runs {
    shared = Cost(400 + run % 2)
    trie.record([-1, run], [shared, 100])
    if trie.offer([-1, run], run, 1) is not :saved([]) { panic("every state fits") }
    if trie.checkpoint([-1, run])?.rework != shared + 100 { panic("it spares the latest costs") }
  }

  for run in 0..runs {
    spared = if run >= runs - (window else runs) { 501 } else { 0 }
    if trie.checkpoint([-1, run])?.rework != spared { panic("each spares the latest costs") }
  }
}

fn main() {
  sweep(none)
  sweep(1_000)
}
