import checkpoints { Cost, Trie }

// Offers a file, and deletes any that the trie doesn't keep.
fn keep(edit trie: Trie<Text, Text>, beginning: [Text], costs: [Cost], file: Str, size: Size) {
  var outcome = trie.offer(beginning, file, size)

  // With a window, a slow run's steps may have been forgotten while other runs were recorded. Its
  // request has been counted already, so it records them with none, and offers again.
  if outcome is :not_recorded(back) {
    trie.record(beginning, costs, requests: 0)
    outcome = trie.offer(beginning, back, size)
  }

  match outcome {
    :saved(dropped) => for gone in dropped { Console.print("delete {gone.state}") }
    :already_held(back) | :not_worth_it(back) | :no_room(back) => Console.print("delete {back}")
    :not_recorded(_) => panic("the steps were just recorded")
  }
}

fn main() {
  // Steps and states are both Text here. The budget is 100, and the latest 50 requests count.
  var trie = Trie<Text, Text>.new(100, window: 50)
  trie.record(["decode", "denoise", "crop"], [4, 30, 1])
  keep(edit trie, ["decode"], [4], "decoded.raw", 60)

  // There's no room for both, and the deeper state spares more.
  keep(edit trie, ["decode", "denoise"], [4, 30], "denoised.raw", 60)  // delete decoded.raw

  steps: List<Text> = ["decode", "denoise", "sharpen"]
  resume = trie.lookup(steps)
  Console.print("from {resume.state else "the start"}")  // from denoised.raw
  Console.print("run {resume.remaining.join(", ")}")     // run sharpen

  // Another job needs the disk. This would fail if the pinned states alone took up more than 50.
  for gone in trie.set_budget(50) { Console.print("delete {gone.state}") }  // delete denoised.raw
}
