// Saves 2,000 states beneath a source image of as many bytes as it's told, and gets their
// beginnings from each call that gives them out. It panics if one is wrong, and prints the most
// memory that it took besides the image's, in MB.

import checkpoints { Dropped, Trie }
import unix { Process }
import ../example/main { decode_step }

const count = 2_000

fn filled(decode: Text) -> Trie<Text, Text> {
  var trie = Trie<Text, Text>.new(count)
  for run in 0..count {
    steps: List<Text> = [decode, "blur {run}"]
    trie.record(steps, [4, 30])
    if trie.offer(steps, "{run}.raw", 1) is not :saved([]) { panic("every state fits") }
  }

  trie
}

fn check(decode: Text, dropped: [Dropped<Text, Text>]) {
  if dropped.size != count { panic("every state goes") }
  for gone in dropped {
    if gone.beginning != [decode, "blur {gone.state.trim_suffix(".raw")}"] {
      panic("each has its own beginning")
    }
  }
}

fn main() {
  image_size = Size.of(Env.args().first()?.to_int() else -1) else panic("give the image's size")
  decode = decode_step(List.filled_by(image_size, at => u8.wrap(at)))

  var trie = filled(decode)
  if trie.saved_beginnings().size != count { panic("every state is listed") }
  check(decode, trie.set_budget(0))

  trie = filled(decode)
  :saved(dropped) = trie.offer([], "all.raw", count, pinned: true) else panic("it fits alone")
  check(decode, dropped)

  :ok(_, _, memory) = Process.resource_usage() else panic("can't measure this process")
  Console.print("{(memory - image_size) / 1_000_000}")
}
