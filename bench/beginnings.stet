// Saves 2,000 states beneath a source image of 3 MB, lists their beginnings and sets the budget to
// 0. It panics if a beginning is wrong, and prints the most memory that it took, in MB.

import checkpoints { Trie }
import codec
import unix { Process }

const count = 2_000

// The README says to make the source image part of the first step.
fn decode_step(image: [u8]) -> Text { "decode {codec.base64(image)}" }

fn main() {
  decode = decode_step(List.filled_by(3_000_000, at => u8.wrap(at)))
  var trie = Trie<Text, Text>.new(count)
  for run in 0..count {
    steps: List<Text> = [decode, "blur {run}"]
    trie.record(steps, [4, 30])
    if trie.offer(steps, "{run}.raw", 1) is not :saved([]) { panic("every state fits") }
  }

  if trie.saved_beginnings().size != count { panic("every state is listed") }
  dropped = trie.set_budget(0)
  if dropped.size != count { panic("every state goes") }
  for gone in dropped {
    if gone.beginning != [decode, "blur {gone.state.trim_suffix(".raw")}"] {
      panic("each has its own beginning")
    }
  }

  :ok(_, _, memory) = Process.resource_usage() else panic("can't measure this process")
  Console.print("{memory / 1_000_000}")
}
