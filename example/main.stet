import checkpoints { Cost, Trie }
import codec
import sha256

// Steps are Text here, and each state is the name of a file.
type Results { trie: Trie<Text, Text>, files_written: Size = 0 }

// A first step has the image's digest, and not the image, since each beginning gets a copy of it.
pub fn decode_step(image: [u8]) -> Text { "decode {codec.hex(sha256.sha256(image))}" }

// Call this when a run has finished a step. It writes the result to a file, offers that, and
// deletes each file that the trie hands back.
fn Results.keep(edit self, beginning: [Text], costs: [Cost], size: Size) {
  // With a window, a slow run's request may have faded, and its result would seem to spare nothing.
  // So it's counted again. The run's own costs are only for the steps that have been forgotten.
  if @trie.request_count(beginning) == 0 {
    latest = @trie.known_costs(beginning)
    @trie.record(beginning, latest + costs[latest.size..])
  }

  // No name is used twice, so a file that's handed back is never one that's held.
  @files_written += 1
  file = "{@files_written}.raw"
  Console.print("write {file}")

  match @trie.offer(beginning, file, size) {
    :saved(dropped) => for gone in dropped { Console.print("delete {gone.state}") }
    :already_held(back) | :not_worth_it(back) | :no_room(back) => Console.print("delete {back}")
    :not_recorded(_) => panic("a request counts there, so the steps are recorded")
  }
}

fn main() {
  // The budget is 100, and the latest 50 requests count.
  var results = Results { trie: Trie.new(100, window: 50) }
  decode = decode_step("the bytes of a photo")
  results.trie.record([decode, "denoise", "crop"], [4, 30, 1])
  results.keep([decode], [4], 60)  // write 1.raw

  // There's no room for both, and the deeper state spares more.
  results.keep([decode, "denoise"], [4, 30], 60)  // write 2.raw, delete 1.raw

  steps: List<Text> = [decode, "denoise", "sharpen"]
  resume = results.trie.lookup(steps)
  Console.print("from {resume.state else "the start"}")  // from 2.raw
  Console.print("run {resume.remaining.join(", ")}")     // run sharpen

  // Another job needs the disk. This would fail if the pinned states alone took up more than 50.
  for gone in results.trie.set_budget(50) { Console.print("delete {gone.state}") }  // delete 2.raw
}
