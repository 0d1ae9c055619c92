// An image pipeline that's rerun with different endings. A Text stands in for each image.

import checkpoints { Trie }

table Step  | seconds: checkpoints.Cost | megabytes: Size {
  decode    | 4                         | 60
  denoise   | 30                        | 60
  warm      | 2                         | 60
  grayscale | 5                         | 20
  sharpen   | 9                         | 20
  thumbnail | 1                         | 1
}

fn apply(step: Step, image: Str) -> Text { "{step.name}({image})" }

fn run(edit trie: Trie<Step, Text>, steps: [Step]) {
  trie.record(steps, steps.map(step => step.seconds))

  resume = trie.lookup(steps)
  var image: Text = resume.state else "photo", done = resume.done
  work = resume.remaining.sum(step => step.seconds)
  Console.print("{names(steps)}: {work}s of {steps.sum(step => step.seconds)}s, from {image}")

  for step in resume.remaining {
    image = apply(step, image)
    done += 1
    if trie.offer(steps[..done], image, step.megabytes) is :saved(dropped) {
      Console.print("  saved {image}")
      for gone in dropped { Console.print("    in place of {gone.state}") }
    }
  }
}

fn names(steps: [Step]) -> Text { steps.map(step => step.name).join(", ") }

fn main() {
  var trie = Trie<Step, Text>.new(100)
  run(edit trie, [:decode, :denoise, :grayscale])
  run(edit trie, [:decode, :denoise])
  run(edit trie, [:decode, :denoise, :warm, :thumbnail])
  run(edit trie, [:decode, :denoise, :grayscale, :sharpen])
  run(edit trie, [:decode, :denoise, :warm, :thumbnail])
  Console.print("{trie.used()} of {trie.budget()} MB are used")
}
