#!/bin/sh
# Adds the package to a new program, and releases and runs that. A release proves what the package
# requires of its own calls again, for the importer's types, so it can fail where our gate passes.
set -eu

package=$(pwd)
program=$(mktemp -d)
trap 'rm -rf "$program"' EXIT
cd "$program"
stet new . tool empty >/dev/null
stet add "$package" local/checkpoints

cat >src/main.stet <<'END'
import local/checkpoints { Trie }
import sha256

data Filter { name: Text, strength: u8, source: [u8; 32] }
unique type Image { pixels: List<Int> }

fn main() {
  var trie = Trie<Filter, Image>.new(100)
  source = sha256.sha256("photo")
  steps: List<Filter> = [
    Filter { name: "blur", strength: 1, source },
    Filter { name: "crop", strength: 2, source },
  ]
  trie.record(steps, [4, 30])
  _ = trie.offer(steps[..1], Image { pixels: [1] }, 60)
  if trie.offer(steps, Image { pixels: [2] }, 60) is :saved([gone]) {
    Console.print("dropped {gone.state.pixels} after {gone.beginning.size}")
  }

  trie.pin(steps)
  Console.print("{trie.saved_beginnings().size} saved, sparing {trie.checkpoint(steps)?.rework else 0}")
  Console.print("{trie.lookup(steps).done} done, costing {trie.known_costs(steps)}")
  trie.unpin(steps)
  _ = trie.remove(steps)
  Console.print("{trie.used()} of {trie.budget()} used")

  var fading = Trie<Filter, Image>.new(100, window: 2)
  fading.record(steps, [4, 30])
  fading.record(steps[1..], [30], requests: 3)
  Console.print("{fading.request_count([])} of {fading.window() else 0} count, in {fading.step_count()} step")

  _ = fading.offer(steps[1..], Image { pixels: [3] }, 60)
  for gone in fading.set_budget(59) { Console.print("dropped {gone.state.pixels} to fit {fading.budget()}") }
}
END

cat >expected <<'END'
dropped [1] after 1
1 saved, sparing 34
2 done, costing [4, 30]
0 of 100 used
2 of 2 count, in 1 step
dropped [3] to fit 59
END

stet release
out/main >printed
diff expected printed
