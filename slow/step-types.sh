#!/bin/sh
# Releases and runs a program that has a trie for each kind of type that can be a Map's key. The
# release proves the package's generic code again for each, and a proof that's found for one type
# may be missed for another. Run it from the package's folder after any change to that code.
set -eu

package=$(pwd)
program=$(mktemp -d)
trap 'rm -rf "$program"' EXIT
cd "$program"
stet new . tool empty >/dev/null
stet add "$package" local/checkpoints

cat >src/main.stet <<'END'
import local/checkpoints { Trie }
import sha256

data Source { name: Text, digest: [u8; 32] }
data Filter { name: Text, strength: u8 }
type Op = load([u8; 32]) | blur(Int)
type Formula = number(Int) | sum(List<Formula>)

fn check<Step: Key + Copy + Owned>(step: Step) {
  var trie = Trie<Step, Text>.new(100)
  steps: List<Step> = [step]
  trie.record(steps, [4])
  if trie.offer(steps, "a.raw", 60) is not :saved([]) { panic("the state fits") }
  if trie.lookup(steps).done != 1 { panic("the step is done") }
  [gone] = trie.set_budget(50) else panic("the state is handed back")
  if gone.state != "a.raw" or gone.beginning != steps { panic("it comes with its beginning") }
}

fn main() {
  digest = sha256.sha256("photo")
  check(Source { name: "decode", digest })
  check(digest)
  check(Op.load(digest))
  check<[u64; 4]>([1, 2, 3, 4])
  check<Int?>(7)
  check<Int?>(none)
  check<[u8; 32]?>(digest)
  check<List<Int?>>([7, none])
  check<[Text; 2]>(["decode", "crop"])
  check<(Text, Int)>(("blur", 3))
  check(Filter { name: "blur", strength: 3 })
  check(Formula.sum([:number(1)]))
  check<Text>("decode")
  check<Text?>("decode")
  check<u64>(7)
  check(true)
  check(Frozen.of(copy "photo".bytes))
}
END

stet release
out/main
