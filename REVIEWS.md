# Reviews

## 2027-01-09, at 7341354
One bug, which stops a release. I found no wrong answer and no lost state.

### What I tried
- 600,000 random calls against a model of my own, written from the spec and the tickets, with every
  saved state and worth compared after each. They had many ties, windows from 1 to 2^56, pins,
  changing budgets, sizes of 0, and numbers at their limits. All agreed.
- An importing program, with README's example, and with steps or states that were optionals, empty
  texts, lists, tuples, variants and a `unique type`. Then a release for each of 16 step types.
- Times for 500,000 states with patterned keys, 500,000 small cuts of the budget, a sequence of a
  million steps, declined offers, and the same runs with steady costs and with varying ones.

### Bug: a program whose steps hold a SHA-256 digest can't be released
**Input.** Run `stet new . tool empty` and `stet add PATH/TO/THIS/FOLDER local/checkpoints`, write
this as src/main.stet, and run `stet release`.

```stet
import local/checkpoints { Trie }
import sha256

data Op { name: Text, source: [u8; 32] }

fn main() {
  var trie = Trie<Op, Text>.new(100)
  steps: List<Op> = [Op { name: "decode", source: sha256.sha256("photo") }]
  trie.record(steps, [4])
  _ = trie.offer(steps, "a.raw", 60)
  Console.print("{trie.lookup(steps).done}")
  for gone in trie.set_budget(50) { Console.print("delete {gone.state}") }
}
```

**Right answer.** It's released. README says that a step can be any value that could be a Map's key,
and to make the source image part of the first step. A digest is the usual way to do that.

**What it did.** `stet build` works, and that program prints `1` and `delete a.raw`, as it should.
But the release stops inside the package, at a claim that the importer didn't write:

    release: FAILED: the claim at deps/local.checkpoints/trie/paths.stet:26 isn't proved.

| Step type | Release |
|-|-|
| `[u8; 32]`, alone, in a record or in a variant's case, and `[u64; 4]` | Fails at paths.stet:26 |
| `Int?` | Fails at paths.stet:36 |
| `Text`, `Text?`, `u64`, `List<u8>`, `List<Text>`, `(Text, Int)`, and records and variants with no array | Passes |

With `[u8; 32]` alone, it failed again on a second try and with `--thorough`. The program above is
released if its digest is hex Text.

### For the owner to decide
README.md or NOTES.md names each of these gaps, so I don't count them as bugs. The worst is first.

1. **Measured costs can turn milliseconds into minutes.** With a budget of 1,000,000, for each i
   from 0, record the steps `[0, i]` at costs `[400 + i % 2, 100]`, and offer a state of size 1
   there. That's a sweep that keeps each result, and whose first step takes 400 or 401 ms. Nothing
   is ever dropped.

   | Runs | First cost always 400 | 400 or 401 | 400 or 401, window of 1,000 |
   |-|-|-|-|
   | 25,000 | 12 ms | 23 s | 3 s |
   | 50,000 | 27 ms | 121 s | 12 s |
   | 100,000 | 65 ms | stopped after 7 minutes | 56 s |

   So even with a window, a run gets slower with each one before it, until the budget is full. The
   window's ticket asked that it not. With 20,000 random runs of 12 steps that offer only their last
   state, costs that vary by up to 5 took 10 s, and steady ones 58 ms. README's only warning was "So
   does changing a step's cost". Is this acceptable for a caller who records measured times?
2. **A budget below the pinned total frees nothing.** With a budget of 100, a pinned state of size
   10 and a plain one of size 90, `set_budget(9)` fails with "a pinned state can't be removed", and
   100 are still used. The ticket asks for any size from 0 up, for when another job takes the disk.
   No call returns the pinned total to try again with. It's the open question in NOTES.md.
3. **States of size 0 pile up, even with a window.** With a budget of 100 and a window of 10, a
   million runs of two new steps each offered one. All were still held after `set_budget(0)`, with
   2,000,000 steps. A caller who counts whole megabytes and rounds down would fill the disk with
   small files, and only NOTES.md says that these are never dropped.

I also saw the slow runs that README describes, with a window near the number of states that fit:
30,000 runs took 25 s with a window of 10,000, and 0.35 s with one of 5,000. Its warning is clear.
