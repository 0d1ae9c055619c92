# Reviews

## 2027-01-09, at 7341354
One bug, which stops a release. I found no wrong answer and no lost state.

### What I tried
- 600,000 random calls against a model of my own, written from the spec and the tickets, with every
  saved state and worth compared after each. They had many ties, windows from 1 to 2^56, pins,
  changing budgets, sizes of 0, and numbers at their limits. All agreed.
- An importing program, with README's example, and with steps or states that were optionals, empty
  texts, lists, tuples, variants and a `unique type`. Then a release for each of 16 step types.
- Times for 500,000 states with patterned keys, 500,000 small cuts of the budget, a sequence of a
  million steps, declined offers, and the same runs with steady costs and with varying ones.

### Bug: a program whose steps hold a SHA-256 digest can't be released
**Input.** Run `stet new . tool empty` and `stet add PATH/TO/THIS/FOLDER local/checkpoints`, write
this as src/main.stet, and run `stet release`.

```stet
import local/checkpoints { Trie }
import sha256

data Op { name: Text, source: [u8; 32] }

fn main() {
  var trie = Trie<Op, Text>.new(100)
  steps: List<Op> = [Op { name: "decode", source: sha256.sha256("photo") }]
  trie.record(steps, [4])
  _ = trie.offer(steps, "a.raw", 60)
  Console.print("{trie.lookup(steps).done}")
  for gone in trie.set_budget(50) { Console.print("delete {gone.state}") }
}
```

**Right answer.** It's released. README says that a step can be any value that could be a Map's key,
and to make the source image part of the first step. A digest is the usual way to do that.

**What it did.** `stet build` works, and that program prints `1` and `delete a.raw`, as it should.
But the release stops inside the package, at a claim that the importer didn't write:

    release: FAILED: the claim at deps/local.checkpoints/trie/paths.stet:26 isn't proved.

| Step type | Release |
|-|-|
| `[u8; 32]`, alone, in a record or in a variant's case, and `[u64; 4]` | Fails at paths.stet:26 |
| `Int?` | Fails at paths.stet:36 |
| `Text`, `Text?`, `u64`, `List<u8>`, `List<Text>`, `(Text, Int)`, and records and variants with no array | Passes |

With `[u8; 32]` alone, it failed again on a second try and with `--thorough`. The program above is
released if its digest is hex Text.

### For the owner to decide
README.md or NOTES.md names each of these gaps, so I don't count them as bugs. The worst is first.

1. **Measured costs can turn milliseconds into minutes.** With a budget of 1,000,000, for each i
   from 0, record the steps `[0, i]` at costs `[400 + i % 2, 100]`, and offer a state of size 1
   there. That's a sweep that keeps each result, and whose first step takes 400 or 401 ms. Nothing
   is ever dropped.

   | Runs | First cost always 400 | 400 or 401 | 400 or 401, window of 1,000 |
   |-|-|-|-|
   | 25,000 | 12 ms | 23 s | 3 s |
   | 50,000 | 27 ms | 121 s | 12 s |
   | 100,000 | 65 ms | stopped after 7 minutes | 56 s |

   So even with a window, a run gets slower with each one before it, until the budget is full. The
   window's ticket asked that it not. With 20,000 random runs of 12 steps that offer only their last
   state, costs that vary by up to 5 took 10 s, and steady ones 58 ms. README's only warning was "So
   does changing a step's cost". Is this acceptable for a caller who records measured times?
2. **A budget below the pinned total frees nothing.** With a budget of 100, a pinned state of size
   10 and a plain one of size 90, `set_budget(9)` fails with "a pinned state can't be removed", and
   100 are still used. The ticket asks for any size from 0 up, for when another job takes the disk.
   No call returns the pinned total to try again with. It's the open question in NOTES.md.
3. **States of size 0 pile up, even with a window.** With a budget of 100 and a window of 10, a
   million runs of two new steps each offered one. All were still held after `set_budget(0)`, with
   2,000,000 steps. A caller who counts whole megabytes and rounds down would fill the disk with
   small files, and only NOTES.md says that these are never dropped.

I also saw the slow runs that README describes, with a window near the number of states that fit:
30,000 runs took 25 s with a window of 10,000, and 0.35 s with one of 5,000. Its warning is clear.

## 2027-01-09, at 15512ee
No new bug. The code hasn't changed since the review above, so its bug and its questions still stand.

### What I tried
- 500,000 random calls on two tries side by side, in a build and in a release. One had Ints, and the
  other had nested steps on the heap and states with a `cleanup`. They had short windows, pins and
  changing budgets, and every answer agreed. Each of 200,645 states was cleaned up exactly once.
- A release for each of 8 state types (with floats, arrays, Maps and `Frozen`) and 10 more step types
  (with recursive ones, Decimals, UUIDs and ones that have a `where`). All passed and ran correctly.
- States of 20 MB, which no call copied, and a lookup's state used after a drop, which won't compile.
- A trie shared by 16 tasks under `must only panic explicitly`, a library that wraps one for Python,
  `stet prove deps` in an importer, and a release of the package itself.
- Large steps, long chains, sweeps under a large shared state, and README's `keep` on odd runs.

### For the owner to decide
Each follows from a ticket or from a gap that README.md names, or is refused at build time, so I
don't count them as bugs. The worst is first.

1. **Lowering the budget can take gigabytes of memory.** README says to make the source image part
   of the first step. With `type Op = load(List<u8>) | blur(Int)` and a budget of 2,000, record
   `[:load(image), :blur(i)]` for 2,000 values of i, with one 3 MB image, and offer a file's name of
   size 1 at each. The program takes a few MB. `set_budget(0)` then takes **5.9 GB**, since each
   beginning that's handed back has its own copy of the image. So does one offer that pushes them
   all out, and `saved_beginnings()` grows the same way. With `Frozen<List<u8>>` it stays at 4 MB,
   but README doesn't suggest that. Likewise, with a state at each of 30,000 Int steps,
   `set_budget(0)` takes the program from 10 MB to 4.9 GB. README only warns of the time. If memory
   ran out here, the caller would never learn which files to delete.
2. **Following README's advice on the window can make a sweep over 1,000 times slower.** With a
   budget of 15,000, for 100,000 values of i, record `[-1, i]` at steady costs `[4, 30]`, look it
   up, and offer each state that remains, as the demo does. The shared state has size 5,000 and each
   result has size 1, so at most 15,000 states fit.

   | Window | 1,000 to 10,000 | 15,000 | 30,000 | 50,000 | 100,000 | None |
   |-|-|-|-|-|-|-|
   | Time | 0.1 s | 199 s | 162 s | 149 s | 87 s | 105 s |

   README says to make N larger than the number of states that fit, and its Speed section shows
   twice that number as quick again. Here it's still slow at six times. The shared state is declined
   in up to 90,000 of the runs. With a shared state of size 1 and a window of 20,000, it takes 0.15 s.
3. **README's `keep` can delete a file that's still held.** Record `["decode", "denoise"]`, and call
   `keep` there twice with "denoised.raw", as two overlapping runs would. It prints
   `delete denoised.raw`, and a lookup still returns that file. The text says to give each file a new
   name, but the example that callers will copy names each file after its step.
4. **Once the budget is full, `keep` throws away a slow run's result, however costly.** With a budget
   of 100 and a window of 50, record `["train"]` at cost 1,000,000. Make 200 other runs of one step
   at cost 1, each offering a state of size 1. `keep` for "train" at size 1 then prints
   `delete model.bin`, though 50 of the states that stay spare nothing. That's the ticket's rule for
   ties, since the step now counts as never requested. But README offers `keep` as the cure for slow
   runs. `keep` also puts the run's old costs back: a shared step that had gone from 4 to 400 was 4 again.
5. **One large batch slows every recording until it has faded.** With a window of 100,000, record a
   long sequence with 100,000 requests, and then 100,000 different ones of one step. Those take 0.7 s
   if the long one has 1,000 steps, 7 s for 10,000 and 107 s for 100,000. README names this.
6. **An importer can't use `Cost` in a function that it exports to Python or Rust.** With
   `export fn count(costs: [Cost]) -> Size { costs.size }`, `stet release --lib python` says that
   Cost "isn't pub, or is in a private module". `Window` and `Problem` work, and so does C. The way
   round is to declare a cost type of one's own, and convert each list. The toolchain may be at fault.
