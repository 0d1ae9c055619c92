# checkpoints

Image pipelines and long experiments often rerun work that starts the same way as an earlier run.
Saving results along the way avoids that, but there's seldom room for them all. This Stet package
chooses which results to keep within a size budget, and tells each run where it can resume.

- A **step** is one operation with its settings, such as "denoise". A run is a sequence of steps,
  and each step has a cost, such as the seconds that it takes.
- A **beginning** is the first few steps of a sequence, from none of them to all of them.
- A **state** is the result that a beginning leads to. It can be the data itself or the name of a
  file, and its size counts against the budget. You can *pin* a state so that it isn't dropped.
- A **request** is one use of a sequence. More requests make the states on its way worth more. If
  you set a *window*, only that many of the latest requests count.

The package keeps all this in a `Trie`, a tree in which sequences share their common beginnings. For
each run, you `record` its steps, `lookup` where to resume, and `offer` the states that you make.

## An example
Make a program with `stet new . tool empty` in an empty folder, and add the package to it with
`stet add PATH/TO/THIS/FOLDER local/checkpoints`. Save this as src/main.stet, and run `stet run`. It
prints what it would do to its files, as the comments in `main` show.

```stet
import local/checkpoints { Cost, Trie }
import codec
import sha256

// Steps are Text here, and each state is the name of a file.
type Results { trie: Trie<Text, Text>, files_written: Size = 0 }

// A first step has the image's digest, and not the image, since each beginning gets a copy of it.
pub fn decode_step(image: [u8]) -> Text { "decode {codec.hex(sha256.sha256(image))}" }

// Call this when a run has finished a step. It writes the result to a file, offers that, and
// deletes each file that the trie hands back.
fn Results.keep(edit self, beginning: [Text], costs: [Cost], size: Size) {
  // With a window, a slow run's request may have faded, and its result would seem to spare nothing.
  // So it's counted again. The run's own costs are only for the steps that have been forgotten.
  if @trie.request_count(beginning) == 0 {
    latest = @trie.known_costs(beginning)
    @trie.record(beginning, latest + costs[latest.size..])
  }

  // No name is used twice, so a file that's handed back is never one that's held.
  @files_written += 1
  file = "{@files_written}.raw"
  Console.print("write {file}")

  match @trie.offer(beginning, file, size) {
    :saved(dropped) => for gone in dropped { Console.print("delete {gone.state}") }
    :already_held(back) | :not_worth_it(back) | :no_room(back) => Console.print("delete {back}")
    :not_recorded(_) => panic("a request counts there, so the steps are recorded")
  }
}

fn main() {
  // The budget is 100, and the latest 50 requests count.
  var results = Results { trie: Trie.new(100, window: 50) }
  decode = decode_step("the bytes of a photo")
  results.trie.record([decode, "denoise", "crop"], [4, 30, 1])
  results.keep([decode], [4], 60)  // write 1.raw

  // There's no room for both, and the deeper state spares more.
  results.keep([decode, "denoise"], [4, 30], 60)  // write 2.raw, delete 1.raw

  steps: List<Text> = [decode, "denoise", "sharpen"]
  resume = results.trie.lookup(steps)
  Console.print("from {resume.state else "the start"}")  // from 2.raw
  Console.print("run {resume.remaining.join(", ")}")     // run sharpen

  // Another job needs the disk. This would fail if the pinned states alone took up more than 50.
  for gone in results.trie.set_budget(50) { Console.print("delete {gone.state}") }  // delete 2.raw
}
```

demo/main.stet is a whole pipeline, which resumes each run and then does the steps that remain.

| Call | What it does |
|-|-|
| `Trie.new(budget, window = none)` | Makes a trie. Costs and sizes are whole numbers from 0 up, in units that you choose. |
| `record(steps, costs, requests = 1)` | Adds a sequence and counts requests for it. A step keeps its latest cost, and `requests: 0` counts none. |
| `lookup(steps)` | Returns the deepest `state` on the way, how many steps are `done`, and those `remaining`. It counts no request. |
| `offer(beginning, state, size, pinned = false)` | Offers the state for a beginning of a recorded sequence. The result is `:saved(dropped)`, or else it hands the state back as `:already_held`, `:not_worth_it`, `:no_room` or `:not_recorded`. The trie never copies a state. |
| `set_budget(budget)` | Changes the budget, and returns the states that were dropped to fit it, in order, each with its `beginning`. It fails with `:pinned_over_budget` if the pinned states alone wouldn't fit. |
| `pin(beginning)`, `unpin(beginning)` | Keeps a saved state from being dropped, or lets it be. A pinned state still counts against the budget. |
| `remove(beginning)` | Takes out an unpinned state, as you would to replace it. |
| `checkpoint(beginning)` | Returns a saved state's size, the rework that it spares, and whether it's pinned. |
| `known_costs(steps)` | Returns the recorded costs, so that a run can record steps that it skipped. |
| `request_count(beginning)` | Returns how many requests count at or beneath a beginning, or 0 if it isn't recorded. |
| `step_count()` | Returns how many steps are recorded, with a shared step counted once. |
| `saved_beginnings()`, `used()`, `budget()`, `window()` | Say what's held, and what the budget and the window are. |

## What gets dropped
A state's worth is the rework that it spares for its size:

    requests that would resume from it × cost of the steps since the saved state above it ÷ size

While space is short, the unpinned state of least worth is dropped, and the rest are weighed again.
In a tie, the one that was offered last goes. An offered state is weighed with the others, and if
its own turn comes, it's declined and nothing is dropped. A lower budget drops states by the same
rule. The rule is greedy, so it may miss the best set of states, and it brings no dropped one back.

Without a window, every request counts and every step stays recorded. With a window of N:
- **Only the latest N requests count.** A recording with k requests makes k in a row, and the oldest
  fade one by one. A state whose requests have faded stays until space is short and its turn comes.
- **Stale states go first.** Among states of equal worth, the one whose beginning was last requested
  longest ago goes, and one that was never requested goes before that. A request is for every
  beginning of its sequence. If that ties too, the state that was offered last goes.
- **Each recording ends by forgetting** every step but its own, those of a request that still
  counts, and those that lead to a saved state. A forgotten step is as if it was never recorded.

## What's proved
- **Lookups.** A lookup's state is the one that was saved for an exact beginning of the sequence,
  the remaining steps are all the rest, and no deeper state is held.
- **The budget and pins.** The sizes of the saved states never add up to more than the budget. A
  pinned state stays as it is until it's unpinned.
- **Worth.** The rework that `checkpoint` reports is never out of date. It's the extra work that the
  requests that count would take without that state.
- **Dropping.** Each state that an offer or a lower budget drops is of least worth at its turn,
  without rounding, among the unpinned states of size 1 or more. One only goes while space is still
  short. The list has just the states that went, each once and with its own beginning, and the
  states at other beginnings are as they were.
- **Offers.** An offered state is always either saved or handed back. It's `:not_recorded` exactly
  when its beginning isn't recorded, and `:already_held` exactly when that has a state. Otherwise it
  has no room exactly when it's larger than what the pinned states leave of the budget. If it has
  room, it's saved, unless it's unpinned and its own turn to be dropped comes first. An offer that
  fits the free space, or that isn't saved, drops nothing.
- **Changing the budget.** `set_budget` fails exactly when the pinned states add up to more than the
  new budget, and then it changes nothing. No other call changes the budget.
- **Recording.** `record` fails exactly when there isn't one cost for each step, or the recorded
  costs would add up to more than 2^63 - 1, or, without a window, the requests would. It then
  changes nothing. Otherwise it sets those steps' costs and counts the requests. Without a window,
  it changes no other cost or count. No other call changes a cost or a count, or forgets a step.
- **The window.** The requests that count are exactly the latest N, or all if there are fewer. A
  successful recording leaves just the steps that are listed above, each with its latest cost.
  Recording never changes which state is saved for any beginning.
- **The other calls.** Those that read return exactly what's held and recorded. `pin` and `unpin`
  fail exactly when no state is saved there, and `remove` exactly when the state is pinned. Each
  failure is the `Problem` that names its cause.
- **Every call ends, and none panics,** if its numbers are in range and memory doesn't run out.

These are proved for Int steps and states, and other types run the same code. The trie takes your
word for each state, size and cost.

## What's only tested
- Which state goes when worths tie, and so whether an offer that ties is declined. That includes
  when each beginning was last requested.
- That every call agrees with a slow model, which checks the proofs' definition of worth too.
- That the example above loses no file when runs overlap or finish late.
- That memory and the time of a run stay level with a window, when costs are steady and the budget
  is full. Listing or dropping the states of one image takes little memory too.
- That changing the budget is quick with many states held. Costs that keep changing are about as
  quick as steady ones, while nothing has to be dropped or the shared step's state is pinned.
- That a program can add the package and be released. Its release proves part of the package again
  for its own types. No type is known to fail that, but only some have been tried.

## What to watch for
### Steps, states and numbers
- **A step has to stand for every setting and input that affects its result.** It can be any value
  that could be a Map's key, so give a float as its `bits()`. Keep it small, by giving a source
  image as its digest, in hex Text or a `[u8; 32]`.
- **Give each file that you offer a new name,** or one that's handed back could also be held. If
  several tries or programs write to one folder, put a UUID in the name in place of a count.
- **A state of size 0 is never dropped,** even by a budget of 0. So round sizes up, or small states
  will pile up in memory and on your disk.
- **A number that's out of range panics at your call.** A cost can't be negative. A size, a budget
  or a count of requests is from 0 to 2^56, and a window is from 1 to 2^56. So check a number that
  you work out, such as the disk's free space less a reserve.

### Choosing a window
- **A short window suits changing work.** Finished work holds its space for up to N more requests,
  so make N no longer than the runs that you spend on one photo or experiment.
- **A long window suits steady work.** A sequence that comes back every M requests only keeps its
  worth if N is at least M, and several times M tells frequent ones from rare ones.
- **If you offer each run's last state, make N larger than the number of states that fit.**
  Otherwise each request resumes from its own last state, and shared steps seem to spare nothing.
- **A slow run's steps may be forgotten before it finishes.** So it should hold on to its costs,
  including any from `known_costs`, and record the forgotten ones again, as `keep` does above.

### Speed
A run of a dozen steps usually takes tens of microseconds. Saving or dropping a state also takes
time for each step on the way to the nearest saved states beneath it, and a declined offer pays that
for every state that it would have dropped. These cases can be far slower.
- **Measured costs are slow once the budget is full.** If the cost of a step that all the runs share
  keeps changing, each run takes time for every state held, which is about 1.5 ms for 100,000.
  Record what `known_costs` returns unless your new measurement is far from it, or pin a state at
  the last step that the runs share.
- **A window of about the number of states that fit is slow** if runs offer every state, since each
  run saves and drops the shared ones again. Make it at least twice that number, or at most half.
- **A larger window is no cure for a sweep beneath a large shared state** that keeps being declined.
  Even a window of several times the states that fit, or none, stays slow. Pin that state.
- **A state at every step of a long sequence takes time by the square of its length,** and so does
  one offer that outweighs them all. Offer a state at only some of the steps.
- **A large batch of requests is paid for again each time that part of it fades.** That only matters
  if its sequence is far longer than those that follow.

### Memory
- **Each beginning that's handed back or listed has its own copy of its steps.** Dropping a state at
  each of 10,000 Int steps takes 600 MB, and if memory runs out, you never learn what to delete. So
  keep steps small, and offer a state at only some steps of a long sequence. Or lower the budget a
  little at a time, and delete each call's files before the next, which drops the same states.
- **Recorded steps don't count against the budget.** Without a window, they're never forgotten. With
  one, the steps of N requests may be recorded, and the tables stay as large as they ever had to be.

### In your own program
- **You can't rely on the proof that every call ends and none panics.** `stet add` still warns of
  panics and loops, and the guards are still checked at run time. A program that says
  `must not panic` or `must terminate` can't use the package, and its own `claim never panics` or
  `claim terminates` won't prove over all of the package's calls.
- **You can't use `Cost` in a function that you export to Python or Rust.** Declare a cost type of
  your own there, such as `pub type Millis = Int where it >= 0`, and convert with `Cost(millis)`.

## Working on the package
Run `stet prove --thorough` and then `stet test --thorough --scripts`. NOTES.md lists the rules that
must always hold.

| Where | What's there |
|-|-|
| checkpoints.stet | The calls, and what they promise. checkpoints.tests tests each one. |
| trie/ | The private workings and their proofs, with a few tests beside them. |
| tests/ | Tests in Stet, of the window and of changing the budget, and the helpers that they share. tests/model/ has the slow model and the comparison with it. |
| test/ | Shell scripts, which `--scripts` runs. They check time, memory, an importer's release and this page's example. |
| slow/ | A script that releases a program with 16 types of step. It takes minutes, so run it by hand after you change generic code. |
| bench/ | The workloads that those scripts measure, and main.stet for timing by hand. |
| example/ | The example above, with its tests. Change the two together. |
| demo/ | The whole pipeline, with a test of what it prints. |
