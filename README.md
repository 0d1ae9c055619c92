# checkpoints

A trie of step sequences that keeps saved states at the points where they spare the most rework,
within a size budget, and says where to resume.

## Using it
Add the package with `stet add PATH/TO/THIS/FOLDER local/checkpoints`.

```stet
import local/checkpoints { Cost, Trie }
import codec
import sha256

// Steps are Text here, and each state is the name of a file.
type Results { trie: Trie<Text, Text>, files_written: Size = 0 }

// A first step has the image's digest, and not the image, since each beginning gets a copy of it.
pub fn decode_step(image: [u8]) -> Text { "decode {codec.hex(sha256.sha256(image))}" }

// Call this when a run has finished a step. It writes the result to a file, offers that, and
// deletes each file that the trie hands back.
fn Results.keep(edit self, beginning: [Text], costs: [Cost], size: Size) {
  // With a window, a slow run's request may have faded, and its result would seem to spare nothing.
  // So it's counted again. The run's own costs are only for the steps that have been forgotten.
  if @trie.request_count(beginning) == 0 {
    latest = @trie.known_costs(beginning)
    @trie.record(beginning, latest + costs[latest.size..])
  }

  // No name is used twice, so a file that's handed back is never one that's held.
  @files_written += 1
  file = "{@files_written}.raw"
  Console.print("write {file}")

  match @trie.offer(beginning, file, size) {
    :saved(dropped) => for gone in dropped { Console.print("delete {gone.state}") }
    :already_held(back) | :not_worth_it(back) | :no_room(back) => Console.print("delete {back}")
    :not_recorded(_) => panic("a request counts there, so the steps are recorded")
  }
}

fn main() {
  // The budget is 100, and the latest 50 requests count.
  var results = Results { trie: Trie.new(100, window: 50) }
  decode = decode_step("the bytes of a photo")
  results.trie.record([decode, "denoise", "crop"], [4, 30, 1])
  results.keep([decode], [4], 60)  // write 1.raw

  // There's no room for both, and the deeper state spares more.
  results.keep([decode, "denoise"], [4, 30], 60)  // write 2.raw, delete 1.raw

  steps: List<Text> = [decode, "denoise", "sharpen"]
  resume = results.trie.lookup(steps)
  Console.print("from {resume.state else "the start"}")  // from 2.raw
  Console.print("run {resume.remaining.join(", ")}")     // run sharpen

  // Another job needs the disk. This would fail if the pinned states alone took up more than 50.
  for gone in results.trie.set_budget(50) { Console.print("delete {gone.state}") }  // delete 2.raw
}
```

demo/main.stet is a whole pipeline to start from.
- **A step** can be any value that could be a Map's key, so give a float as its `bits()`. It has to
  stand for every setting and input that affects its result. But keep it small, since each beginning
  that's handed back or listed has its own copy (see Memory). So put the source image's digest in
  the first step, as hex Text or a `[u8; 32]`, and not the image.
- **A state** can be the data, or a handle such as a file's name. The trie never copies one, and
  hands back each that it declines or drops. Give each file that you offer a new name, as `keep`
  does, or one that's handed back could also be held. If several tries or programs write to one
  folder, put a UUID in the name in place of a count.
- **Costs and sizes** are whole numbers from 0 up, in units that you choose.

| Call | What it does |
|-|-|
| `Trie.new(budget, window = none)` | Makes a trie. With a window, old requests fade and finished work is forgotten. |
| `record(steps, costs, requests = 1)` | Adds a sequence and counts requests for it. A step keeps its latest cost, and `requests: 0` counts none. With a window, it ends by forgetting the steps that aren't needed. |
| `lookup(steps)` | Returns the deepest `state` on the way, how many steps are `done`, and those `remaining`. It counts no request. |
| `offer(beginning, state, size, pinned = false)` | Offers the state for a beginning of a recorded sequence. The result is `:saved(dropped)`, `:already_held(state)`, `:not_worth_it(state)`, `:no_room(state)` or, if those steps aren't recorded, `:not_recorded(state)`. |
| `set_budget(budget)` | Changes the budget to any size from 0 to 2^56, and returns the states that were dropped to fit it, in order, each with its `beginning`. If the pinned states alone wouldn't fit, it fails with `:pinned_over_budget` and changes nothing. |
| `pin(beginning)`, `unpin(beginning)` | Keeps a saved state from being dropped, or lets it be. A pinned state still counts against the budget. |
| `remove(beginning)` | Takes out an unpinned state, as you would to replace it. |
| `checkpoint(beginning)` | Returns a saved state's size, the rework that it spares, and whether it's pinned. |
| `known_costs(steps)` | Returns the recorded costs, so that a run can record steps that it skipped. |
| `request_count(beginning)` | Returns how many requests count at or beneath a beginning, or 0 if it isn't recorded. |
| `step_count()` | Returns how many steps are recorded, with a shared step counted once. |
| `saved_beginnings()`, `used()`, `budget()`, `window()` | Say what's held, and what the budget and the window are. |

## What gets dropped
A state's worth is

    requests that would resume from it × cost of the steps since the saved state above it ÷ size

While space is short, the unpinned state of least worth is dropped, and its neighbors are weighed
again. An offered state is weighed with the others. If its own turn comes, it's declined and nothing
is dropped. The rule is greedy, so it may miss the best possible set of states.

A lower budget drops states by the same rule, until the rest fit, and raising it brings none back.
Setting it counts no request, and fades and forgets nothing. With a window, the next recording
forgets the steps that only the dropped states needed.

## The window
Without a window, every request counts and every step stays recorded for as long as the trie lives.
A window is a number N from 1 to 2^56, and changes three things.
- **Only the latest N requests count.** A recording with k requests makes k in a row, and the oldest
  fade one by one. A state whose requests have faded stays until space is short and its turn comes.
- **Stale states go first.** Among states of equal worth, the one whose beginning was last requested
  longest ago goes, and one that was never requested goes before that. A request is for every
  beginning of its sequence. If that ties too, the state that was offered last goes.
- **Each recording ends by forgetting** every step but its own, those of a request that still
  counts, and those that lead to a saved state. A forgotten step is as if it had never been
  recorded. So a slow run should hold on to its costs, including any from `known_costs`, to record
  the forgotten ones again. `keep` does that above, and counts a request again if none counts there.

### Choosing one
- **A short window suits changing work.** Finished work holds its space for up to N more requests,
  so make N no longer than the runs that you spend on one photo or experiment.
- **A long window suits steady work.** A sequence that comes back every M requests only keeps its
  worth if N is at least M, and several times M tells frequent ones from rare ones. Memory grows
  with N, since the steps of N requests may be recorded.
- **If you offer each run's last state, make N larger than the number of states that fit.**
  Otherwise each request resumes from its own last state, and the steps that they share seem to
  spare nothing. Runs can also be slow if N is close to that number (see Speed).

For example, tests/window.tests edits 30 photos in turn, with 30 reruns each and room for 3 states:

| Window | 3 | 5, 10 or 30 | 100 | None |
|-|-|-|-|-|
| Cost of the steps that were run | 99,780 | 10,790 | 61,170 | 90,870 |

## What's proved
**Lookups and the budget**
- A lookup's state is the one that was saved for an exact beginning of the sequence, the remaining
  steps are all the rest, and no deeper state is held.
- The sizes of the saved states never add up to more than the budget.
- A pinned state stays as it is until it's unpinned.

**Worth**
- The rework that `checkpoint` reports is never out of date. It's the extra work that the requests
  that count would take without that state (`loss`, in trie/rework.stet).
- Each state that an offer or a lower budget drops is of least worth at its turn, among the unpinned
  states of size 1 or more. Worths are compared without rounding (trie/contest.stet).
- A state only goes while space is still short, so the last one to go couldn't have stayed.

**Offers**
- An offered state is always either saved or handed back. It comes back as not recorded exactly when
  its beginning isn't recorded.
- When the beginning is recorded and has no state yet:
  - A state that fits the free space is saved, and nothing is dropped.
  - There's no room exactly when it's larger than what the pinned states leave of the budget.
  - Otherwise a pinned offer is saved, and an unpinned one is declined only if its own turn to be
    dropped comes before there's space.
- An offer that's not worth it, has no room or isn't recorded leaves every saved state as it was.
- The `dropped` list has just the states that went, each once and with its own beginning.

**Changing the budget**
- `set_budget` fails exactly when the pinned states add up to more than the new budget, and then it
  changes nothing. Otherwise it sets the budget, which no other call changes.
- If the saved states fit, even exactly, none is dropped.
- Its list has just the states that went, each once and with its own beginning. Every other state is
  as it was, and none comes back.

**Recording and reading**
- `record` fails exactly when there isn't one cost for each step, or the recorded costs would add up
  to more than 2^63 - 1, or, without a window, the requests would. It then changes nothing.
- Otherwise it sets the costs of those steps and counts the requests for that sequence. Without a
  window, it changes no other cost or count. No other call changes a cost or a count, or forgets a
  step.
- `checkpoint`, `known_costs`, `request_count`, `step_count`, `saved_beginnings` and `used` return
  exactly what's held and recorded.
- `pin` and `unpin` fail exactly when no state is saved there, and `remove` exactly when the state
  is pinned. Each failure is the `Problem` that names its cause.

**Fading and forgetting**
- With a window of N, the requests that count are exactly the latest N, or all if there are fewer.
- Recording never changes which state is saved for any beginning, so neither fading nor forgetting
  loses a state or changes a lookup's answer.
- With a window, a successful recording leaves just its own steps, those of a request that counts,
  and those that lead to a saved state. Each has its latest cost.

**Every call ends, and none panics,** if its numbers are in range and memory doesn't run out. A cost
can't be negative. A size, a budget or a count of requests is from 0 to 2^56, and a window from 1
to 2^56. Any other number panics at your call, so check one that you work out, such as the disk's
free space less a reserve.

### Where the proofs stop
- The rules above are proved for Int steps and states. Other types run the same code.
- Your program's release proves part of the package again, for your own types. No type is known to
  fail that, but only some have been tried (see below).
- Your program can't rely on the proof that every call ends and none panics. `stet add` still warns
  of panics and loops, and the guards are still checked at run time. A program that says
  `must not panic` or `must terminate` can't use the package, and its own `claim never panics` or
  `claim terminates` won't prove over all of the package's calls.
- The trie takes your word for each state, size and cost.

## What's only tested
- Which state goes when worths tie, and so whether an offer that ties is declined. That includes
  when each beginning was last requested.
- That memory and the time of a run stay level with a window, when costs are steady and the budget
  is full (test/endless.sh). States of size 0 are never dropped, so they keep taking memory.
- That costs which keep changing are about as quick as steady ones, while nothing has to be dropped
  or the shared step's state is pinned (test/costs.sh).
- The example above, with runs that overlap or finish late (example/main.tests).
- That listing or dropping the states of one image takes little memory (test/beginnings.sh).
- That changing the budget is quick with many states held (test/budget.sh).
- That a program can add the package and be released (test/importer.sh). slow/step-types.sh tries
  16 types of step, with digests, other arrays, optionals, lists, tuples, records and variants.

tests/model.tests also compares every call with a slow model, which reruns every request without
each state. That checks the proofs' definition of worth too. Its runs include windows, ties, long
sequences, siblings that come and go, changing budgets, and costs, requests and sizes at their
limits.

## Speed
A call takes time for each step that it's given. Saving or dropping a state also takes time for each
step of its beginning, and for each step from there to the nearest saved states beneath it. A
declined offer pays that for every state that it would have dropped before its own turn came, since
those are taken out and put back.

In bench/main.stet, a million runs of 12 steps, with their lookups and offers, take 30 to 45
microseconds each and 500 MB in all. An offer just above 100,000 saved states takes 6 to 9 ms.

A state at every step of one long sequence takes time by the square of its length. So does a single
offer that outweighs all those states: 6 ms for 1,000 of them, and 0.7 s for 10,000.

Setting a budget that the states fit takes the same time however many are held. A lower one takes
the time of dropping each state that goes. In bench/budget.stet, with 100,000 states, a million
changes that drop none take about 15 ms in all, and one that drops them all takes about 0.15 s.

With a window, a recording also takes time for each step that it forgets, and for each step of each
batch of requests that fades, however many requests that has. A batch that fades a little at a time
is paid for each time, which only matters if its sequence is far longer than those that follow.

In bench/endless.stet, a million runs of 12 new steps with a window of 1,000 take 2 to 5
microseconds each, and under 4 MB from start to finish.

Runs that offer every state are slowest when the window is about the number of states that fit. The
shared states then spare nothing, so each run saves and drops them again, above all the others. With
room for 10,000 states, runs like those of bench/main.stet take 2 to 3 ms with a window of 10,000.
They take about 50 microseconds with one of 5,000 or 20,000, and 10 to 20 with 1,000 or 100,000. The
slow case grows with the number of states, and not with the runs gone by.

### Costs that keep changing
While nothing has to be dropped, measured costs are about as quick as steady ones, with a window or
without. In bench/costs.stet, 100,000 runs whose shared step costs 400 or 401 in turn take 0.1 s.

**Once the budget is full, they can be slow.** The next call that has to choose a state to drop
first weighs the nearest states beneath each step whose cost has changed. If that's a step that all
the runs share, each run takes time for every state held: about 0.15 ms with 10,000 states, and
1.5 ms with 100,000. There are two ways round it.
- **Keep the shared steps' costs steady.** Record what `known_costs` returns, unless your new
  measurement is far from it.
- **Pin a state at the last step that the runs share.** A change at or above it then goes no
  further.

## Memory
Each beginning that `offer` or `set_budget` hands back, or that `saved_beginnings` lists, has its
own copy of every one of its steps. So the call takes about the steps of all those beginnings times
the size of a step, and up to twice that. If memory runs out there, you never learn what to delete.

| The states that one call drops or lists | Memory |
|-|-|
| 2,000 of two steps each, with an image's digest in the first | 2 MB |
| The same, with a 3 MB image itself in the first step | 6 GB |
| One at each of 1,000 Int steps | 6 MB |
| One at each of 10,000 Int steps, which makes 50 million steps | 600 MB |
| One at each of 10,000 short Text steps | 2.5 GB |

So along a very long sequence, offer a state at only some of the steps. Or lower the budget a little
at a time, and delete each call's files before the next. That drops the same states.

The memory of recorded steps isn't counted against the budget. Without a window, they're never
forgotten. With one, a forgotten step's value is freed and its room in the trie's tables goes to a
later step, so those stay as large as they had to be for the most steps that were recorded at once.
