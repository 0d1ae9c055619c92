# checkpoints

A trie of step sequences that keeps saved states at the points where they spare the most rework,
within a size budget, and says where to resume.

## Using it
Add the package with `stet add PATH/TO/THIS/FOLDER local/checkpoints`.

```stet
import local/checkpoints { Trie }

// Offers a file, and deletes any that the trie doesn't keep.
fn keep(edit trie: Trie<Text, Text>, beginning: [Text], file: Str, size: Size) {
  match trie.offer(beginning, file, size) {
    :saved(dropped) => for gone in dropped { Console.print("delete {gone.state}") }
    :already_held(back) | :not_worth_it(back) | :no_room(back) => Console.print("delete {back}")
    :not_recorded(_) => panic("a sequence is recorded before its states are offered")
  }
}

fn main() {
  // Steps and states are both Text here, and the budget is 100.
  var trie = Trie<Text, Text>.new(100)
  trie.record(["decode", "denoise", "crop"], [4, 30, 1])
  keep(edit trie, ["decode"], "decoded.raw", 60)

  // There's no room for both, and the deeper state spares more.
  keep(edit trie, ["decode", "denoise"], "denoised.raw", 60)  // delete decoded.raw

  steps: List<Text> = ["decode", "denoise", "sharpen"]
  resume = trie.lookup(steps)
  Console.print("from {resume.state else "the start"}")  // from denoised.raw
  Console.print("run {resume.remaining.join(", ")}")     // run sharpen
}
```

demo/main.stet is a whole pipeline to start from. A step can be any value that could be a Map's
key, so give a float as its `bits()`. A step has to hold every setting and input that affects its
result, so make the source image part of the first step. A state can be the data, or a handle such
as a file's name. The trie never copies one, and hands back each that it declines or drops. Give
each file that you offer a new name, or the one that `:already_held` hands back could be the one
that's held. Costs and sizes are whole numbers from 0 up, in units that you choose.

| Call | What it does |
|-|-|
| `record(steps, costs, requests = 1)` | Adds a sequence and counts requests for it. A step keeps its latest cost, and `requests: 0` only corrects costs. |
| `lookup(steps)` | Returns the deepest `state` on the way, how many steps are `done`, and those `remaining`. It counts no request. |
| `offer(beginning, state, size, pinned = false)` | Offers the state for a beginning of a recorded sequence. The result is `:saved(dropped)`, `:already_held(state)`, `:not_worth_it(state)`, `:no_room(state)` or, if you haven't recorded those steps, `:not_recorded(state)`. |
| `pin(beginning)`, `unpin(beginning)` | Keeps a saved state from being dropped, or lets it be. A pinned state still counts against the budget. |
| `remove(beginning)` | Takes out an unpinned state, as you would to replace it. |
| `checkpoint(beginning)` | Returns a saved state's size, the rework that it spares, and whether it's pinned. |
| `known_costs(steps)` | Returns the recorded costs, so that a run can record steps that it skipped. |
| `saved_beginnings()`, `used()`, `budget()` | Say what's held. |

## What gets dropped
A state's worth is

    requests that would resume from it × cost of the steps since the saved state above it ÷ size

While space is short, the unpinned state of least worth is dropped, and its neighbors are weighed
again. An offered state is weighed with the others. If its own turn comes, it's declined and nothing
is dropped. The rule is greedy, so it may miss the best possible set of states.

## What's proved
**Lookups and the budget**
- A lookup's state is the one that was saved for an exact beginning of the sequence, the remaining
  steps are all the rest, and no deeper state is held.
- The sizes of the saved states never add up to more than the budget.
- A pinned state stays as it is until it's unpinned.

**Worth**
- The rework that `checkpoint` reports is always what the state's loss would add now, to the work of
  all the requests counted. trie/rework.stet defines that, as `loss`.
- Each state that an offer drops is of least worth at its turn, among the unpinned states that have
  a size. Worths are compared without rounding. trie/contest.stet states the rule.
- A state only goes while space is still short, so the last one to go couldn't have stayed.

**Offers**
- An offered state is always either saved or handed back. It comes back as not recorded just if no
  recorded sequence has that beginning.
- A state that fits, for a recorded beginning that has none, is saved and nothing is dropped.
- Such an offer has no room just if it's larger than what the pinned states leave. Otherwise a
  pinned one is saved, and a plain one is only declined if its own turn to go comes first.
- An offer that's not worth it, has no room or isn't recorded leaves every saved state as it was.
- The `dropped` list has just the states that went, each once and with its own beginning.

**Recording and reading**
- `record` fails just if the costs don't match the steps or a total would be too large, and then it
  changes nothing. Otherwise it sets the costs of those steps and counts the requests for that
  sequence, and changes no other cost or count, and no saved state. No other call changes a cost or
  a count.
- `checkpoint`, `known_costs`, `saved_beginnings` and `used` return exactly what's held and recorded.
- `pin` and `unpin` fail just if no state is saved there, and `remove` just if it's pinned. Each
  failure is the `Problem` that names its cause.

**Every call ends, and none panics,** whatever its costs, counts and sizes, unless memory runs out.

### Where the proofs stop
- They're for the step and state types of the demo and the benchmark.
- `stet add` doesn't use the claims, so it still counts the package's `panic` calls, guards and
  loops. The guards are still checked at run time, and a program that says `must not panic` or
  `must terminate` can't use the package. Nor does a program's own `claim never panics` or
  `claim terminates` prove over all of its calls.
- The trie takes your word for each state, size and cost.

## What's only tested
- Which state goes when worths tie, and so whether an offer that ties is declined.
- That a program with other types can add the package and be released (test/importer.sh).

tests/model.tests also compares every call with a slow model, which reruns every request without
each state. That checks the proofs' definition of worth too. Its runs include ties, long sequences,
siblings that come and go, and costs, requests and sizes at their limits.

## Speed
A call takes time for each step that it's given. Saving or dropping a state also takes time for each
step of its beginning, and for each step from there to the nearest saved states beneath it. So does
changing a step's cost. A declined offer pays that for every state that it would have dropped before
its own turn came, since those are taken out and put back.

In bench/main.stet, a million runs of 12 steps, with their lookups and offers, take 30 to 45
microseconds each and 440 MB in all. An offer just above 100,000 saved states takes 6 to 9 ms.

A state at every step of one long sequence takes time by the square of its length. So does a single
offer that outweighs all those states: 6 ms for 1,000 of them, and 0.7 s for 10,000.

Recorded sequences are never forgotten, and their memory isn't counted against the budget.
