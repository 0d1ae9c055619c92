# Notes

## Open questions about the spec
- **Should a small state push out a large one that spares more in all?** Going by rework per unit of
  size, a state of size 1 that spares 11 pushes out one of size 10 that spares 100, so the total
  rework rises and space is left empty. The spec gives that rule, so the trie follows it.
- **Should a state come back if a later drop makes room for it?** A small state may go first, and
  then a large one that would have made room by itself. With a budget of 10, states of sizes 1 and 9
  can both go for one of size 2. The spec drops one at a time, so the trie does too.
- **Does an offered state have to be taken?** We say no. It's weighed with the others, as if it were
  saved. If its own turn to go comes before there's room, it's declined and nothing is dropped.
- **What counts as a request?** Recording a sequence does, and a lookup doesn't, so a run that does
  both is counted once.
- **Should old requests fade?** The spec doesn't say so. Sequences and their counts are kept for as
  long as the trie is, and take none of the budget.

## Rules that must always hold
1. A state that I get back is the one that I offered for an exact beginning of my sequence, and the
   steps that remain are all the rest.
2. No state is held further along my sequence than the one that I get back.
3. The sizes of my saved states never add up to more than the budget.
4. A state that I pinned stays until I unpin it.
5. A state is dropped only when space is short, and it's the one whose loss adds the least rework
   per unit of size.
6. A state's worth is never out of date, whatever was saved, dropped or recorded above or below it.
7. No state vanishes: each one that I offer is either held or handed back, and an offer that's
   declined costs me none of the others.
8. What I'm told was dropped is just what went, each with its own beginning, so I can delete by it.
9. A `record` that fails changes nothing, and no call panics or runs forever.

## Other rules
- The costs of all the recorded steps have to add up to at most 2^63 - 1, with a shared step counted
  once, and so do the requests. `record` fails rather than go past that.
- Worths are compared exactly. In a tie, the state that was offered last goes first, so a state
  doesn't push out its equal. The count that says which was last starts again after 2^64 offers.
- A state of size 0 is never dropped, since that would free nothing.
- While there's room, any state is taken, even one that spares no rework.
- The empty beginning always counts as recorded. A state there is on every sequence's way, and
  spares no rework.
