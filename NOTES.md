# Notes

## Open questions about the spec
None.

## Rules that must always hold
1. A state that I get back is the one that I offered for an exact beginning of my sequence, and the
   steps that remain are all the rest.
2. No state is held further along my sequence than the one that I get back.
3. The sizes of my saved states never add up to more than the budget.
4. A state that I pinned stays until I unpin it.
5. A state is dropped only when space is short, and it's the one whose loss adds the least rework
   per unit of size.
6. A state's worth is never out of date, whatever was saved, dropped or recorded above or below it.
   Every worth that I read, and every choice of what to drop, uses the latest costs.
7. No state vanishes: each one that I offer is either held or handed back, and an offer that's
   declined costs me none of the others.
8. What I'm told was dropped is just what went, each with its own beginning, so I can delete by it.
9. A `record` or `set_budget` that fails changes nothing, and no call panics or runs forever.
10. With a window of N, every state's worth comes from exactly the latest N requests.
11. Fading and forgetting never cost me a saved state, or change what a lookup returns.
12. With a window, after each successful recording, the steps that are recorded are just those of a
    request that still counts, those that lead to a saved state, and those of the sequence just
    recorded. Each has its latest cost. No other call forgets anything.
13. Each state that a lower budget drops is of least worth at its turn, and dropping stops as soon
    as the rest fit. Each is handed back once, with its own beginning.
14. With the README's example, each file that I offer is either held or deleted, and never both.

## Other rules
- Dropping is greedy and per unit of size, even where that raises the total rework, and a dropped
  state doesn't come back if a later drop makes room for it.
- The costs of all the recorded steps have to add up to at most 2^63 - 1, with a shared step counted
  once. That covers the steps still recorded and the new ones, before the call forgets any. Without
  a window, the requests have the same limit. `record` fails rather than go past either.
- Requests fade one by one, oldest first, so part of a batch may still count. Only a recording with
  at least one request makes any fade.
- Worths are compared exactly. With a window, a tie goes against the state whose beginning was last
  requested longest ago, or never. A request is for every beginning of its sequence, and its time is
  remembered until the step is forgotten.
- In any other tie, the state that was offered last goes first, so a state doesn't push out its
  equal. The counts that say which was last start again after 2^64 offers or recordings.
- A lower budget drops states in the same order as an offer does, ties included.
- A state of size 0 is never dropped, even by a budget of 0, since that would free nothing.
- While there's room, any state is taken, even one that spares no rework.
- The empty beginning always counts as recorded. A state there is on every sequence's way, and
  spares no rework.
