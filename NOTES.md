# Notes

## Open questions about the spec
None.

## Rules that must always hold
1. A lookup gives me the state that I offered for an exact beginning of my sequence, and none is
   held further along it. The steps that remain are all the rest.
2. The sizes of my saved states never add up to more than the budget.
3. A state that I pinned stays until I unpin it.
4. No state vanishes or goes without need. An offer or a lower budget only drops one while space is
   short, and it's the one whose loss then adds the least rework per unit of size. An offer that's
   declined drops none. Each state that I offer is either held or handed back, just once, and one
   that's dropped comes with its own beginning, so I can delete by it.
5. Every worth that I read, and every choice of what to drop, is up to date. It comes from the
   states that are saved now, the latest costs and, with a window of N, exactly the latest N
   requests.
6. A call that fails changes nothing, and no call panics or runs forever.
7. With a window, a successful recording leaves just its own steps, those of a request that still
   counts and those that lead to a saved state, each with its latest cost. No other call forgets
   anything. Fading and forgetting never cost me a saved state, or change what a lookup returns.
8. With the README's example, each file that I offer is either held or deleted, and never both.

## Other rules
- The limit on the total of the costs counts a shared step once. It covers the steps still recorded
  and the new ones, before the call forgets any.
- The time of a beginning's last request, which breaks ties, is remembered after that request has
  faded, until the step is forgotten.
- The counts that say which offer or request was last start again after 2^64 of them.
- The empty beginning always counts as recorded. A state there is on every sequence's way, and
  spares no rework.
