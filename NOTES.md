# Notes

## Open questions
- **The complement within which trees?** SPEC.md names no alphabet. `complement` takes one, and
  holds the trees over it that the set rejects, so a tree with any other symbol is in neither.
  `difference` gives "this and not that" exactly, with no alphabet.
- **What is "smallest"?** Here it's the fewest nodes, and not the least height.

## Rules that must always hold
1. A tree is accepted exactly when my rules can give its root an accepting state.
2. A combined set accepts a tree exactly when the logic on its parts says so.
3. Every counterexample is accepted by the first set and rejected by the second.
4. When I'm told that one set is included in another, no tree shows otherwise.
5. Running out of budget is never reported as a yes or a no.
6. No tree smaller than the example or counterexample that I'm given would have done.
7. Removing useless states never changes which trees are accepted.
