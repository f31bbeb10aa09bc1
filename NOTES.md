# Notes

## Rules that must always hold
1. A tree is accepted exactly when my rules can give its root an accepting state.
2. A marked rule means just what all the plain rules that it stands for would mean together, with
   no longest list, in every operation.
3. A combined set accepts a tree exactly when the logic on its parts says so, whatever the budget.
4. Every counterexample is accepted by the first set and rejected by the second, and when I'm told
   that one set is included in another, there's no such tree.
5. No tree smaller than the example or counterexample that I'm given would have done.
6. A call stays within my budget, and only says that it ran out once it has reached the limit that
   it names. Running out is never reported as a yes or a no.
7. Removing useless states never changes which trees are accepted, and leaves none behind.
8. However a set was made, the rules and accepting states that it lists describe just its trees, no
   two of its states have the same name, and its symbols cover every tree in it.
9. Each state of a union has a name that begins with the name of the state that it came from, and is
   just that name if only one of the two sets uses it.
10. A tree that I build is the one that I asked for.
11. A comment never hides anything after the next carriage return or line feed.
12. Nothing that I pass in makes a call panic or loop forever.

## Other rules
- A tree with a symbol that a set's rules never mention is rejected. It isn't an error.
- A set's text has exactly one `accept` list. It may be empty, but it can't be left out, since an
  empty set passes every inclusion test.
- A state needs no declaration, and one that no rule gives is useless, not an error.
- A child past the end of a rule's `marks` is unmarked, and a mark past the end of its `children` is
  ignored. A listed rule has a mark for each child, or no marks if all would be `:one`.
- In text, spaces and comments may come between a child and its mark.
- `f()` and `f` are the same leaf, in a tree or a rule.
- In text, a byte order mark is an error. In an error's place, only a line feed starts a new line.
- A repeated label is refused as soon as it's read, at the `$` of the later of the two in the text.
- `Tree.of_nodes` leaves out the nodes that aren't below the last one.
- A result that would pass both of its limits fails with whichever the work reaches first.
- A search that runs out says only that, even if it has a larger counterexample waiting.
- If several trees are equally small, the same inputs give the same one, for any budget that's enough.
- On sets that repeat a few rules for each of many types, time grows about in step with the input and
  the result, in any order of rules or children. README.md lists the exceptions.
