# Reviews

## 2027-01-08, at 2831607
I found no wrong answer and no panic, but two kinds of large set take minutes where seconds would do.

### What I tried
- About 120,000 random pairs of small sets, against a model of my own that's exact for lists of any
  length. They had marks, extensions, and names such as `""`, `p.1`, `accept`, `end` and `child`.
  Inclusion, smallest trees, union and its names, intersection, difference, trimming, printed text
  and budgets that just fit all agreed.
- About 50 odd or broken texts, trees a million nodes wide or deep, an example with 2^2001 - 1 nodes,
  and limits of 0 and of the largest `Size`.
- Chains of operations, complements among them, on a small language's grammar, and 14 shapes of large
  set, each with 5,000 rules or more.
- README.md's example from a separate project, and its budgets of 27, 89 and 1,687, which are right.

### Bugs
Times are from `stet build`, and varied by up to twice between runs.

**1. With many `*` rules for one symbol, even `accepts` takes minutes.** Take an array type for each
of N types. The set has `block(s*) -> top`, `accept [top]`, and these rules for each i below N:

    lit{i} -> t{i}
    array(t{i}*) -> a{i}
    use{i}(a{i}) -> s

The tree is a `block` with the child `use{i}(array(lit{i}, lit{i}))` for each i. Limits are 10,000,000.

| N | `accepts` | Inclusion in itself | Difference with itself |
|-|-|-|-|
| 10,000 | 2.3 s | 1.9 s | 2.9 s |
| 33,000 | 33 s | 17 s | 28 s |
| 66,000 | 125 s | not run | not run |
| 100,000 | stopped after 7 minutes | not run | not run |
| 33,000, with `t{i}+` for `t{i}*` | 0.14 s | 1.7 s | 1.4 s |

The answers are right, but should take a few seconds at most. N = 33,000 is 99,001 rules, for which
README.md gives 0.1 to 0.4 s, and 2 to 10 times that with marks. Each node of the tree has just one
state, so README.md's other warnings don't apply to `accepts`, and it has no budget to stop it.

**2. A difference of plain sets takes a minute if one leaf has many states.** Take a `null` that has
each of N types. The set has `true -> b`, `accept [b]`, and these rules for each i below N:

    null -> t{i}
    new{i}(b) -> t{i}
    eq(t{i}, t{i}) -> b

`set.difference(set, 1_000_000, 1_000_000)` takes 17 s at N = 25,000, and 57 s at 50,000. With
`if(b, t{i}, t{i}) -> t{i}` as well, I stopped it after 230 s at 50,000.

It should take about a second. The result has only 2N + 1 states and 6N + 1 rules, and with `null{i}`
for `null`, N = 50,000 takes 0.3 s. Only one tree has many states, so none of README.md's warnings
covers it. Inclusion in itself is slow too, at 35 s for 50,000 and 169 s for 100,000, though the
warning about a search that can drop few trees may be meant to cover that.

### Known gaps, for the owner to decide
README.md or NOTES.md allows each of these, but a user could be hurt.

- **A misspelled accepting state passes every inclusion test.** `a -> stmt  accept [stmnt]` is included
  in `accept []`. Only `useless_states` shows the slip, though a missing `accept` list is refused for
  just this danger.
- **A lone carriage return doesn't end a comment.** In `a -> p accept [p] # note`, a carriage return,
  and `b -> p`, the last rule is dropped with no error. So the set is included in `a -> p  accept [p]`.
- **Two optional children in a row can double a set at each intersection.** Intersect README.md's
  `accepted` with itself, and the result with `accepted` again and again, trimming each time. Ten copies
  have 2,568 states, and the 18th runs out of 1,000,000 rules. With the `call` rule written as three
  plain ones, it stays at 11 states. A user who intersects many similar stages would meet this.
- **Sets with the same trees can have different complements within their own `symbols()`.** For
  `a -> p  f(p*) -> s  accept [s]`, that complement rejects `a(a)`. For the set's intersection with
  itself, it accepts `a(a)`, though no rule that the user wrote gives `a` a child.
- **A budget doesn't limit time.** An inclusion in a set of 159 rules, where few trees can be dropped,
  took 6 s to run out of 10,000 states. With 100,000, I stopped it after 5 minutes.
- **A huge arity ends the caller's program, whatever the budget.** A complement within one symbol of
  arity 2^40, with limits of 10, stops with "The program ran out of memory", and not `OverBudget`.
