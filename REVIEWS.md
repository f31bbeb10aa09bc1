# Reviews

## 2027-01-08, at 2831607
I found no wrong answer and no panic, but two kinds of large set take minutes where seconds would do.

### What I tried
- About 120,000 random pairs of small sets, against a model of my own that's exact for lists of any
  length. They had marks, extensions, and names such as `""`, `p.1`, `accept`, `end` and `child`.
  Inclusion, smallest trees, union and its names, intersection, difference, trimming, printed text
  and budgets that just fit all agreed.
- About 50 odd or broken texts, trees a million nodes wide or deep, an example with 2^2001 - 1 nodes,
  and limits of 0 and of the largest `Size`.
- Chains of operations, complements among them, on a small language's grammar, and 14 shapes of large
  set, each with 5,000 rules or more.
- README.md's example from a separate project, and its budgets of 27, 89 and 1,687, which are right.

### Bugs
Times are from `stet build`, and varied by up to twice between runs.

**1. With many `*` rules for one symbol, even `accepts` takes minutes.** Take an array type for each
of N types. The set has `block(s*) -> top`, `accept [top]`, and these rules for each i below N:

    lit{i} -> t{i}
    array(t{i}*) -> a{i}
    use{i}(a{i}) -> s

The tree is a `block` with the child `use{i}(array(lit{i}, lit{i}))` for each i. Limits are 10,000,000.

| N | `accepts` | Inclusion in itself | Difference with itself |
|-|-|-|-|
| 10,000 | 2.3 s | 1.9 s | 2.9 s |
| 33,000 | 33 s | 17 s | 28 s |
| 66,000 | 125 s | not run | not run |
| 100,000 | stopped after 7 minutes | not run | not run |
| 33,000, with `t{i}+` for `t{i}*` | 0.14 s | 1.7 s | 1.4 s |

The answers are right, but should take a few seconds at most. N = 33,000 is 99,001 rules, for which
README.md gives 0.1 to 0.4 s, and 2 to 10 times that with marks. Each node of the tree has just one
state, so README.md's other warnings don't apply to `accepts`, and it has no budget to stop it.

**2. A difference of plain sets takes a minute if one leaf has many states.** Take a `null` that has
each of N types. The set has `true -> b`, `accept [b]`, and these rules for each i below N:

    null -> t{i}
    new{i}(b) -> t{i}
    eq(t{i}, t{i}) -> b

`set.difference(set, 1_000_000, 1_000_000)` takes 17 s at N = 25,000, and 57 s at 50,000. With
`if(b, t{i}, t{i}) -> t{i}` as well, I stopped it after 230 s at 50,000.

It should take about a second. The result has only 2N + 1 states and 6N + 1 rules, and with `null{i}`
for `null`, N = 50,000 takes 0.3 s. Only one tree has many states, so none of README.md's warnings
covers it. Inclusion in itself is slow too, at 35 s for 50,000 and 169 s for 100,000, though the
warning about a search that can drop few trees may be meant to cover that.

### Known gaps, for the owner to decide
README.md or NOTES.md allows each of these, but a user could be hurt.

- **A misspelled accepting state passes every inclusion test.** `a -> stmt  accept [stmnt]` is included
  in `accept []`. Only `useless_states` shows the slip, though a missing `accept` list is refused for
  just this danger.
- **A lone carriage return doesn't end a comment.** In `a -> p accept [p] # note`, a carriage return,
  and `b -> p`, the last rule is dropped with no error. So the set is included in `a -> p  accept [p]`.
- **Two optional children in a row can double a set at each intersection.** Intersect README.md's
  `accepted` with itself, and the result with `accepted` again and again, trimming each time. Ten copies
  have 2,568 states, and the 18th runs out of 1,000,000 rules. With the `call` rule written as three
  plain ones, it stays at 11 states. A user who intersects many similar stages would meet this.
- **Sets with the same trees can have different complements within their own `symbols()`.** For
  `a -> p  f(p*) -> s  accept [s]`, that complement rejects `a(a)`. For the set's intersection with
  itself, it accepts `a(a)`, though no rule that the user wrote gives `a` a child.
- **A budget doesn't limit time.** An inclusion in a set of 159 rules, where few trees can be dropped,
  took 6 s to run out of 10,000 states. With 100,000, I stopped it after 5 minutes.
- **A huge arity ends the caller's program, whatever the budget.** A complement within one symbol of
  arity 2^40, with limits of 10, stops with "The program ran out of memory", and not `OverBudget`.

## 2027-01-08, at aa5c8d6
A second look at the same code. I found no wrong answer and no panic, but two more inputs that take
minutes where a second would do. The two bugs above aren't fixed yet.

### What I tried
All of it was from a separate project, built by `stet build`.
- 200,000 random texts of sets and trees, a third of them broken, against a reader of my own. They
  had labels, comments, CR LF, escapes and control characters. The rules, nodes, printed text, and
  each error's line and column all agreed.
- About 28,000 random chains of up to four operations. After each step I checked sample trees,
  examples, repeated rules, budgets that just fit or are one short, useless rules added to the inputs,
  and the budget that README.md suggests for an inclusion. All held.
- Python's own syntax tree as a grammar, with three real modules as trees. I tried double complements,
  De Morgan's law, and 64 tasks that share two sets.
- About 15 more shapes of large set or tree, and 100,000 calls of `accepts` on one large set.

### Bugs
The answers that came were right. Times varied by up to twice between runs.

**1. Inclusion takes minutes on plain rules that have one child at most.** Take N kinds of literal that
are all expressions, and N operators on any expression. The set has `accept [e]`, and these rules for
each i below N:

    lit{i} -> e
    lit{i} -> t{i}
    use{i}(t{i}) -> e
    op{i}(e) -> e

| N | Rules | `set.check_inclusion(set, …)` | With `bad(e) -> e` added to the first set |
|-|-|-|-|
| 5,000 | 20,000 | 7 s | 8 s |
| 10,000 | 40,000 | 29 s | 28 s |
| 25,000 | 100,000 | stopped after 9 minutes | stopped after 6 minutes |

The limits were 1,000,000 or more. README.md gives 0.1 to 0.4 s for 100,000 rules, and none of its
warnings applies: there are no marks, no symbol has two children, and no tree has more than two states.
The search needs few states (4,001 at N = 1,000), and the counterexample has two nodes. At N = 25,000,
the intersection with itself takes 0.1 s, and with one `op` in place of each `op{i}`, the inclusion
takes 0.2 s.

**2. Swapping two children of a tree takes `accepts` from 0.2 s to minutes.** Take a record with 3,000
optional fields, and a `null` that has each of N types. The set has these rules, for each j below 3,000
and each i below N:

    k{j} -> f{j}
    rec(f0?, f1?, …, f2999?) -> v
    null -> t{i}
    array(t{i}+) -> v
    block(v*) -> top
    accept [top]

R is `rec(k0, k1, …, k2999)`, and A is an `array` of 500,000 `null`s.

| N | `block(R)` | `block(A)` | `block(A, R)` | `block(R, A)` |
|-|-|-|-|-|
| 3,000 | 0.2 s | 0.03 s | 0.2 s | 73 s |
| 10,000 | 0.2 s | 0.02 s | 0.2 s | stopped after 4 minutes |

The last column should be like the one before it, since the two trees have the same subtrees. The
sets have only 9,002 and 23,002 rules, only `null` has more than one state, and `accepts` has no budget
to stop it. Unlike the first review's bug, this needs just one `*` rule.

### More gaps, for the owner to decide
README.md or a comment in the code allows each of these, but a user could be hurt.

- **A tiny plain set can run out of a million rules, where one mark makes it 92.** Take
  `x -> e  f(e) -> e  row(e, …, e) -> s  accept [s]`, with 20 children in `row`, and subtract the same
  set without its `f` rule. That runs out of 1,000,000 rules. With `g(e?) -> e` added to the first set,
  the result has 92. With just 12 children, its complement within `symbols()` has 531,445 rules.
  README.md warns of exponentially many states but not rules, and only says that marks cost more.
- **`smallest_example` can fill the memory, and takes no budget.** Take `z -> n0`, `s(n0) -> n0`,
  `accept [n25000]`, and `s(n{i}) -> n{i+1}` for each i below 25,000. It takes 10 s and 2.5 GB, against
  0.03 s without `s(n0) -> n0`, for the same answer. The memory grows with the square of the length.
- **`children()` can fill the memory on a tree that's small to store.** Take `f($1=g(a0, …, a{N-1}), $1, …)`
  with N repeats. It takes 1.7 GB at N = 5,000, and I stopped it at 9 GB for 25,000. The code's comment
  says that it returns copies, but README.md doesn't.
- **`symbols()` can make a complement take gigabytes with limits of 10.** For the `rec` rule above with
  5,000 optional fields, `set.complement(set.symbols(), 10, 10)` takes 3.4 GB before it fails with
  `OverBudget`. I stopped it at 9 GB for 25,000. README.md warns only of a huge arity.
