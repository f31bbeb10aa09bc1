# tree_automata

This Stet package is for compiler authors who want to know whether every tree that one stage can
produce is a tree that the next stage accepts. You describe each set of trees with rules, and the
package either says yes or gives you a smallest tree that shows why not. It also checks single trees,
combines sets and removes useless states.

It's [proved](#whats-proved) that its answers follow from your rules, and that no call panics. How
text is read and written, what each mark stands for, and the time, memory and budget that a call
needs are [only tested](#whats-only-tested).

## An example
Make a project, and add this package to it:

    stet new stages tool empty
    cd stages
    stet add PATH/TO/THIS/FOLDER local/tree_automata

Put this in src/main.stet:

```stet
import local/tree_automata { Automaton, Tree }

fn main() {
  // What one stage of a compiler can produce.
  produced = Automaton.parse("""
    x -> expr
    f -> name
    call(name, expr*) -> expr
    return(expr?) -> stmt
    block(stmt+) -> stmt
    accept [stmt]
    """)

  // What the next stage accepts. A call can have two arguments at most.
  accepted = Automaton.parse("""
    x -> expr
    f -> name
    call(name, expr?, expr?) -> expr
    return(expr?) -> stmt
    block(stmt*) -> stmt
    accept [stmt]
    """)

  Console.print("{accepted.accepts(Tree.parse("block(return, return(call(f, x)))"))}")

  // This fails with OverBudget if it would need more than 10,000 states.
  match produced.check_inclusion(accepted, 10_000) {
    :holds => Console.print("every tree is accepted")
    :counterexample(tree) => Console.print("rejected: {tree}")
  }
}
```

`stet run` then prints:

    true
    rejected: return(call(f, x, x, x))

demo/main.stet is a longer example, which `stet run demo/main.stet` runs from this folder.

## Rules and trees
`add(expr, expr) -> expr` says that an `add` node with two children can have the state `expr` if
both of them can. Several rules may apply to one node. A tree is in the set if its root can have a
state in the `accept` list.

A child may have one mark after it: `*` for any number of such children, `+` for one or more, and `?`
for none or one. A rule may have many marks, and applies if there's any way to divide the node's
children, in order, among its own. A rule with no marks that extends nothing (see
[Extensions](#extensions)) is *plain*.

A symbol is a name and a number of children, so `f(x)` and `f(x, x)` have different symbols. Put a
name in double quotes unless it's made of ASCII letters, digits, `_` and `.`, as in `"+"(x, x)`.
Inside quotes, write `\"` and `\\`. Outside them, `#` starts a comment, which ends at the next
carriage return or line feed.

A smallest tree can be huge, so equal subtrees are stored once. In text, `f($1=g(x), $1)` labels a
subtree and repeats it, which is how a repeat of more than 32 nodes is printed.

## Calls
| Call | What it does |
|-|-|
| `Automaton.parse(text)`, `"{set}"` | These read and write a set. A `ParseError` has a line and a column. |
| `Automaton(rules, accepting)` | It makes a set from `Rule { symbol, children, state }` values and state names. A rule may also have `marks`, with `:one`, `:optional`, `:any_number` or `:one_or_more` for each child. |
| `check_inclusion(other, max_states)` | It returns `:holds` if the other set has every tree of this one, or else a `:counterexample(tree)` with the fewest nodes. |
| `accepts(tree)` | It says whether the tree is in the set. |
| `node_states(tree)` | It lists the states that each of `tree.nodes` can have, which shows why a tree is rejected. |
| `smallest_example()` | It returns a tree with the fewest nodes, or none if the set is empty. |
| `trimmed()`, `useless_states()` | These remove or list the states that no accepted tree uses. |
| `union(other)` | It returns the trees in either set. Its states keep your names, as described below. |
| `intersection(other, max_states, max_rules)` | It returns the trees in both sets. |
| `difference(other, max_states, max_rules)` | It returns the trees in this set and not in the other. |
| `complement(alphabet, max_states, max_rules)` | It returns the trees made of the alphabet that aren't in the set. `set.symbols()` is often the alphabet that you want. |
| `Automaton.all_trees(alphabet)` | It returns every tree that's made of these `Symbol { name, arity }` values. With `or_more: true`, a symbol has that many children or more. |
| `rules()`, `states()`, `accepting_states()`, `symbols()` | These list what a set is made of. |
| `Tree.parse(text)`, `"{tree}"` | These read and write a tree. |
| `Tree.leaf(symbol)`, `Tree(symbol, children)` | These build a small tree. Each call copies the children. |
| `Tree.of_nodes(nodes)`, `tree.nodes` | These build or walk a tree of any size, as a list with children first and the root last. |
| `symbol()`, `children()`, `node_count()` | These give the root's symbol and children, and the count of all nodes as a `big.Nat`. |

Among a set's `symbols()`, a rule with `*` or `+` gives its fewest children or more, and a rule whose
only marks are `?` gives each count that it allows.

## What's proved
The following hold for every set and tree, with any mix of plain rules, marks and extensions. The
proofs start after any text has been read. That `parse` gives the set or tree that you wrote is only
tested.

src/meaning.stet defines what rules mean and which states are useful. There a marked rule means all
the plain rules that it stands for, of any length. src/tree.stet defines a tree's size, and when two
trees are the same.

**Sets**
- `Automaton(rules, accepting)` accepts a tree exactly when those rules can give its root one of
  those states. It lists the same rules, with the same mark on each child, and the same accepting
  states back, and no others.
- However a set was made, `rules()` and `accepting_states()` describe exactly its trees, and no two
  of its states have the same name.
- `node_states` gives each node just the states that the rules can give it.
- Every tree in a set is made of its `symbols()`. They may also allow numbers of children that none
  of its trees has.
- `all_trees` has exactly the trees made of its alphabet.
- A union has exactly the trees in either set, an intersection those in both, and a difference those
  in the first alone. A complement has exactly the trees made of its alphabet that the set doesn't.
- A union has one state for each state of its two sets, whose name begins with that state's name. A
  name that only one set uses is unchanged. One that both use gets a dot and a number, which is lower
  for the first set.
- `trimmed` has the same trees as the set that it came from, and no useless state. `useless_states`
  lists just the useless ones.

**Answers**
- An example is in its set, and no tree in the set has fewer nodes. If there's none, the set is empty.
- A counterexample is in the first set and not in the second, and no such tree has fewer nodes.
- If inclusion `:holds`, every tree of the first set is in the second. So whatever the budget was,
  neither a yes nor a no can come from running out.

**Budgets**
- An intersection, a difference or a complement has no more states or rules than its limits, and
  inclusion records no more states than its limit.
- `OverBudget` names a limit that you gave, and only comes once that many states or rules have been
  counted. Useless states are gone from both sets before any are counted. How much budget a call
  needs is only tested.

**Trees**
- `Tree.leaf`, `Tree(symbol, children)`, `Tree.of_nodes` and `children()` give the trees that were
  asked for, and `node_count()` is right. `of_nodes` refuses only an empty list, or one with a child
  that isn't before its parent.

**No call panics or loops forever,** and that includes reading any text. This doesn't limit time or
memory, and neither does a budget. A call can still take very long, or run out of memory and end
your program.

An example or a counterexample is also run through `accepts` on every call, before it's returned.
That check is proved never to fail.

## What's only tested
These are tested against a plain model on random sets, by hand and on large inputs, but not proved:
- A result with exactly as many states and rules as its limits is returned, and more budget never
  changes an answer.
- A difference of plain sets makes just one state for each way that the two sets see a tree, and
  inclusion drops the trees that it doesn't need.
- The budget suggested for an inclusion is enough against the empty set. The figures for other sets
  with marks were only measured.
- `?` means none or one, `*` any number, and `+` one or more. The code and the proofs both take that
  from one table, in src/mark.stet, so the proofs wouldn't notice a mistake in it.
- `trimmed` lists the marks of the children that it keeps as they were, and a set has no states but
  the ones that you named.
- Time and memory stay within limits on the shapes that the scripts in test/ try.
- Text is read and written as described here, including where a comment ends, and bad text or nodes
  give the right errors.
- Equal trees have equal `nodes`, so that `==` compares them, and no subtree is stored twice.
- Rules and states come in a fixed order, and no rule is listed twice. Each state gets the expected
  name in a trimmed set, an intersection, a difference or a complement.
- A union's numbers are the lowest ones that are free.

## Easy mistakes
- A misspelled accepting state can make an empty set, which is included in every set. For
  `a -> stmt  accept [stmnt]`, `useless_states` shows the slip by listing both names.
- A combined set isn't trimmed, so `set.difference(set, …)` has states, and can run out although
  it's empty. To ask whether a difference is empty, use `check_inclusion`.
- Two sets with the same trees can have different complements within their own `symbols()`, since
  those may differ. [Extensions](#extensions) has an example.

## Budgets
Inclusion, difference and complement can need exponentially many states, and an intersection can be
as large as the product of its parts. Each fails with `OverBudget`, which names the limit, when it
would pass one that you gave it.

For an intersection, a difference or a complement, the limits are on the result's own states and
rules, and a result with exactly that many is returned. For inclusion, a state is a kind of tree, or
of partly built node, that the search has to tell from the others. Allow at least one for each state
of the first set and each child in its rules.

If either set has marks or extensions, allow an inclusion at least three states for each state, each
rule and each child of the first set. That's enough against the empty set. Multiply it by the number
of ways that the second set can see the same list, since the search may have to try each:
- The example at the top needs 27 states.
- A list that's checked against 40 optional children is tried at each length, and needs 89. A rule
  with `p?` 40 times needs 1,687 against itself, which grows with the square.
- A second set that has to remember the last n children, as with `f(p*, x, p, p)` beside
  `f(p*, y, p, p)`, can need 2^n times as many.

The way that a set is written can change the size of a result a great deal:
- Two optional children in a row can double a set at each intersection, where plain rules don't.
  Start with the example's `accepted`, and nine times intersect the result with `accepted` and trim
  it. That leaves 2,568 states. With its `call` rule written as three plain ones, it leaves 11.
- A difference or a complement of plain sets can need exponentially many rules, and far fewer once a
  set has a marked rule. Take `x -> e  row(e, …, e) -> s  accept [s]`, with 20 children in `row`.
  Subtracting it from a copy that also has `f(e) -> e` runs out of 1,000 rules. If the copy has
  `g(e?) -> e` as well, the result has 92.

## State names in a union
A union lists the first set's states and rules, and then the second's. A state keeps its name if only
one of the two sets uses that name. If both do, even for a useless state, each of the two states gets
a dot and a number, and the first set's is lower. Symbols are never renamed. So the union of
`x -> expr  return(expr?) -> stmt  accept [stmt]` and `y -> expr  print(expr+) -> line  accept [line]`
is:

    x -> expr.1
    return(expr.1?) -> stmt
    y -> expr.2
    print(expr.2+) -> line
    accept [stmt, line]

The numbers count from 1, and skip any that would make a name which either set already uses. If one
set has an `expr.1`, perhaps from an earlier union, the two states named `expr` become `expr.2` and
`expr.3`. A name that needs quotes has its number inside them, as in `"a b.1"`.

`trimmed` keeps the names of the states that stay. An intersection, a difference or a complement
names its states `q0`, `q1` and so on.

## Extensions
Marks can't say that `a` and `b` come in turn, so there's one more form of rule. An *extension* has
`@` and a state in place of its symbol:

    k -> key
    v -> value
    map -> pairs
    @pairs(key, value) -> pairs
    accept [pairs]

`@q(key, value) -> r` says that a node which could have the state `q` can have `r` once it's given
two more children, a `key` and a `value`. It's still one node, with the same symbol, so this set has
`map`, `map(k, v)`, `map(k, v, k, v)` and so on. An extension's children may have marks, and `@q -> r`
adds none, so any node that can have `q` can have `r`. Without text, write
`Rule { symbol: "q", extends: true, children, state }`.

If either set has a rule that isn't plain once it's trimmed, as an alphabet's `or_more` does, then an
intersection, a difference or a complement is listed as leaves, and extensions that add at most one
child. Those rules and their states count against its limits, so allow for each kind of partly built
node. `a -> p  f(p*) -> s  accept [s]` intersected with itself is:

    a -> q0
    f -> q1
    @q0 -> q2
    @q1 -> q3
    @q1(q2) -> q1
    accept [q3]

A rule whose state is extended gives a symbol with `or_more`. So that set's symbols are `a` and `f`
with any number of children, which covers more than its trees use. Its complement within them accepts
`a(a)`, which the first set's complement within its own symbols rejects.

## Time and memory
A budget counts states and rules, and not time or memory. On one core, sets of 100,000 rules usually
take 0.1 to 0.5 s for each operation, and a node with 500,000 children is checked in 0.04 s, but
these can cost far more:
- **A large set with any marks or extensions.** All of its rules are then taken one child at a time,
  which takes about 2 to 10 times as long. Comparing two sets of 200,000 rules can take over 1 GB.
- **A search that can drop few trees.** If a symbol has two or more children, time grows with the
  square of the states found, or worse. One such set of about 100 rules takes 5 s.
- **A search with many operators that can each tell many trees apart.** N kinds of literal and N
  operators that take any of them are quick: 0.4 s for 25,000 of each. But if a rule for each kind
  applies to every operator, all the pairs are tried, which takes 20 s for 5,000 of each. They may
  also be if each literal has more than 64 states.
- **Many different nodes that each fit many rules.** Checking 20,000 nodes takes 6 s if each fits
  20,000 rules, and no two fit just the same ones.
- **A rule with thousands of optional children.** Checking a node that has them all takes 0.2 s for
  3,000 and 2 s for 10,000. Below about 2,800, more such nodes in the tree cost little.
- **Many different trees that each have many states.** Each distinct set of states is stored once,
  at 8 bytes a state. So even `accepts` takes 2 GB for 20,000 sets of about 10,000 states.
- **An intersection of many rules that match until a later child.** Each such pair is stored, but
  doesn't count unless it makes a rule. Two sets of 9,000 rules can take 0.9 GB for 9,000 states.
- **An alphabet with a huge arity,** since `all_trees` and `complement` first write a rule with that
  many children. A complement within the `symbols()` of a rule with 5,000 optional children takes
  3.4 GB, even with limits of 10.
- **A smallest example whose subtrees have many states.** `smallest_example` takes no budget. It takes
  3.5 GB on a chain of 25,000 states whose first has a loop.
- **The children of a tree with many repeats.** `children()` copies each child. That takes 1.7 GB for
  5,000 repeats of a subtree with 5,000 different leaves.

An intersection isn't trimmed, and has a state for each pair of states that some tree has. Take
`x -> expr`, `accept [expr]`, and these rules for each n below 1,500:

    reg -> reg{n}
    imm -> imm{n}
    add(reg{n}, imm{n}) -> address{n}
    op{n}(address{n}, expr) -> expr

That's only 6,001 rules, but its intersection with itself has 6,750,001 states, of which 4,501 are
useful. If the budget allows it, that takes 4 s and 1.7 GB. Subtracting `a.difference(b, …)` from `a`
gives the same trees as `a.intersection(b, …)`, and can need far fewer states on sets like this one.
Here it needs 4,501. On other sets it can need far more than the intersection does.

## Working on the package
tree_automata.stet lists the public types, and src/automaton.stet is the place to start reading. The
lemmas are in src/proofs/, the tests are in tests/, and the scripts that time large inputs are in
test/. NOTES.md has the rules that must always hold. A change has to pass `stet prove --thorough` and
then `stet test --thorough --scripts`.
