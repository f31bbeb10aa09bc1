// Times each operation on large sets that have marks or extensions, and on long lists of children.

import random
import tasks
import tree_automata { Automaton, Node, Tree }
import ./patterns { numbered, repeated }
import ./timing { plenty, tight_limits, timed }

// Returns a node whose children are leaves, which take these symbols in turn.
fn row(symbol: Str, leaves: [Text], length: Size) -> Tree {
  children = List.filled_by(length, i => Size(i % leaves.size))
  Tree.of_nodes(leaves.map(leaf => Node { symbol: leaf }) + [Node { symbol, children }])
}

fn long_blocks(length: Size) {
  set = Automaton.parse(
    "x -> expr  f -> name  call(name, expr*) -> expr  return(expr?) -> stmt"
      + "  block(stmt+) -> stmt  accept [stmt]"
  )
  timed("a long block", () => set.accepts(row("block", ["return"], length)), tight_limits)
}

fn combined_with_itself(title: Str, set: Automaton, limit: Size) {
  timed("{title}: yes", () => set.check_inclusion(set, limit) == :holds, tight_limits)
  timed(
    "{title}: intersection",
    () => set.intersection(set, limit, limit).smallest_example() is not none,
  )
  timed("{title}: difference", () => set.difference(set, limit, limit).smallest_example() is none)
}

fn many_optional_children(count: Size) {
  leaves = repeated("a% -> p%", count)
  children = numbered("p%?", count).join(", ")
  set = Automaton.parse("{leaves}  f({children}) -> s  accept [s]")
  timed("{count} optional children: trees", () => {
    set.accepts(Tree.parse("f(a3, a39)")) and not set.accepts(Tree.parse("f(a39, a3)"))
  }, tight_limits)

  combined_with_itself("{count} optional children", set, max(100_000, 4 * count * count))
}

fn many_lists(count: Size) {
  set = Automaton.parse("a -> p  b -> q  f({"p*, ".repeat(count)}q) -> s  accept [s]")
  timed("{count} lists: trees", () => {
    not set.accepts(row("f", ["a"], 10_000))
      and set.accepts(Tree.parse("f({"a, ".repeat(10_000)}b)"))
  }, tight_limits)

  combined_with_itself("{count} lists", set, max(100_000, 6 * count * count))
}

// Each symbol has a list of its own, but all make one kind of tree, or the work would be squared.
fn many_marked_rules(count: Size) {
  marked = Automaton.parse(repeated("f%(e*) -> e", count) + " accept [e]")
  leaves = Automaton.parse(repeated("f% -> e", count) + " accept [e]")
  combined_with_itself("many marked rules", marked, 4 * count)
  timed("many marked rules: plain", () => leaves.check_inclusion(marked, 4 * count) == :holds)
  timed(
    "many marked rules: complement",
    () => marked.complement(marked.symbols(), 4 * count, 4 * count).smallest_example() is none,
  )
}

// Each shorter list is a whole tree too, which the search finds first.
fn long_counterexample(length: Size) {
  text = "a -> p  f -> 0  accept [{numbered("%", length + 1).join(", ")}] "
    + repeated("@%(p) -> ^", length - 1)
  (shorter, longer) =
    (Automaton.parse(text), Automaton.parse("{text} @{length - 1}(p) -> {length}"))
  timed(
    "a long counterexample",
    () => longer.check_inclusion(shorter, plenty) == :counterexample(row("f", ["a"], length)),
  )
}

// The node has a new set of states after each child, and keeping them all would take 200 MB.
fn distant_child(length: Size) {
  var rng = random.new(1)
  set = Automaton.parse("a -> p  b -> p  a -> x  f(p*, x{", p".repeat(250)}) -> s  accept [s]")
  children = List.filled_by(length, _ => Size(rng.below(2)))
  tree = Tree.of_nodes([Node { symbol: "a" }, Node { symbol: "b" }, Node { symbol: "f", children }])
  timed("a distant child", () => set.accepts(tree) == (children[length - 251] == 0), tasks.Limits {
    cpu: :total(20s),
    memory: 100_000_000,
  })
}

fn main() {
  long_blocks(500_000)
  for count in [40, 300] {
    many_optional_children(count)
    many_lists(count)
  }

  many_marked_rules(50_000)
  long_counterexample(50_000)
  distant_child(200_000)
}
