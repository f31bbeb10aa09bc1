import big
import random
import tree_automata { Automaton, Tree }
import ./model { Grammar, Term }

test "the smallest example has the fewest nodes, even if another is shallower" {
  set = Automaton.parse("""
    a -> leaf
    wide(leaf, leaf, leaf) -> top
    s(leaf) -> middle
    s(middle) -> top
    accept [top]
    """)

  expect set.smallest_example() == Tree.parse("s(s(a))")
}

test "the smallest example has the fewest nodes, even if another is narrower" {
  set = Automaton.parse("""
    a -> l  s(l) -> 1  s(1) -> 2  s(2) -> 3  s(3) -> top
    wide(l, l, l) -> top
    accept [top]
    """)

  smallest = Tree.parse("wide(a, a, a)")
  expect set.smallest_example() == smallest
  expect set.check_inclusion(Automaton([], []), 100) == :counterexample(smallest)
}

test "a smaller tree replaces a larger one that was found first" {
  // The pair has 7 nodes, and is found from parts of 4 and 3. The other has 6, from a child of 5.
  set = Automaton.parse("""
    z -> 1  s(1) -> 2  s(2) -> 3  s(3) -> 4  s(4) -> 5
    pair(3, 3) -> top
    single(5) -> top
    accept [top]
    """)

  smallest = Tree.parse("single(s(s(s(s(z)))))")
  expect set.smallest_example() == smallest
  expect set.check_inclusion(Automaton([], []), 100) == :counterexample(smallest)
}

test "an empty set has no example" {
  text = each("accept []", "a -> p  accept []", "f(p) -> p  accept [p]")
  expect Automaton.parse(text).smallest_example() is none
}

test "examples that are too large for an Int are still compared exactly" {
  var text = "a -> 0  accept [top]"
  for level in 0..100 { text.add(" f({level}, {level}) -> {level + 1}") }
  endings = each("long(100, 0) -> top  short(100) -> top", "short(100) -> top  long(100, 0) -> top")
  set = Automaton.parse("{text} {endings}")
  example = set.smallest_example() else panic("the set isn't empty")
  expect example.symbol() == "short" and set.accepts(example)
  expect example.node_count() == big.Nat.from_u64(2).pow(101)
}

test "the example is in the set, and as small as the model's" (seed: u64) {
  var rng = random.new(seed)
  grammar = model.random_grammar(edit rng)
  example = grammar.automaton().smallest_example().map(tree => Term.of(tree))
  nothing = Grammar { rules: [], accepting: [] }
  expect example.map(term => term.node_count()) == model.smallest_outside(grammar, nothing)
  if example is some(term) { expect grammar.accepts(term) }
}

test "the example is the smallest among close rivals" (seed: u64) {
  var rng = random.new(seed)
  for _ in 0..10 {
    grammar = model.layered_grammar(edit rng)
    example = Term.of(grammar.automaton().smallest_example() else panic("the set isn't empty"))
    expect grammar.accepts(example) and grammar.fewest_nodes() == example.node_count()
  }
}
