import random
import tree_automata { Automaton, Tree }
import ./helpers { limit }
import ./marked_model { statements, widest, written_out }
import ./model { Grammar, Term }

test "a list is longer than any number of optional children" {
  lists = Automaton.parse(statements)
  six = Automaton.parse(statements.replace(", expr*", ", expr?".repeat(6)))
  expect lists.smallest_example() == Tree.leaf("return")
  expect six.check_inclusion(lists, limit) == :holds
  expect lists.check_inclusion(six, limit)
    == :counterexample(Tree.parse("return(call(f, x, x, x, x, x, x, x))"))
  expect lists.check_inclusion(six, 1) fails :states(1)
}

test "marked and plain rules may cover a list between them" {
  list = Automaton.parse("a -> p  f(p*) -> s  accept [s]")
  gapped = "a -> p  f -> s  f(p*, p, p) -> s  accept [s]"
  pieces = Automaton.parse("{gapped}  f(p) -> s")
  expect list.check_inclusion(pieces, limit) == :holds
  expect pieces.check_inclusion(list, limit) == :holds
  expect list.check_inclusion(Automaton.parse(gapped), limit) == :counterexample(Tree.parse("f(a)"))
}

test "only a tree's own nodes count toward its size" {
  set = Automaton.parse("a -> p  g(p) -> s  f(p?, p*, p?) -> r  @r -> q  @q -> s  accept [s]")
  expect set.smallest_example() == Tree.leaf("f")
}

// Checks a tree that was found to be only in `left`, or that none was, against every small tree.
fn expect_smallest(found: Tree?, left: Grammar, right: Grammar) {
  longest = found.map(tree => tree.nodes.map(node => node.children.size).max() else 0) else 0
  (first, second) =
    (written_out(left, max(longest, widest)), written_out(right, max(longest, widest)))
  terms = marked_model.small_terms()
  smallest = terms.first_where(term => first.accepts(term) and not second.accepts(term))
  if found is some(tree) {
    expect first.accepts(Term.of(tree)) and not second.accepts(Term.of(tree))
  }

  if smallest is some(term) {
    expect found.map(tree => Term.of(tree).node_count()) == term.node_count()
  }
}

test "examples and counterexamples are smallest ones for the written-out rules" (seed: u64) {
  var rng = random.new(seed)
  (left, right) = marked_model.random_pair(edit rng)
  expect_smallest(left.automaton().smallest_example(), left, Grammar { rules: [], accepting: [] })
  match left.automaton().check_inclusion(right.automaton(), limit) {
    :holds => expect_smallest(none, left, right)
    :counterexample(tree) => expect_smallest(tree, left, right)
  }
}
