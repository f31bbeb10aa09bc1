import random
import tree_automata { Automaton, Tree }
import ./helpers { listing_of, plenty }
import ./model { Term }

test "a counterexample may use a symbol that the second set has never heard of" {
  parsed = Automaton.parse("x -> e  add(e, e) -> e  neg(e) -> e  accept [e]")
  core = Automaton.parse("x -> e  add(e, e) -> e  accept [e]")
  expect core.check_inclusion(parsed, plenty) == :holds
  expect parsed.check_inclusion(core, plenty) == :counterexample(Tree.parse("neg(x)"))
}

test "inclusion holds when no one rule of the second set covers the first's" {
  pairs = Automaton.parse("a -> leaf  b -> leaf  f(leaf, leaf) -> top  accept [top]")
  cases = "a -> a  b -> b  f(a, a) -> same  f(b, b) -> same  f(a, b) -> mixed  accept [same, mixed]"
  expect pairs.check_inclusion(Automaton.parse("{cases} f(b, a) -> mixed"), plenty) == :holds
  expect pairs.check_inclusion(Automaton.parse(cases), plenty)
    == :counterexample(Tree.parse("f(b, a)"))
}

test "the empty set is in every set, and has nothing else in it" {
  empty = Automaton.parse("f(p) -> p  accept [p]")
  leaf = Automaton.parse("a -> p  accept [p]")
  expect empty.check_inclusion(each(empty, leaf), 0) == :holds
  expect leaf.check_inclusion(empty, 1) == :counterexample(Tree.leaf("a"))
}

test "the answer is the model's, with a counterexample that's as small" (seed: u64) {
  var rng = random.new(seed)
  (left, right) = model.random_pair(edit rng)
  match left.automaton().check_inclusion(right.automaton(), plenty) {
    :holds => expect model.smallest_outside(left, right) is none
    :counterexample(tree) => {
      term = Term.of(tree)
      expect left.accepts(term) and not right.accepts(term)
      expect model.smallest_outside(left, right) == term.node_count()
    }
  }
}

test "the counterexample is the smallest among close rivals" (seed: u64) {
  var rng = random.new(seed)
  for _ in 0..10 {
    whole = model.layered_grammar(edit rng)
    left = whole.automaton()
    right = Automaton(whole.rules.filter(_ => rng.below(8) > 0), whole.accepting)

    // A difference is proved to be exact, and doesn't use the search.
    outside = left.difference(right, plenty, plenty)
    fewest = listing_of(outside).fewest_nodes()
    match left.check_inclusion(right, plenty) {
      :holds => expect fewest is none
      :counterexample(tree) => expect fewest == Term.of(tree).node_count()
    }
  }
}
