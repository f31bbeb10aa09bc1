import random
import tree_automata { Automaton }
import ./model

test "each kind of useless state is removed" {
  set = Automaton.parse("""
    a -> leaf
    f(leaf) -> top
    f(endless) -> endless    # no tree has this state
    b -> stray               # it never leads to the top
    c -> sibling             # it would lead there only beside an impossible tree
    g(sibling, endless) -> top
    accept [top, tpo]
    """)

  expect set.useless_states() == ["endless", "stray", "sibling", "tpo"]
  expect "{set.trimmed()}" == "a -> leaf\nf(leaf) -> top\naccept [top]"
}

test "nothing is left of an empty set" {
  trimmed = Automaton.parse(each("a -> p  accept []", "f(p) -> p  accept [p]")).trimmed()
  expect trimmed.states().is_empty() and trimmed.rules().is_empty()
}

test "trimming keeps just the useful states, and the same trees" (seed: u64) {
  var rng = random.new(seed)
  grammar = model.random_grammar(edit rng)
  set = grammar.automaton()
  trimmed = set.trimmed()
  expect Set.of(trimmed.states()) == grammar.useful()
  expect Set.of(set.useless_states()) == Set.of(set.states()).difference(grammar.useful())
  expect trimmed.useless_states().is_empty()
  for term in model.terms_up_to(5) { expect trimmed.accepts(term.tree()) == grammar.accepts(term) }
}
