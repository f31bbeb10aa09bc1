import random
import tree_automata { Automaton, Mark, Rule }
import ./marked_model { widest, written_out }
import ./model

test "each kind of useless state is removed" {
  set = Automaton.parse("""
    a -> leaf
    f(leaf) -> top
    f(endless) -> endless    # no tree has this state
    b -> stray               # it never leads to the top
    c -> sibling             # it would lead there only beside an impossible tree
    g(sibling, endless) -> top
    accept [top, tpo]
    """)

  expect set.useless_states() == ["endless", "stray", "sibling", "tpo"]
  expect "{set.trimmed()}" == "a -> leaf\nf(leaf) -> top\naccept [top]"
}

test "nothing is left of an empty set" {
  trimmed = Automaton.parse(each("a -> p  accept []", "f(p) -> p  accept [p]")).trimmed()
  expect trimmed.states().is_empty() and trimmed.rules().is_empty()
}

test "a misspelled accepting state makes an empty set, and shows up as useless" {
  set = Automaton.parse("a -> stmt  accept [stmnt]")
  expect set.smallest_example() is none
  expect set.check_inclusion(Automaton.parse("accept []"), 0) == :holds
  expect set.useless_states() == ["stmt", "stmnt"]
}

test "trimming keeps just the useful states, and the same trees" (seed: u64) {
  var rng = random.new(seed)
  grammar = model.random_grammar(edit rng)
  set = grammar.automaton()
  trimmed = set.trimmed()
  expect Set.of(trimmed.states()) == grammar.useful()
  expect Set.of(set.useless_states()) == Set.of(set.states()).difference(grammar.useful())
  expect trimmed.useless_states().is_empty()
  for term in model.terms_up_to(5) { expect trimmed.accepts(term.tree()) == grammar.accepts(term) }
}

test "a child that may be absent is dropped if no tree can have its state" {
  set = Automaton.parse(
    "a -> p  f(p+, ghost*) -> s  f(p+) -> s  g(ghost+) -> s  h(ghost?) -> s  accept [s]"
  )
  expect set.useless_states() == ["ghost"]
  expect "{set.trimmed()}" == "a -> p\nf(p+) -> s\nh -> s\naccept [s]"
}

test "an extension needs and uses the state that it extends" {
  set = Automaton.parse(
    "a -> p  b -> q  f -> r  @r(p?) -> s  @ghost(q) -> s  @s(p) -> t  accept [s]"
  )
  expect set.useless_states() == ["q", "ghost", "t"]
  expect "{set.trimmed()}" == "a -> p\nf -> r\n@r(p?) -> s\naccept [s]"
}

test "trimming a marked set keeps just the useful states, and the same trees" (seed: u64) {
  var rng = random.new(seed)
  grammar = marked_model.random_grammar(edit rng)
  (set, plain) = (grammar.automaton(), written_out(grammar, widest))
  trimmed = set.trimmed()
  expect trimmed.useless_states().is_empty()
  expect Set.of(trimmed.rules()).size == trimmed.rules().size
  expect set.useless_states() == set.states().filter(state => not trimmed.states().has(state))
  for term in marked_model.small_terms() {
    expect trimmed.accepts(term.tree()) == plain.accepts(term)
  }

  // Written out, an extension no longer names the state that it extends. As a child, it does.
  as_children = model.Grammar {
    ..grammar,
    rules: grammar.rules.map(rule => with_extended_as_child(rule)),
  }

  expect Set.of(trimmed.states()) == written_out(as_children, widest).useful()
}

fn with_extended_as_child(rule: Rule) -> Rule {
  if not rule.extends { return rule }
  Rule {
    ..rule,
    children: [rule.symbol] + rule.children,
    marks: [Mark.one] + rule.marks,
    extends: false,
  }
}
