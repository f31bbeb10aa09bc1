import random
import tree_automata { Automaton, Tree }
import ./model { Grammar, Term }

// Checks a set that's made from two random ones, on every small tree.
fn expect_logic(
  seed: u64,
  combine: fn(Automaton, Automaton) -> Automaton,
  logic: fn(Bool, Bool) -> Bool,
) {
  var rng = random.new(seed)
  left = model.random_grammar(edit rng)
  right = model.random_grammar(edit rng)
  combined = combine(left.automaton(), right.automaton())
  listed = Grammar { rules: combined.rules(), accepting: combined.accepting_states() }
  for term in model.terms_up_to(5) {
    expected = logic(left.accepts(term), right.accepts(term))
    expect combined.accepts(term.tree()) == expected
    expect listed.accepts(term) == expected
  }
}

test "a union doesn't mix up states that have the same name" {
  only_a = Automaton.parse("a -> p  f(p, p) -> p  accept [p]")
  only_b = Automaton.parse("b -> p  f(p, p) -> p  accept [p]")
  either = only_a.union(only_b)
  expect either.accepts(Tree.parse(each("f(a, a)", "f(b, b)")))
  expect not either.accepts(Tree.parse("f(a, b)"))
}

test "a union has the trees that are in either set" (seed: u64) {
  expect_logic(seed, (left, right) => left.union(right), (left, right) => left or right)
}

test "an intersection has the trees that are in both sets" (seed: u64) {
  expect_logic(seed, (left, right) => left.intersection(right), (left, right) => left and right)
}

// The numbers `z`, `s(z)` and so on that are multiples of `period`.
fn multiples(period: Int) -> Automaton {
  var text = "z -> 0  accept [0]"
  for n in 0..period { text.add(" s({n}) -> {(n + 1) % period}") }
  Automaton.parse(text)
}

fn number(n: Size) -> Tree { Tree.parse("s(".repeat(n) + "z" + ")".repeat(n)) }

test "an intersection has only the pairs of states that a tree can have" {
  both = multiples(4).intersection(multiples(6))
  expect both.states().size == 12 and both.rules().size == 13
  for n in 0..40 { expect both.accepts(number(n)) == (n % 12 == 0) }
}
