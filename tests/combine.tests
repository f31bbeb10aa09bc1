import random
import tree_automata { Automaton, OverBudget, Symbol, Tree }
import ./helpers { listing_of, plenty }
import ./model

// Checks a set that's made from two random ones, on every small tree.
fn expect_logic(
  seed: u64,
  combine: fn(Automaton, Automaton) -> Automaton fails OverBudget,
  logic: fn(Bool, Bool) -> Bool,
) {
  var rng = random.new(seed)
  left = model.random_grammar(edit rng)
  right = model.random_grammar(edit rng)
  combined = combine(left.automaton(), right.automaton())
  listed = listing_of(combined)
  expect Set.of(listed.rules).size == listed.rules.size
  for term in model.terms_up_to(5) {
    expected = logic(left.accepts(term), right.accepts(term))
    expect combined.accepts(term.tree()) == expected
    expect listed.accepts(term) == expected
  }
}

test "a union doesn't mix up states that have the same name" {
  only_a = Automaton.parse("a -> p  f(p, p) -> p  accept [p]")
  only_b = Automaton.parse("b -> p  f(p, p) -> p  accept [p]")
  either = only_a.union(only_b)
  expect either.accepts(Tree.parse(each("f(a, a)", "f(b, b)")))
  expect not either.accepts(Tree.parse("f(a, b)"))
}

test "a union has the trees that are in either set" (seed: u64) {
  expect_logic(seed, (left, right) => left.union(right), (left, right) => left or right)
}

test "an intersection has the trees that are in both sets" (seed: u64) {
  expect_logic(
    seed,
    (left, right) => left.intersection(right, plenty, plenty),
    (left, right) => left and right,
  )
}

// The numbers `z`, `s(z)` and so on that are multiples of `period`.
fn multiples(period: Int) -> Automaton {
  var text = "z -> 0  accept [0]"
  for n in 0..period { text.add(" s({n}) -> {(n + 1) % period}") }
  Automaton.parse(text)
}

fn number(n: Size) -> Tree { Tree.parse("s(".repeat(n) + "z" + ")".repeat(n)) }

test "an intersection has only the pairs of states that a tree can have" {
  both = multiples(4).intersection(multiples(6), plenty, plenty)
  expect both.states().size == 12 and both.rules().size == 13
  for n in 0..40 { expect both.accepts(number(n)) == (n % 12 == 0) }
}

test "an intersection lists its rules and names its states breadth first" {
  left = Automaton.parse("f(p, q) -> p  g(p) -> q  a -> p  b -> q  accept [p]")
  right =
    Automaton.parse("b -> s  a -> r  a -> s  g(r) -> r  f(r, s) -> s  f(s, r) -> r  accept [r]")
  expect "{left.intersection(right, each(4, plenty), each(6, plenty))}" == """
    a -> q0
    a -> q1
    b -> q2
    g(q0) -> q3
    f(q0, q2) -> q1
    f(q1, q3) -> q0
    accept [q0]
    """
}

test "a large intersection or difference names each state after its position, and reads back" {
  (long, even) = (multiples(1_200), multiples(2))
  combined = each(long.intersection(even, plenty, plenty), even.difference(long, plenty, plenty))
  expect combined.states().size >= 1_200
  for position, name in combined.states() { expect name == "q{position}" }
  expect Automaton.parse("{combined}").states().size == combined.states().size
}

test "a large union numbers just the names that both sets use, and reads back" {
  either = multiples(1_200).union(multiples(2))
  expect either.states() == ["0.1", "1.1"] + List.filled_by(1_198, n => "{n + 2}") + ["0.2", "1.2"]
  expect Automaton.parse("{either}").states() == either.states()
}

test "a difference has the trees that are only in the first set" (seed: u64) {
  expect_logic(
    seed,
    (left, right) => left.difference(right, plenty, plenty),
    (left, right) => left and not right,
  )
}

test "subtracting a difference leaves the trees that are in both sets" (seed: u64) {
  var rng = random.new(seed)
  (left, right) = (model.random_grammar(edit rng), model.random_grammar(edit rng))
  outside = left.automaton().difference(right.automaton(), plenty, plenty)

  // A few pairs make hundreds of states here, and so over a million rules with three children.
  both = left.automaton().difference(outside, plenty, 50_000) catch e {
    expect e == :rules(50_000)
    return
  }

  for term in model.terms_up_to(5) {
    expect both.accepts(term.tree()) == (left.accepts(term) and right.accepts(term))
  }
}

test "a complement has the trees that aren't in the set" (seed: u64) {
  alphabet = model.symbols.map(((name, arity)) => Symbol { name, arity })
  expect_logic(seed, (left, _) => left.complement(alphabet, plenty, plenty), (left, _) => not left)
}

test "a complement has only trees made of its alphabet" {
  even = multiples(2)
  odd = even.complement(even.symbols(), plenty, plenty)
  expect odd.accepts(number(3)) and not odd.accepts(number(4))
  expect not odd.accepts(Tree.parse("s(x)"))

  wider = even.complement(even.symbols() + [Symbol { name: "x", arity: 0 }], plenty, plenty)
  expect wider.accepts(Tree.parse(each("x", "s(x)", "s(s(x))", "s(z)")))
  expect even.complement([], 0, 0).smallest_example() is none
}

test "the operations agree with each other on trees of every size" (seed: u64) {
  set_time_limit(120s)
  var rng = random.new(seed)
  grammars = model.random_pair(edit rng)
  (left, right) = (grammars.0.automaton(), grammars.1.automaton())
  outside = left.difference(right, plenty, plenty)
  expect outside.smallest_example().map(tree => model.Term.of(tree).node_count())
    == model.smallest_outside(grammars.0, grammars.1)
  expect outside.intersection(right, plenty, plenty).smallest_example() is none

  rejoined = outside.union(left.intersection(right, plenty, plenty))
  expect rejoined.check_inclusion(left, plenty) == :holds
  expect left.check_inclusion(rejoined, plenty) == :holds
}
