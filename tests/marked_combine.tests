import random
import tree_automata { Automaton, OverBudget, Symbol, Tree }
import ./marked_model { listing_of, widest, written_out }

const limit = 100_000
const any_order = "a -> p  b -> p  f(p*) -> s  accept [s]"

const doubled =
  "a -> p  b -> p  a -> x  b -> y  f(p*, x, x, p*) -> s  f(p*, y, y, p*) -> s  accept [s]"

// Checks that a set is returned with its own counts as the limits, and not with one fewer.
fn expect_exact_budget(combine: fn(Size, Size) -> Automaton fails OverBudget) {
  full = combine(limit, limit)
  (states, rules) = (full.states().size, full.rules().size)
  expect Set.of(full.rules()).size == rules
  expect "{combine(states, rules)}" == "{full}"
  if rules == 0 { return }
  expect failure_of(() => combine(states - 1, rules)) == :states(states - 1)
  expect failure_of(() => combine(states, rules - 1)) == :rules(rules - 1)
}

fn failure_of(combine: fn() -> Automaton fails OverBudget) -> OverBudget? {
  _ = combine() catch e { return e }
  none
}

// Checks a set that's made from two random ones, and what it lists and prints, on every small tree.
fn expect_logic(
  seed: u64,
  combine: fn(Automaton, Automaton, Size, Size) -> Automaton fails OverBudget,
  logic: fn(Bool, Bool) -> Bool,
  has_budget: Bool = true,
) {
  var rng = random.new(seed)
  (left, right) = marked_model.random_pair(edit rng)
  (first, second) = (written_out(left, widest), written_out(right, widest))
  combined = combine(left.automaton(), right.automaton(), limit, limit)
  copies = [combined, listing_of(combined).automaton(), Automaton.parse("{combined.trimmed()}")]
  for term in marked_model.small_terms() {
    (tree, expected) = (term.tree(), logic(first.accepts(term), second.accepts(term)))
    for set in copies { expect set.accepts(tree) == expected }
  }

  expect combined.check_inclusion(Automaton.all_trees(combined.symbols()), limit) == :holds
  if has_budget {
    expect_exact_budget(
      (states, rules) => combine(left.automaton(), right.automaton(), states, rules)
    )
  }
}

test "a union of marked sets has the trees that are in either" (seed: u64) {
  expect_logic(seed, (a, b, _, _) => a.union(b), (a, b) => a or b, has_budget: false)
}

test "a difference of marked sets has the trees that are only in the first" (seed: u64) {
  expect_logic(seed, (a, b, states, rules) => a.difference(b, states, rules), (a, b) => a and not b)
}

test "a complement within any number of children has the trees that aren't in the set" (seed: u64) {
  alphabet = marked_model.names.map(name => Symbol { name, arity: 0, or_more: true })
  expect_logic(
    seed,
    (a, _, states, rules) => a.complement(alphabet, states, rules),
    (a, _) => not a,
  )
}

test "a difference that marks can't describe is listed with extensions" {
  (whole, part) = (Automaton.parse(any_order), Automaton.parse(doubled))
  rest = whole.difference(part, limit, limit)
  for text in ["f", "f(b)", "f(a{", b, a".repeat(500)})"] { expect rest.accepts(Tree.parse(text)) }
  expect not rest.accepts(Tree.parse("f(a, b, b)"))
  expect whole.check_inclusion(rest.union(part), limit) == :holds

  reread = Automaton.parse("{rest}")
  expect rest.check_inclusion(reread, limit) == :holds
  expect reread.check_inclusion(rest, limit) == :holds
  expect_exact_budget((states, rules) => whole.difference(part, states, rules))
}

test "a complement has only the numbers of children that its alphabet does" {
  set = Automaton.parse("a -> p  f(p+) -> p  accept [p]")
  leaf = Symbol { name: "a", arity: 0 }
  expect set.symbols() == [leaf, Symbol { name: "f", arity: 1, or_more: true }]
  expect set.complement(set.symbols(), limit, limit).smallest_example() is none

  wider = set.complement([leaf, Symbol { name: "f", arity: 0, or_more: true }], limit, limit)
  expect wider.smallest_example() == Tree.leaf("f")
  expect wider.accepts(Tree.parse("f(a, f, a)"))
  expect not wider.accepts(Tree.parse(each("f(a, a)", "a(f)")))
}
