import random
import tree_automata { Automaton, OverBudget, Symbol, Tree }
import ./helpers { limit, listing_of, plenty }
import ./marked_model { statements, widest, written_out }

const any_order = "a -> p  b -> p  f(p*) -> s  accept [s]"

const doubled =
  "a -> p  b -> p  a -> x  b -> y  f(p*, x, x, p*) -> s  f(p*, y, y, p*) -> s  accept [s]"

// Checks that a set is returned with its own counts as the limits, and not with one fewer.
fn expect_exact_budget(combine: fn(Size, Size) -> Automaton fails OverBudget) {
  full = combine(plenty, plenty)
  (states, rules) = (full.states().size, full.rules().size)
  expect Set.of(full.rules()).size == rules
  expect "{combine(states, rules)}" == "{full}"
  if rules == 0 { return }
  expect failure_of(() => combine(states - 1, rules)) == :states(states - 1)
  expect failure_of(() => combine(states, rules - 1)) == :rules(rules - 1)
}

fn failure_of(combine: fn() -> Automaton fails OverBudget) -> OverBudget? {
  _ = combine() catch e { return e }
  none
}

// Checks a set that's made from two random ones, and what it lists and prints, on every small tree.
fn expect_logic(
  seed: u64,
  combine: fn(Automaton, Automaton, Size, Size) -> Automaton fails OverBudget,
  logic: fn(Bool, Bool) -> Bool,
  has_budget: Bool = true,
) {
  var rng = random.new(seed)
  (left, right) = marked_model.random_pair(edit rng)
  (first, second) = (written_out(left, widest), written_out(right, widest))
  combined = combine(left.automaton(), right.automaton(), plenty, plenty)
  copies = [combined, listing_of(combined).automaton(), Automaton.parse("{combined.trimmed()}")]
  for term in marked_model.small_terms() {
    (tree, expected) = (term.tree(), logic(first.accepts(term), second.accepts(term)))
    for set in copies { expect set.accepts(tree) == expected }
  }

  expect combined.check_inclusion(Automaton.all_trees(combined.symbols()), limit) == :holds
  if has_budget {
    expect_exact_budget(
      (states, rules) => combine(left.automaton(), right.automaton(), states, rules)
    )
  }
}

test "a union of marked sets has the trees that are in either" (seed: u64) {
  expect_logic(seed, (a, b, _, _) => a.union(b), (a, b) => a or b, has_budget: false)
}

test "a difference of marked sets has the trees that are only in the first" (seed: u64) {
  expect_logic(seed, (a, b, states, rules) => a.difference(b, states, rules), (a, b) => a and not b)
}

test "a difference of marked sets has the right trees where it needs 119,000 rules" {
  set_time_limit(120s)
  expect_logic(
    16212103289405242885,
    (a, b, states, rules) => a.difference(b, states, rules),
    (a, b) => a and not b,
  )
}

test "a complement within any number of children has the trees that aren't in the set" (seed: u64) {
  alphabet = marked_model.names.map(name => Symbol { name, arity: 0, or_more: true })
  expect_logic(
    seed,
    (a, _, states, rules) => a.complement(alphabet, states, rules),
    (a, _) => not a,
  )
}

test "a difference that marks can't describe is listed with extensions" {
  (whole, part) = (Automaton.parse(any_order), Automaton.parse(doubled))
  rest = whole.difference(part, limit, limit)
  for text in ["f", "f(b)", "f(a{", b, a".repeat(500)})"] { expect rest.accepts(Tree.parse(text)) }
  expect not rest.accepts(Tree.parse("f(a, b, b)"))
  expect rest.intersection(part, limit, limit).smallest_example() is none
  expect whole.check_inclusion(rest.union(part), limit) == :holds

  reread = Automaton.parse("{rest}")
  expect rest.check_inclusion(reread, limit) == :holds
  expect reread.check_inclusion(rest, limit) == :holds
  expect_exact_budget((states, rules) => whole.difference(part, states, rules))
}

test "a complement has only the numbers of children that its alphabet does" {
  set = Automaton.parse("a -> p  f(p+) -> p  accept [p]")
  leaf = Symbol { name: "a", arity: 0 }
  expect set.symbols() == [leaf, Symbol { name: "f", arity: 1, or_more: true }]
  expect set.complement(set.symbols(), limit, limit).smallest_example() is none

  wider = set.complement([leaf, Symbol { name: "f", arity: 0, or_more: true }], limit, limit)
  expect wider.smallest_example() == Tree.leaf("f")
  expect wider.accepts(Tree.parse("f(a, f, a)"))
  expect not wider.accepts(Tree.parse(each("f(a, a)", "a(f)")))
}

test "an intersection of marked sets has the trees that are in both" (seed: u64) {
  expect_logic(seed, (a, b, states, rules) => a.intersection(b, states, rules), (a, b) => a and b)
}

test "a list meets both plain and marked rules" {
  list = Automaton.parse("a -> p  f(p*) -> s  accept [s]")
  gapped = Automaton.parse("a -> p  f -> s  f(p*, p, p) -> s  accept [s]")
  both = list.intersection(gapped, limit, limit)
  expect both.smallest_example() == Tree.leaf("f")
  expect both.accepts(Tree.parse("f(a, a, a)")) and not both.accepts(Tree.parse("f(a)"))
}

test "an intersection of marked sets is listed as leaves and extensions" {
  list = Automaton.parse("a -> p  f(p*) -> s  accept [s]")
  both = list.intersection(list, 4, 5)
  expect "{both}" == """
    a -> q0
    f -> q1
    @q0 -> q2
    @q1 -> q3
    @q1(q2) -> q1
    accept [q3]
    """
  expect both.symbols() == [
    Symbol { name: "a", arity: 0, or_more: true },
    Symbol { name: "f", arity: 0, or_more: true },
  ]
}

test "two sets with the same trees can have different complements within their own symbols" {
  list = Automaton.parse("a -> p  f(p*) -> s  accept [s]")
  both = list.intersection(list, 4, 5)
  outside_list = list.complement(list.symbols(), 99, 99)
  outside_both = both.complement(both.symbols(), 99, 99)
  expect outside_list.accepts(Tree.parse("f(f)")) and outside_both.accepts(Tree.parse("f(f)"))
  expect outside_both.accepts(Tree.parse("a(a)")) and not outside_list.accepts(Tree.parse("a(a)"))
}

fn states_after_nine_intersections(call_rules: Str) -> Size {
  text = statements.replace("call(name, expr*) -> expr", call_rules).replace("stmt+", "stmt*")
  set = Automaton.parse(text)
  var both = copy set
  for _ in 0..9 {
    both = both.intersection(set, 1_000_000, 1_000_000).trimmed()
  }

  both.states().size
}

test "two optional children in a row double a set at each intersection, and plain rules don't" {
  plain = "call(name) -> expr  call(name, expr) -> expr  call(name, expr, expr) -> expr"
  expect states_after_nine_intersections("call(name, expr?, expr?) -> expr") == 2_568
  expect states_after_nine_intersections(plain) == 11
}

test "intersecting again and again doesn't multiply the ways to skip a child" {
  set = Automaton.parse(
    "n -> name  p -> param  t -> type  s -> stmt"
      + "  function(name, param*, type?, stmt*) -> item  accept [item]"
  )
  is_on_left = each(true, false)
  var both = copy set
  for _ in 0..20 {
    both = if is_on_left {
      both.intersection(set, 1_000, 1_000)
    } else {
      set.intersection(both, 1_000, 1_000)
    }
  }

  expect both.check_inclusion(set, limit) == :holds and set.check_inclusion(both, limit) == :holds
}

test "useless marked rules make no difference to a combined set" {
  text = each("a -> p  f(p, p) -> s  accept [s]", any_order)
  (set, other) = (Automaton.parse(text), Automaton.parse("a -> p  f(p, p) -> p  accept [p]"))
  padded = Automaton.parse("{text}  f(p*) -> stray  f(ghost+) -> s  @s(p) -> stray")
  expect "{padded.intersection(other, limit, limit)}" == "{set.intersection(other, limit, limit)}"
  expect "{padded.difference(other, limit, limit)}" == "{set.difference(other, limit, limit)}"
  expect "{other.difference(padded, limit, limit)}" == "{other.difference(set, limit, limit)}"
}

fn expect_operations_to_agree(seed: u64) {
  var rng = random.new(seed)
  grammars = marked_model.random_pair(edit rng)
  (left, right) = (grammars.0.automaton(), grammars.1.automaton())
  outside = left.difference(right, plenty, plenty)
  fewest = outside.smallest_example().map(tree => tree.node_count())
  match left.check_inclusion(right, plenty) {
    :holds => expect fewest is none
    :counterexample(tree) => expect fewest == tree.node_count()
  }

  expect outside.intersection(right, plenty, plenty).smallest_example() is none
  rejoined = outside.union(left.intersection(right, plenty, plenty))
  expect rejoined.check_inclusion(left, plenty) == :holds
  expect left.check_inclusion(rejoined, plenty) == :holds
}

test "the operations agree with each other on lists of every length" (seed: u64) {
  expect_operations_to_agree(seed)
}

test "the operations agree where a difference has 35,000 rules, and its intersection 166,000" {
  set_time_limit(120s)
  expect_operations_to_agree(8194)
}

test "one marked rule doesn't make a state of each plain rule beside it" {
  var text = "one -> 1  list(0*) -> 0  accept [0]"
  for a in 0..20 {
    for b in 0..20 { text.add(" add({a}, {b}) -> {(a + b) % 20}") }
  }

  sums = Automaton.parse(text)
  expect sums.intersection(sums, 100, 500).accepts(Tree.parse("list(list, list)"))
  expect sums.difference(sums, 100, 500).smallest_example() is none
}
