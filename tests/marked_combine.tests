import random
import tree_automata { Automaton, OverBudget, Symbol, Tree }
import ./helpers { limit, listing_of, plenty }
import ./marked_model { any_order, doubled, large_difference_seed, statements, widest, written_out }

// Checks a set that's made from two random ones, and what it lists and prints, on every small tree.
fn expect_logic(
  seed: u64,
  combine: fn(Automaton, Automaton) -> Automaton fails OverBudget,
  logic: fn(Bool, Bool) -> Bool,
) {
  var rng = random.new(seed)
  (left, right) = marked_model.random_pair(edit rng)
  (first, second) = (written_out(left, widest), written_out(right, widest))
  combined = combine(left.automaton(), right.automaton())
  copies = [combined, listing_of(combined).automaton(), Automaton.parse("{combined.trimmed()}")]
  for term in marked_model.small_terms() {
    (tree, expected) = (term.tree(), logic(first.accepts(term), second.accepts(term)))
    for set in copies { expect set.accepts(tree) == expected }
  }

  expect combined.check_inclusion(Automaton.all_trees(combined.symbols()), limit) == :holds
}

test "a union of marked sets has the trees that are in either" (seed: u64) {
  expect_logic(seed, (a, b) => a.union(b), (a, b) => a or b)
}

test "a difference of marked sets has the trees that are only in the first" (seed: u64) {
  expect_logic(seed, (a, b) => a.difference(b, plenty, plenty), (a, b) => a and not b)
}

test "a difference of marked sets has the right trees where it needs 119,000 rules" {
  set_time_limit(120s)
  expect_logic(
    large_difference_seed,
    (a, b) => a.difference(b, plenty, plenty),
    (a, b) => a and not b,
  )
}

test "a complement within any number of children has the trees that aren't in the set" (seed: u64) {
  alphabet = marked_model.names.map(name => Symbol { name, arity: 0, or_more: true })
  expect_logic(seed, (a, _) => a.complement(alphabet, plenty, plenty), (a, _) => not a)
}

test "a difference that marks can't describe is listed with extensions" {
  (whole, part) = (Automaton.parse(any_order), Automaton.parse(doubled))
  rest = whole.difference(part, limit, limit)
  for text in ["f", "f(b)", "f(a{", b, a".repeat(500)})"] { expect rest.accepts(Tree.parse(text)) }
  expect not rest.accepts(Tree.parse("f(a, b, b)"))
  expect rest.intersection(part, limit, limit).smallest_example() is none
  expect whole.check_inclusion(rest.union(part), limit) == :holds

  reread = Automaton.parse("{rest}")
  expect rest.check_inclusion(reread, limit) == :holds
  expect reread.check_inclusion(rest, limit) == :holds
}

test "a complement has only the numbers of children that its alphabet does" {
  set = Automaton.parse("a -> p  f(p+) -> p  accept [p]")
  leaf = Symbol { name: "a", arity: 0 }
  expect set.symbols() == [leaf, Symbol { name: "f", arity: 1, or_more: true }]
  expect set.complement(set.symbols(), limit, limit).smallest_example() is none

  wider = set.complement([leaf, Symbol { name: "f", arity: 0, or_more: true }], limit, limit)
  expect wider.smallest_example() == Tree.leaf("f")
  expect wider.accepts(Tree.parse("f(a, f, a)"))
  expect not wider.accepts(Tree.parse(each("f(a, a)", "a(f)")))
}

test "an intersection of marked sets has the trees that are in both" (seed: u64) {
  expect_logic(seed, (a, b) => a.intersection(b, plenty, plenty), (a, b) => a and b)
}

test "a list meets both plain and marked rules" {
  list = Automaton.parse("a -> p  f(p*) -> s  accept [s]")
  gapped = Automaton.parse("a -> p  f -> s  f(p*, p, p) -> s  accept [s]")
  both = list.intersection(gapped, limit, limit)
  expect both.smallest_example() == Tree.leaf("f")
  expect both.accepts(Tree.parse("f(a, a, a)")) and not both.accepts(Tree.parse("f(a)"))
}

test "an intersection of marked sets is listed as leaves and extensions" {
  list = Automaton.parse("a -> p  f(p*) -> s  accept [s]")
  both = list.intersection(list, 4, 5)
  expect "{both}" == """
    a -> q0
    f -> q1
    @q0 -> q2
    @q1 -> q3
    @q1(q2) -> q1
    accept [q3]
    """
  expect both.symbols() == [
    Symbol { name: "a", arity: 0, or_more: true },
    Symbol { name: "f", arity: 0, or_more: true },
  ]
}

test "two sets with the same trees can have different complements within their own symbols" {
  list = Automaton.parse("a -> p  f(p*) -> s  accept [s]")
  both = list.intersection(list, 4, 5)
  outside_list = list.complement(list.symbols(), 99, 99)
  outside_both = both.complement(both.symbols(), 99, 99)
  expect outside_list.accepts(Tree.parse("f(f)")) and outside_both.accepts(Tree.parse("f(f)"))
  expect outside_both.accepts(Tree.parse("a(a)")) and not outside_list.accepts(Tree.parse("a(a)"))
}

fn states_after_nine_intersections(call_rules: Str) -> Size {
  text = statements.replace("call(name, expr*) -> expr", call_rules).replace("stmt+", "stmt*")
  set = Automaton.parse(text)
  var both = copy set
  for _ in 0..9 {
    both = both.intersection(set, 1_000_000, 1_000_000).trimmed()
  }

  both.states().size
}

test "two optional children in a row double a set at each intersection, and plain rules don't" {
  plain = "call(name) -> expr  call(name, expr) -> expr  call(name, expr, expr) -> expr"
  expect states_after_nine_intersections("call(name, expr?, expr?) -> expr") == 2_568
  expect states_after_nine_intersections(plain) == 11
}

test "useless marked rules make no difference to a combined set" {
  text = each("a -> p  f(p, p) -> s  accept [s]", any_order)
  (set, other) = (Automaton.parse(text), Automaton.parse("a -> p  f(p, p) -> p  accept [p]"))
  padded = Automaton.parse("{text}  f(p*) -> stray  f(ghost+) -> s  @s(p) -> stray")
  expect "{padded.intersection(other, limit, limit)}" == "{set.intersection(other, limit, limit)}"
  expect "{padded.difference(other, limit, limit)}" == "{set.difference(other, limit, limit)}"
  expect "{other.difference(padded, limit, limit)}" == "{other.difference(set, limit, limit)}"
}

fn expect_operations_to_agree(seed: u64) {
  var rng = random.new(seed)
  grammars = marked_model.random_pair(edit rng)
  (left, right) = (grammars.0.automaton(), grammars.1.automaton())
  outside = left.difference(right, plenty, plenty)
  fewest = outside.smallest_example().map(tree => tree.node_count())
  match left.check_inclusion(right, plenty) {
    :holds => expect fewest is none
    :counterexample(tree) => expect fewest == tree.node_count()
  }

  expect outside.intersection(right, plenty, plenty).smallest_example() is none
  rejoined = outside.union(left.intersection(right, plenty, plenty))
  expect rejoined.check_inclusion(left, plenty) == :holds
  expect left.check_inclusion(rejoined, plenty) == :holds
}

test "the operations agree with each other on lists of every length" (seed: u64) {
  expect_operations_to_agree(seed)
}

test "the operations agree where a difference has 35,000 rules, and its intersection 166,000" {
  set_time_limit(120s)
  expect_operations_to_agree(8194)
}
