// What counts against a budget, and what doesn't.

import random
import tree_automata { Automaton, Inclusion, OverBudget, Symbol, Tree }
import ./helpers { limit, plenty }
import ./marked_model { any_order, doubled, large_difference_seed, statements }
import ./model

const numbers = "z -> n  s(n) -> n  accept [n]"

// Rules that never lead to an accepting root, or lead there only beside an impossible tree.
const stray = "z -> even  s(even) -> odd  s(odd) -> even"
const blocked = "{stray}  pair(odd, impossible) -> n"

// Returns the smallest budget that's enough, and checks that each smaller one names itself.
fn least_budget(attempt: fn(Size) fails OverBudget) -> Size {
  for budget in 0..plenty {
    attempt(budget) catch e {
      expect e == :states(budget)
      continue
    }

    return budget
  }

  panic("no budget was enough")
}

fn inclusion_cost(left: Automaton, right: Automaton) -> Size {
  least_budget(budget => { _ = left.check_inclusion(right, budget) })
}

// Checks that each small budget gives the full answer or runs out, and that more never hurts.
// Returns those that were enough.
fn budgets_that_answer(left: Automaton, right: Automaton, full_answer: Inclusion) -> List<Size> {
  var enough = List<Size>()
  for budget in 0..60 {
    answer = left.check_inclusion(right, budget) catch e {
      expect e == :states(budget) and enough.is_empty()
      continue
    }

    expect answer == full_answer
    enough.push(budget)
  }

  enough
}

// Checks that a set is returned with its own counts as the limits, and not with one fewer.
fn expect_exact_budget(combine: fn(Size, Size) -> Automaton fails OverBudget) {
  full = combine(plenty, plenty)
  (states, rules) = (full.states().size, full.rules().size)
  expect Set.of(full.rules()).size == rules
  expect "{combine(states, rules)}" == "{full}"
  if rules == 0 { return }
  expect failure_of(() => combine(states - 1, rules)) == :states(states - 1)
  expect failure_of(() => combine(states, rules - 1)) == :rules(rules - 1)
}

fn failure_of(combine: fn() -> Automaton fails OverBudget) -> OverBudget? {
  _ = combine() catch e { return e }
  none
}

// Inclusion

test "a rule with many children isn't tried on every combination" {
  children = List.filled(60, "leaf").join(", ")
  rules = "a -> leaf  b -> leaf  f({children}) -> top"
  plain = Automaton.parse("{rules}  accept [top]")
  with_leaves = Automaton.parse("{rules}  a -> first  b -> second  accept [top, first, second]")
  expect plain.check_inclusion(with_leaves, 100) == :holds
}

test "the budget of an inclusion is exact, and its failure names it" {
  set = Automaton.parse(numbers)
  parity = Automaton.parse("z -> even  s(even) -> odd  s(odd) -> even  accept [even, odd]")

  // One state for `s` with no child yet, and one each for the even and the odd numbers.
  expect set.check_inclusion(parity, 3) == :holds
  expect set.check_inclusion(parity, 2) fails :states(2)
  expect "{OverBudget.states(2)}" == "no answer within max_states, which is 2"
}

test "each budget gives an inclusion's full answer or runs out, and more never hurts" (seed: u64) {
  var rng = random.new(seed)
  grammars = model.random_pair(edit rng)
  (left, right) = (grammars.0.automaton(), grammars.1.automaton())
  _ = budgets_that_answer(left, right, left.check_inclusion(right, plenty))
}

test "more budget never hurts an inclusion of marked sets, and nor do useless states" (seed: u64) {
  var rng = random.new(seed)
  grammars = marked_model.random_pair(edit rng)
  (left, right) = (grammars.0.automaton(), grammars.1.automaton())
  junk = "a(p*) -> stray  end(ghost+) -> p  @p(q?) -> stray"
  (padded_left, padded_right) =
    (Automaton.parse("{left} {junk}"), Automaton.parse("{right} {junk}"))
  full_answer = left.check_inclusion(right, limit)
  for budget in budgets_that_answer(left, right, full_answer) {
    expect padded_left.check_inclusion(padded_right, budget) == full_answer
  }
}

test "useless states in either set cost an inclusion test nothing" {
  left = Automaton.parse("{each("", stray, blocked)} {numbers}")
  right = Automaton.parse("{each("", stray, blocked)} {numbers}")
  expect inclusion_cost(left, right) == 2
}

test "inclusion costs the same after the model has removed the useless states" (seed: u64) {
  var rng = random.new(seed)
  (left, right) = model.random_pair(edit rng)
  expect inclusion_cost(left.automaton(), right.automaton())
    == inclusion_cost(left.trimmed().automaton(), right.trimmed().automaton())
}

test "against the empty set, a state for each state and each child is enough" (seed: u64) {
  var rng = random.new(seed)
  for grammar in [model.random_grammar(edit rng), model.layered_grammar(edit rng)] {
    enough = grammar.useful().size + grammar.trimmed().rules.sum(rule => rule.children.size)
    expect inclusion_cost(grammar.automaton(), Automaton([], [])) <= enough
  }
}

test "against the empty set, the budget that README.md asks for with marks is enough" (seed: u64) {
  var rng = random.new(seed)
  set = marked_model.random_grammar(edit rng).automaton()
  enough = 3 * (set.states().size + set.rules().sum(rule => 1 + rule.children.size))
  expect (set.check_inclusion(Automaton([], []), enough) == :holds)
    == (set.smallest_example() is none)
}

test "the budgets that README.md gives for lists are enough" {
  lists = Automaton.parse(statements)
  two = statements.replace("expr*", "expr?, expr?").replace("stmt+", "stmt*")
  expect lists.check_inclusion(Automaton.parse(two), 27) is :counterexample(_)

  list = Automaton.parse("a -> p  f(p*) -> s  accept [s]")
  forty = Automaton.parse("a -> p  f(p?{", p?".repeat(39)}) -> s  accept [s]")
  expect list.check_inclusion(forty, 89) is :counterexample(_)
  expect forty.check_inclusion(forty, 1_687) == :holds
}

// Intersection

test "an intersection may have exactly as many states and rules as its limits" {
  odd = Automaton.parse("z -> a0  s(a0) -> a1  s(a1) -> a0  accept [a1]")
  thirds = Automaton.parse("z -> b0  s(b0) -> b1  s(b1) -> b2  s(b2) -> b0  accept [b2]")
  both = odd.intersection(thirds, 6, 7)
  expect both.states().size == 6 and both.rules().size == 7
  expect both.smallest_example() == Tree.parse("s(s(s(s(s(z)))))")
  expect odd.intersection(thirds, 5, 7) fails :states(5)
  expect odd.intersection(thirds, 6, 6) fails :rules(6)
}

test "useless states in either set cost an intersection nothing" {
  set = Automaton.parse("x -> p  x -> junk  accept [p]")
  both = set.intersection(set, 1, 1)
  expect both.states().size == 1 and both.rules().size == 1
  expect both.accepts(Tree.leaf("x"))
}

test "an intersection of sets with no leaf in common costs nothing" {
  (only_x, only_y) = (Automaton.parse("x -> p  accept [p]"), Automaton.parse("y -> p  accept [p]"))
  expect "{only_x.intersection(only_y, 0, 0)}" == "accept []"
}

test "an intersection fits just the limits that its useful parts need, or names one that's too low" (
  seed: u64,
) {
  var rng = random.new(seed)
  (left, right) = model.random_pair(edit rng)
  (first, second) = (left.automaton(), right.automaton())
  (states, rules) = model.intersection_size(left.trimmed(), right.trimmed())
  full = first.intersection(second, plenty, plenty)
  expect full.states().size == states and full.rules().size == rules
  for max_states in 0..=states + 1 {
    for max_rules in [0, rng.below(rules + 1), max(rules - 1, 0), rules, plenty] {
      both = first.intersection(second, max_states, max_rules) catch e {
        match e {
          :states(named) => expect named == max_states and named < states
          :rules(named) => expect named == max_rules and named < rules
        }

        continue
      }

      expect states <= max_states and rules <= max_rules
      expect "{both}" == "{full}"
    }
  }
}

test "an intersection of marked sets fits its own size, and no smaller limits" (seed: u64) {
  var rng = random.new(seed)
  (left, right) = marked_model.random_pair(edit rng)
  expect_exact_budget(
    (states, rules) => left.automaton().intersection(right.automaton(), states, rules)
  )
}

test "intersecting again and again doesn't multiply the ways to skip a child" {
  set = Automaton.parse(
    "n -> name  p -> param  t -> type  s -> stmt"
      + "  function(name, param*, type?, stmt*) -> item  accept [item]"
  )
  is_on_left = each(true, false)
  var both = copy set
  for _ in 0..20 {
    both = if is_on_left {
      both.intersection(set, 1_000, 1_000)
    } else {
      set.intersection(both, 1_000, 1_000)
    }
  }

  expect both.check_inclusion(set, limit) == :holds and set.check_inclusion(both, limit) == :holds
}

test "one marked rule doesn't make a state of each plain rule beside it" {
  var text = "one -> 1  list(0*) -> 0  accept [0]"
  for a in 0..20 {
    for b in 0..20 { text.add(" add({a}, {b}) -> {(a + b) % 20}") }
  }

  sums = Automaton.parse(text)
  expect sums.intersection(sums, 100, 500).accepts(Tree.parse("list(list, list)"))
  expect sums.difference(sums, 100, 500).smallest_example() is none
}

// Difference and complement

test "useless states in either set cost a difference or a complement nothing" {
  left = Automaton.parse("{each("", stray, blocked)} {numbers}")
  right = Automaton.parse("{each("", stray, blocked)} {numbers}")
  expect left.difference(right, 1, 2).rules().size == 2
  expect right.complement(Automaton.parse(numbers).symbols(), 1, 2).rules().size == 2
}

test "a difference needs one state for each way that the useful rules see a tree" (seed: u64) {
  var rng = random.new(seed)
  (left, right) = model.random_pair(edit rng)
  (first, second) = (left.automaton(), right.automaton())
  expect least_budget(budget => { _ = first.difference(second, budget, plenty) })
    == model.difference_states(left.trimmed(), right.trimmed())
}

fn expect_difference_to_fit(left: Automaton, right: Automaton) {
  expect_exact_budget((states, rules) => left.difference(right, states, rules))
}

test "a difference fits its own size, and no smaller limits" (seed: u64) {
  var rng = random.new(seed)
  (left, right) = model.random_pair(edit rng)
  expect_difference_to_fit(left.automaton(), right.automaton())
}

test "a difference of marked sets fits its own size, and no smaller limits" (seed: u64) {
  var rng = random.new(seed)
  (left, right) = marked_model.random_pair(edit rng)
  expect_difference_to_fit(left.automaton(), right.automaton())
}

test "a difference of 119,000 rules fits its own size, and no smaller limits" {
  set_time_limit(120s)
  var rng = random.new(large_difference_seed)
  (left, right) = marked_model.random_pair(edit rng)
  expect_difference_to_fit(left.automaton(), right.automaton())
}

test "a difference that marks can't describe fits its own size, and no smaller limits" {
  expect_difference_to_fit(Automaton.parse(any_order), Automaton.parse(doubled))
}

test "a complement of a marked set fits its own size, and no smaller limits" (seed: u64) {
  var rng = random.new(seed)
  set = marked_model.random_grammar(edit rng).automaton()
  alphabet = marked_model.names.map(name => Symbol { name, arity: 0, or_more: true })
  expect_exact_budget((states, rules) => set.complement(alphabet, states, rules))
}

test "a symbol with many children runs out of rules, and doesn't hang" {
  alphabet = [Symbol { name: "a", arity: 0 }, Symbol { name: "f", arity: 60 }]
  expect Automaton.parse("a -> p  accept [p]").complement(alphabet, 10, 1_000) fails :rules(1_000)
  expect "{OverBudget.rules(1_000)}" == "no answer within max_rules, which is 1000"
}

test "a difference of plain sets can need far more rules than one with a marked rule" {
  text = "x -> e  row(e{", e".repeat(19)}) -> s  accept [s]"
  rows = Automaton.parse(text)
  plain = Automaton.parse("{text}  f(e) -> e")
  marked = Automaton.parse("{text}  f(e) -> e  g(e?) -> e")
  expect plain.difference(rows, 1_000, 1_000) fails :rules(1_000)
  expect marked.difference(rows, 1_000, 1_000).rules().size == 92
}

test "a result that would pass both limits names the one that it reaches first" {
  set = Automaton.parse("a -> p  b -> p  f(p) -> q  accept [q]")
  nothing = Automaton.parse("accept []")
  expect set.intersection(set, 0, 0) fails :states(0)
  expect set.intersection(set, 1, 1) fails :rules(1)
  expect set.difference(nothing, 0, 0) fails :states(0)
  expect set.difference(nothing, 1, 1) fails :rules(1)
}
