// What counts against a budget, and what doesn't.

import random
import tree_automata { Automaton, OverBudget, Tree }
import ./helpers { plenty }
import ./marked_model { statements }
import ./model { Grammar }

const numbers = "z -> n  s(n) -> n  accept [n]"

// Rules that never lead to an accepting root, or lead there only beside an impossible tree.
const stray = "z -> even  s(even) -> odd  s(odd) -> even"
const blocked = "{stray}  pair(odd, impossible) -> n"

// Returns the smallest budget that's enough, and checks that each smaller one names itself.
fn least_budget(attempt: fn(Size) fails OverBudget) -> Size {
  for budget in 0..plenty {
    attempt(budget) catch e {
      expect e == :states(budget)
      continue
    }

    return budget
  }

  panic("no budget was enough")
}

fn inclusion_cost(left: Automaton, right: Automaton) -> Size {
  least_budget(budget => { _ = left.check_inclusion(right, budget) })
}

test "useless states in either set cost an inclusion test nothing" {
  left = Automaton.parse("{each("", stray, blocked)} {numbers}")
  right = Automaton.parse("{each("", stray, blocked)} {numbers}")
  expect inclusion_cost(left, right) == 2
}

test "useless states in either set cost a difference or a complement nothing" {
  left = Automaton.parse("{each("", stray, blocked)} {numbers}")
  right = Automaton.parse("{each("", stray, blocked)} {numbers}")
  expect left.difference(right, 1, 2).rules().size == 2
  expect right.complement(Automaton.parse(numbers).symbols(), 1, 2).rules().size == 2
}

test "inclusion costs the same after the model has removed the useless states" (seed: u64) {
  var rng = random.new(seed)
  (left, right) = model.random_pair(edit rng)
  expect inclusion_cost(left.automaton(), right.automaton())
    == inclusion_cost(left.trimmed().automaton(), right.trimmed().automaton())
}

test "against the empty set, a state for each state and each child is enough" (seed: u64) {
  var rng = random.new(seed)
  for grammar in [model.random_grammar(edit rng), model.layered_grammar(edit rng)] {
    enough = grammar.useful().size + grammar.trimmed().rules.sum(rule => rule.children.size)
    expect inclusion_cost(grammar.automaton(), Automaton([], [])) <= enough
  }
}

test "a difference needs one state for each way that the useful rules see a tree" (seed: u64) {
  var rng = random.new(seed)
  (left, right) = model.random_pair(edit rng)
  (first, second) = (left.automaton(), right.automaton())
  expect least_budget(budget => { _ = first.difference(second, budget, plenty) })
    == model.difference_states(left.trimmed(), right.trimmed())
}

test "an intersection may have exactly as many states and rules as its limits" {
  odd = Automaton.parse("z -> a0  s(a0) -> a1  s(a1) -> a0  accept [a1]")
  thirds = Automaton.parse("z -> b0  s(b0) -> b1  s(b1) -> b2  s(b2) -> b0  accept [b2]")
  both = odd.intersection(thirds, 6, 7)
  expect both.states().size == 6 and both.rules().size == 7
  expect both.smallest_example() == Tree.parse("s(s(s(s(s(z)))))")
  expect odd.intersection(thirds, 5, 7) fails :states(5)
  expect odd.intersection(thirds, 6, 6) fails :rules(6)
}

test "useless states in either set cost an intersection nothing" {
  set = Automaton.parse("x -> p  x -> junk  accept [p]")
  both = set.intersection(set, 1, 1)
  expect both.states().size == 1 and both.rules().size == 1
  expect both.accepts(Tree.leaf("x"))
}

test "an intersection of sets with no leaf in common costs nothing" {
  (only_x, only_y) = (Automaton.parse("x -> p  accept [p]"), Automaton.parse("y -> p  accept [p]"))
  expect "{only_x.intersection(only_y, 0, 0)}" == "accept []"
}

test "an intersection fits just the limits that its useful parts need, or names one that's too low" (
  seed: u64,
) {
  var rng = random.new(seed)
  (left, right) = model.random_pair(edit rng)
  (first, second) = (left.automaton(), right.automaton())
  (states, rules) = model.intersection_size(left.trimmed(), right.trimmed())
  full = first.intersection(second, plenty, plenty)
  expect full.states().size == states and full.rules().size == rules
  for max_states in 0..=states + 1 {
    for max_rules in [0, rng.below(rules + 1), max(rules - 1, 0), rules, plenty] {
      both = first.intersection(second, max_states, max_rules) catch e {
        match e {
          :states(limit) => expect limit == max_states and limit < states
          :rules(limit) => expect limit == max_rules and limit < rules
        }

        continue
      }

      expect states <= max_states and rules <= max_rules
      expect "{both}" == "{full}"
    }
  }
}

test "a result that would pass both limits names the one that it reaches first" {
  set = Automaton.parse("a -> p  b -> p  f(p) -> q  accept [q]")
  nothing = Automaton.parse("accept []")
  expect set.intersection(set, 0, 0) fails :states(0)
  expect set.intersection(set, 1, 1) fails :rules(1)
  expect set.difference(nothing, 0, 0) fails :states(0)
  expect set.difference(nothing, 1, 1) fails :rules(1)
}

test "a difference of plain sets can need far more rules than one with a marked rule" {
  text = "x -> e  row(e{", e".repeat(19)}) -> s  accept [s]"
  rows = Automaton.parse(text)
  plain = Automaton.parse("{text}  f(e) -> e")
  marked = Automaton.parse("{text}  f(e) -> e  g(e?) -> e")
  expect plain.difference(rows, 1_000, 1_000) fails :rules(1_000)
  expect marked.difference(rows, 1_000, 1_000).rules().size == 92
}

test "the budgets that README.md gives for lists are enough" {
  lists = Automaton.parse(statements)
  two = statements.replace("expr*", "expr?, expr?").replace("stmt+", "stmt*")
  expect lists.check_inclusion(Automaton.parse(two), 27) is :counterexample(_)

  list = Automaton.parse("a -> p  f(p*) -> s  accept [s]")
  forty = Automaton.parse("a -> p  f(p?{", p?".repeat(39)}) -> s  accept [s]")
  expect list.check_inclusion(forty, 89) is :counterexample(_)
  expect forty.check_inclusion(forty, 1_687) == :holds
}
