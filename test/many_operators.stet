// Tests inclusion where many operators each take any of many literals. Each call would take minutes
// if every pair were tried.

import random
import tree_automata { Automaton, Tree }
import ./patterns { numbered, repeated }
import ./timing { plenty, timed }
import ./typed_sets { expect_inclusion, in_any_order, limits, node }

fn literals(count: Size) {
  text = "accept [e] " + repeated("lit% -> e  lit% -> t%  use%(t%) -> e  op%(e) -> e", count)
  set = Automaton.parse(text)
  smaller = Automaton.parse(text.replace("lit7 -> t7", ""))
  expect_inclusion("literals: yes", set, set, :holds)
  expect_inclusion("literals: no", set, smaller, :counterexample(Tree.parse("use7(lit7)")))

  larger = Automaton.parse("{text}  bad(e) -> e")
  timed("literals: an unknown operator", () => {
    larger.check_inclusion(set, plenty) is :counterexample(tree)
      and numbered("bad(lit%)", count).has("{tree}")
  }, limits)
}

// Many literals can be told apart, but not by most of the many rules that take any of them. The
// second set knows them as two kinds of expression, and lacks one rule for one of those.
fn operators(seed: u64, count: Size) {
  var rng = random.new(seed)
  (symbol, operator) = [("op%", "x"), ("apply", "o%")][seed % 2]
  var children: List<Text> = ["$", operator]
  if seed % 4 >= 2 { children.reverse() }
  form = node(symbol, children) + " -> s"
  rule = form.replace("$", if seed % 3 == 2 { "e+" } else { "e" })
  typed_rule = form.replace("$", "t%").replace("o%", "u")
  other_rule = form.replace("$", "d")

  leaves: List<Text> = ["name% -> o%", "name% -> x", "lit% -> t%", "lit% -> e", "odd% -> t%"]
  left = in_any_order(edit rng, leaves + [rule, typed_rule, "odd% -> e"], count)
  right = in_any_order(edit rng, leaves + [rule, typed_rule, "odd% -> d", other_rule], count)
  lacking = other_rule.replace("%", "{rng.below(count)}")
  first = Automaton.parse("{left}  use -> u  accept [s]")
  second = Automaton.parse("{right.replace(lacking, "")}  use -> u  accept [s]")

  expect_inclusion("{rule}: yes", first, first, :holds)
  timed("{rule}: no", () => {
    first.check_inclusion(second, plenty) is :counterexample(tree) and "{tree.node_count()}" == "3"
  }, limits)
}

fn main() {
  literals(25_000)
  for seed in 0..6 { operators(u64(seed), 10_000) }
}
