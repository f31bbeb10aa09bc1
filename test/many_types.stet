// Runs sets in which a few rules are repeated for each of many types. Each call would take minutes
// if its time grew with the square of the number of types.

import tree_automata { Automaton }
import ./patterns { numbered, repeated }
import ./timing { plenty, timed }
import ./typed_sets { block, expect_check, expect_inclusion, expect_no_difference, limits }

fn arrays(count: Size) -> Text {
  "block(s*) -> top  accept [top] " + repeated("lit% -> t%  array(t%*) -> a%  use%(a%) -> s", count)
}

fn trees_of_arrays(count: Size) {
  set = Automaton.parse(arrays(count))
  children = numbered("use%(array(lit%, lit%))", count)
  expect_check("arrays: a tree", set, block(children), true)
  expect_check("arrays: an empty one", set, block(children + ["use0(array)"]), true)
  expect_check("arrays: a mixed one", set, block(children + ["use0(array(lit0, lit1))"]), false)
}

fn sets_of_arrays(count: Size) {
  set = Automaton.parse(arrays(count))
  stricter = Automaton.parse(arrays(count).replace("t7*", "t7+"))
  expect_inclusion("arrays: yes", set, set, :holds)
  expect_inclusion("arrays: no", set, stricter, :counterexample(block(["use7(array)"])))
  expect_no_difference("arrays: difference", set)
}

fn nulls(title: Str, count: Size, more_rules: Str, rule_count: Size) {
  rules = repeated("null -> t%  new%(b) -> t%  eq(t%, t%) -> b  {more_rules}", count)
  set = Automaton.parse("true -> b  accept [b]  {rules}")
  expect_inclusion("{title}: yes", set, set, :holds)
  timed("{title}: difference", () => {
    outside = set.difference(set, plenty, plenty)
    outside.states().size == 2 * count + 1
      and outside.rules().size == rule_count
      and outside.smallest_example() is none
  }, limits)
}

fn main() {
  trees_of_arrays(100_000)
  sets_of_arrays(33_000)
  nulls("nulls", 50_000, "", 300_001)
  nulls("nulls with if", 50_000, "if(b, t%, t%) -> t%", 500_001)
}
