// Runs sets in which a few rules are repeated for each of many types. Each call would take minutes
// if its time grew with the square of the number of types.

import random
import tree_automata { Automaton }
import ./patterns { numbered, repeated }
import ./timing { plenty, timed }
import ./typed_sets { block, expect_check, expect_inclusion, in_any_order, limits, node }

fn expect_no_difference(title: Str, set: Automaton) {
  timed(title, () => set.difference(set, plenty, plenty).smallest_example() is none, limits)
}

fn arrays(count: Size) -> Text {
  "block(s*) -> top  accept [top] " + repeated("lit% -> t%  array(t%*) -> a%  use%(a%) -> s", count)
}

fn trees_of_arrays(count: Size) {
  set = Automaton.parse(arrays(count))
  children = numbered("use%(array(lit%, lit%))", count)
  expect_check("arrays: a tree", set, block(children), true)
  expect_check("arrays: an empty one", set, block(children + ["use0(array)"]), true)
  expect_check("arrays: a mixed one", set, block(children + ["use0(array(lit0, lit1))"]), false)
}

fn sets_of_arrays(count: Size) {
  set = Automaton.parse(arrays(count))
  stricter = Automaton.parse(arrays(count).replace("t7*", "t7+"))
  expect_inclusion("arrays: yes", set, set, :holds)
  expect_inclusion("arrays: no", set, stricter, :counterexample(block(["use7(array)"])))
  expect_no_difference("arrays: difference", set)
}

fn nulls(title: Str, count: Size, more_rules: Str, rule_count: Size) {
  rules = repeated("null -> t%  new%(b) -> t%  eq(t%, t%) -> b  {more_rules}", count)
  set = Automaton.parse("true -> b  accept [b]  {rules}")
  expect_inclusion("{title}: yes", set, set, :holds)
  timed("{title}: difference", () => {
    outside = set.difference(set, plenty, plenty)
    outside.states().size == 2 * count + 1
      and outside.rules().size == rule_count
      and outside.smallest_example() is none
  }, limits)
}

// Two leaves have every type, and meet a tree of each one type, at any position of a rule.
fn leaves_of_every_type(seed: u64, count: Size) {
  var rng = random.new(seed)
  mark = ["", "", "", "?", "*", "+"][seed % 6]
  var children: List<(Text, Text)> = [("t%{mark}", "null"), ("t%", "lit%"), ("b", "true")]
  rng.shuffle(edit children)
  rule = node("f", children.map(child => child.0)) + [" -> b", " -> t%"][rng.below(2)]
  patterns: List<Text> = ["null -> t%", "any -> u%", "any -> t%", "g(u%) -> b", "lit% -> t%", rule]
  accepting = numbered("t%", count).join(", ")
  rules = "true -> b  {in_any_order(edit rng, patterns, count)}"
  set = Automaton.parse("{rules}  accept [b, {accepting}]")
  expect_inclusion("{rule}: yes", set, set, :holds)
  expect_no_difference("{rule}: difference", set)

  blocks = "{rules}  {repeated("@t% -> v", count)}  @b -> v  block(v*) -> top  accept [top]"
  tree = block(numbered(node("f", children.map(child => child.1)), count))
  expect_check("{rule}: a tree", Automaton.parse(blocks), tree, true)
}

// The leaf is a tree of each accepting state, and has as many other states before those.
fn late_accepting_states(count: Size) {
  rules = repeated("null -> u%  g(u%) -> b", count) + repeated(" null -> t%", count)
  set = Automaton.parse("{rules}  accept [b, {numbered("t%", count).join(", ")}]")
  expect_inclusion("late accepting states", set, set, :holds)
}

fn main() {
  trees_of_arrays(100_000)
  sets_of_arrays(33_000)
  nulls("nulls", 50_000, "", 300_001)
  nulls("nulls with if", 50_000, "if(b, t%, t%) -> t%", 500_001)
  for seed in 0..6 { leaves_of_every_type(u64(seed), 20_000) }
  late_accepting_states(50_000)
}
