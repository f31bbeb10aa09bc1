// Runs drawn sets in which a leaf has each of many types. Each call would take minutes if that
// leaf's states were gone through again for every type.

import random
import tree_automata { Automaton }
import ./patterns { numbered, repeated }
import ./typed_sets {
  block, expect_check, expect_inclusion, expect_no_difference, in_any_order, node,
}

// Two leaves have every type, and meet a tree of each one type, at any position of a rule.
fn leaves_of_every_type(seed: u64, count: Size) {
  var rng = random.new(seed)
  mark = ["", "", "", "?", "*", "+"][seed % 6]
  var children: List<(Text, Text)> = [("t%{mark}", "null"), ("t%", "lit%"), ("b", "true")]
  rng.shuffle(edit children)
  rule = node("f", children.map(child => child.0)) + [" -> b", " -> t%"][rng.below(2)]
  patterns: List<Text> = ["null -> t%", "any -> u%", "any -> t%", "g(u%) -> b", "lit% -> t%", rule]
  accepting = numbered("t%", count).join(", ")
  rules = "true -> b  {in_any_order(edit rng, patterns, count)}"
  set = Automaton.parse("{rules}  accept [b, {accepting}]")
  expect_inclusion("{rule}: yes", set, set, :holds)
  expect_no_difference("{rule}: difference", set)

  blocks = "{rules}  {repeated("@t% -> v", count)}  @b -> v  block(v*) -> top  accept [top]"
  tree = block(numbered(node("f", children.map(child => child.1)), count))
  expect_check("{rule}: a tree", Automaton.parse(blocks), tree, true)
}

// The leaf is a tree of each accepting state, and has as many other states before those.
fn late_accepting_states(count: Size) {
  rules = repeated("null -> u%  g(u%) -> b", count) + repeated(" null -> t%", count)
  set = Automaton.parse("{rules}  accept [b, {numbered("t%", count).join(", ")}]")
  expect_inclusion("late accepting states", set, set, :holds)
}

fn main() {
  for seed in 0..6 { leaves_of_every_type(u64(seed), 20_000) }
  late_accepting_states(50_000)
}
