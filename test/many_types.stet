// Runs sets in which a few rules are repeated for each of many types. Each call would take minutes
// if its time grew with the square of the number of types.

import random
import tasks
import tree_automata { Automaton, Inclusion, Tree }
import ./patterns { numbered, repeated }
import ./timing { plenty, timed }

const limits = tasks.Limits { cpu: :total(10s), memory: 2 << 30 }

fn node(symbol: Str, children: [Text]) -> Text { "{symbol}({children.join(", ")})" }

fn block(children: [Text]) -> Tree { Tree.parse(node("block", children)) }

fn expect_check(title: Str, set: Automaton, tree: Tree, is_accepted: Bool) {
  timed(title, () => set.accepts(tree) == is_accepted, limits)
}

fn expect_inclusion(title: Str, left: Automaton, right: Automaton, expected: Inclusion) {
  timed(title, () => left.check_inclusion(right, plenty) == expected, limits)
}

fn expect_no_difference(title: Str, set: Automaton) {
  timed(title, () => set.difference(set, plenty, plenty).smallest_example() is none, limits)
}

fn arrays(count: Size) -> Text {
  "block(s*) -> top  accept [top] " + repeated("lit% -> t%  array(t%*) -> a%  use%(a%) -> s", count)
}

fn trees_of_arrays(count: Size) {
  set = Automaton.parse(arrays(count))
  children = numbered("use%(array(lit%, lit%))", count)
  expect_check("arrays: a tree", set, block(children), true)
  expect_check("arrays: an empty one", set, block(children + ["use0(array)"]), true)
  expect_check("arrays: a mixed one", set, block(children + ["use0(array(lit0, lit1))"]), false)
}

fn sets_of_arrays(count: Size) {
  set = Automaton.parse(arrays(count))
  stricter = Automaton.parse(arrays(count).replace("t7*", "t7+"))
  expect_inclusion("arrays: yes", set, set, :holds)
  expect_inclusion("arrays: no", set, stricter, :counterexample(block(["use7(array)"])))
  expect_no_difference("arrays: difference", set)
}

fn nulls(title: Str, count: Size, more_rules: Str, rule_count: Size) {
  rules = repeated("null -> t%  new%(b) -> t%  eq(t%, t%) -> b  {more_rules}", count)
  set = Automaton.parse("true -> b  accept [b]  {rules}")
  expect_inclusion("{title}: yes", set, set, :holds)
  timed("{title}: difference", () => {
    outside = set.difference(set, plenty, plenty)
    outside.states().size == 2 * count + 1
      and outside.rules().size == rule_count
      and outside.smallest_example() is none
  }, limits)
}

// Returns the rules for each pattern, either together or all mixed up.
fn in_any_order(edit rng: random.Rng, take patterns: List<Text>, count: Size) -> Text {
  rng.shuffle(edit patterns)
  var rules = patterns.flat_map(pattern => numbered(pattern, count))
  if rng.below(2) == 0 { rng.shuffle(edit rules) }
  rules.join(" ")
}

// Two leaves have every type, and meet a tree of each one type, at any position of a rule.
fn leaves_of_every_type(seed: u64, count: Size) {
  var rng = random.new(seed)
  mark = ["", "", "", "?", "*", "+"][seed % 6]
  var children: List<(Text, Text)> = [("t%{mark}", "null"), ("t%", "lit%"), ("b", "true")]
  rng.shuffle(edit children)
  rule = node("f", children.map(child => child.0)) + [" -> b", " -> t%"][rng.below(2)]
  patterns: List<Text> = ["null -> t%", "any -> u%", "any -> t%", "g(u%) -> b", "lit% -> t%", rule]
  accepting = numbered("t%", count).join(", ")
  rules = "true -> b  {in_any_order(edit rng, patterns, count)}"
  set = Automaton.parse("{rules}  accept [b, {accepting}]")
  expect_inclusion("{rule}: yes", set, set, :holds)
  expect_no_difference("{rule}: difference", set)

  blocks = "{rules}  {repeated("@t% -> v", count)}  @b -> v  block(v*) -> top  accept [top]"
  tree = block(numbered(node("f", children.map(child => child.1)), count))
  expect_check("{rule}: a tree", Automaton.parse(blocks), tree, true)
}

// The leaf is a tree of each accepting state, and has as many other states before those.
fn late_accepting_states(count: Size) {
  rules = repeated("null -> u%  g(u%) -> b", count) + repeated(" null -> t%", count)
  set = Automaton.parse("{rules}  accept [b, {numbered("t%", count).join(", ")}]")
  expect_inclusion("late accepting states", set, set, :holds)
}

fn records(count: Size) -> Text {
  "{repeated("k% -> f%", 3_000)}  {node("rec", numbered("f%?", 3_000))} -> v "
    + "{repeated("null -> t%  array(t%+) -> v", count)}  block(v*) -> top  accept [top]"
}

fn record_and_array(count: Size) {
  set = Automaton.parse(records(count))
  record = node("rec", numbered("k%", 3_000))
  array = node("array", List.filled(500_000, "null"))
  expect_check("an array and a record", set, block([array, record]), true)
  expect_check("a record and an array", set, block([record, array]), true)
  expect_check("a record, an array and a field", set, block([record, array, "k0"]), false)
}

// Some of these parts have more sets of states than can be kept. The others are only quick if
// theirs are kept, whether they need one or a thousand.
fn parts_in_any_order(count: Size) {
  short_rule = "{node("short", numbered("f%?", 2_000))} -> v"
  distant_rule = "a -> p  b -> p  a -> x  distant(p*, x{", p".repeat(250)}) -> v"
  set = Automaton.parse("{records(count)}  {short_rule}  {distant_rule}")

  var rng = random.new(1)
  fields = numbered("k%", 2_000)
  letters = List.filled_by(40_000, _ => Text(["a", "b"][rng.below(2)]))
  var parts: List<Text> = [
    node("rec", numbered("k%", 3_000)),
    node("distant", letters + List.filled(251, "a")),
    node("array", List.filled(200_000, "null")),
    List.filled_by(400, gap => node("short", fields[..gap] + fields[gap + 1..])).join(", "),
  ]

  for round in 0..4 {
    rng.shuffle(edit parts)
    expect_check("parts in order {round}", set, block(parts), true)
  }
}

fn literals(count: Size) {
  text = "accept [e] " + repeated("lit% -> e  lit% -> t%  use%(t%) -> e  op%(e) -> e", count)
  set = Automaton.parse(text)
  smaller = Automaton.parse(text.replace("lit7 -> t7", ""))
  expect_inclusion("literals: yes", set, set, :holds)
  expect_inclusion("literals: no", set, smaller, :counterexample(Tree.parse("use7(lit7)")))

  larger = Automaton.parse("{text}  bad(e) -> e")
  timed("literals: an unknown operator", () => {
    larger.check_inclusion(set, plenty) is :counterexample(tree)
      and numbered("bad(lit%)", count).has("{tree}")
  }, limits)
}

// Many literals can be told apart, but not by most of the many rules that take any of them. The
// second set knows them as two kinds of expression, and lacks one rule for one of those.
fn operators(seed: u64, count: Size) {
  var rng = random.new(seed)
  (symbol, operator) = [("op%", "x"), ("apply", "o%")][seed % 2]
  var children: List<Text> = ["$", operator]
  if seed % 4 >= 2 { children.reverse() }
  form = node(symbol, children) + " -> s"
  rule = form.replace("$", if seed % 3 == 2 { "e+" } else { "e" })
  typed_rule = form.replace("$", "t%").replace("o%", "u")
  other_rule = form.replace("$", "d")

  leaves: List<Text> = ["name% -> o%", "name% -> x", "lit% -> t%", "lit% -> e", "odd% -> t%"]
  left = in_any_order(edit rng, leaves + [rule, typed_rule, "odd% -> e"], count)
  right = in_any_order(edit rng, leaves + [rule, typed_rule, "odd% -> d", other_rule], count)
  lacking = other_rule.replace("%", "{rng.below(count)}")
  first = Automaton.parse("{left}  use -> u  accept [s]")
  second = Automaton.parse("{right.replace(lacking, "")}  use -> u  accept [s]")

  expect_inclusion("{rule}: yes", first, first, :holds)
  timed("{rule}: no", () => {
    first.check_inclusion(second, plenty) is :counterexample(tree) and "{tree.node_count()}" == "3"
  }, limits)
}

fn main() {
  trees_of_arrays(100_000)
  sets_of_arrays(33_000)
  nulls("nulls", 50_000, "", 300_001)
  nulls("nulls with if", 50_000, "if(b, t%, t%) -> t%", 500_001)
  for seed in 0..6 { leaves_of_every_type(u64(seed), 20_000) }
  late_accepting_states(50_000)
  record_and_array(10_000)
  parts_in_any_order(10_000)
  literals(25_000)
  for seed in 0..6 { operators(u64(seed), 10_000) }
}
