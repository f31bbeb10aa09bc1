// What the scripts share that repeat a few rules for each of many types.

import random
import tasks
import tree_automata { Automaton, Inclusion, Tree }
import ./patterns { numbered }
import ./timing { plenty, timed }

pub const limits = tasks.Limits { cpu: :total(10s), memory: 2 << 30 }

pub fn node(symbol: Str, children: [Text]) -> Text { "{symbol}({children.join(", ")})" }

pub fn block(children: [Text]) -> Tree { Tree.parse(node("block", children)) }

// Returns the rules for each pattern, either together or all mixed up.
pub fn in_any_order(edit rng: random.Rng, take patterns: List<Text>, count: Size) -> Text {
  rng.shuffle(edit patterns)
  var rules = patterns.flat_map(pattern => numbered(pattern, count))
  if rng.below(2) == 0 { rng.shuffle(edit rules) }
  rules.join(" ")
}

pub fn expect_check(title: Str, set: Automaton, tree: Tree, is_accepted: Bool) {
  timed(title, () => set.accepts(tree) == is_accepted, limits)
}

pub fn expect_inclusion(title: Str, left: Automaton, right: Automaton, expected: Inclusion) {
  timed(title, () => left.check_inclusion(right, plenty) == expected, limits)
}

pub fn expect_no_difference(title: Str, set: Automaton) {
  timed(title, () => set.difference(set, plenty, plenty).smallest_example() is none, limits)
}
