// Checks trees whose nodes, as they're read, have more sets of states than can be pinned. Each
// would take minutes if that stopped the sets of later nodes from being looked up.

import random
import tasks
import tree_automata { Automaton }
import ./patterns { numbered, repeated }
import ./timing { timed }
import ./typed_sets { block, expect_check, limits, node }

// In some orders, a whole ration of sets is worked out before the cheap parts get theirs. That
// takes 12 s in a test's build on a slow machine, and over 100 s if the ration is never renewed.
const limits_for_parts = tasks.Limits { ..limits, cpu: :total(40s) }

fn records(count: Size) -> Text {
  "{repeated("k% -> f%", 3_000)}  {node("rec", numbered("f%?", 3_000))} -> v "
    + "{repeated("null -> t%  array(t%+) -> v", count)}  block(v*) -> top  accept [top]"
}

fn record_and_array(count: Size) {
  set = Automaton.parse(records(count))
  record = node("rec", numbered("k%", 3_000))
  array = node("array", List.filled(500_000, "null"))
  expect_check("an array and a record", set, block([array, record]), true)
  expect_check("a record and an array", set, block([record, array]), true)
  expect_check("a record, an array and a field", set, block([record, array, "k0"]), false)
}

// Some of these parts have more sets of states than can be pinned. The others are only quick if
// theirs are pinned, whether they need one or a thousand.
fn parts_in_any_order(count: Size) {
  short_rule = "{node("short", numbered("f%?", 2_000))} -> v"
  distant_rule = "a -> p  b -> p  a -> x  distant(p*, x{", p".repeat(250)}) -> v"
  set = Automaton.parse("{records(count)}  {short_rule}  {distant_rule}")

  var rng = random.new(1)
  fields = numbered("k%", 2_000)
  letters = List.filled_by(40_000, _ => Text(["a", "b"][rng.below(2)]))
  var parts: List<Text> = [
    node("rec", numbered("k%", 3_000)),
    node("distant", letters + List.filled(251, "a")),
    node("array", List.filled(200_000, "null")),
    List.filled_by(400, gap => node("short", fields[..gap] + fields[gap + 1..])).join(", "),
  ]

  for round in 0..4 {
    rng.shuffle(edit parts)
    tree = block(parts)
    timed("parts in order {round}", () => set.accepts(tree), limits_for_parts)
  }
}

fn main() {
  record_and_array(10_000)
  parts_in_any_order(10_000)
}
