// Times each operation on a plain rule with hundreds of thousands of children.

import random
import tree_automata { Automaton, Rule, Symbol }
import ./timing { plenty, timed }

fn wide_rule(arity: Size) {
  wide = Automaton.all_trees([Symbol { name: "x", arity: 0 }, Symbol { name: "f", arity }])
  timed("wide: intersection", () => wide.intersection(wide, plenty, plenty).rules().size == 2)
  timed("wide: yes", () => wide.check_inclusion(wide, plenty) == :holds)
  timed("wide: difference", () => wide.difference(wide, plenty, plenty).smallest_example() is none)
}

// Returns a set of one tree, whose root has many children with few or many states among them. The
// order of the children and of the rules decides which child is the last to be given its state.
fn wide_tree(edit rng: random.Rng, arity: Size) -> Automaton {
  state_count = [1, 2, 100, arity][rng.below(4)]
  var children = List.filled_by(arity, i => "s{i * state_count / arity}")
  var rules = List.filled_by(state_count, n => Rule { symbol: "x{n}", state: "s{n}" })
  match rng.below(3) {
    0 => children.reverse()
    1 => rng.shuffle(edit children)
    else => {}
  }

  rules.push(Rule { symbol: "row", children, state: "root" })
  Automaton(rules, ["root"])
}

fn wide_trees(arity: Size) {
  for seed in 0..12 {
    var rng = random.new(u64(seed))
    set = wide_tree(edit rng, arity)
    rule_count = set.rules().size
    title = "wide tree {seed}"
    timed("{title}: trim", () => set.trimmed().rules().size == rule_count)
    timed("{title}: example", () => set.smallest_example() is some(tree) and set.accepts(tree))
    timed(
      "{title}: intersection",
      () => set.intersection(set, plenty, plenty).rules().size == rule_count,
    )
    timed("{title}: yes", () => set.check_inclusion(set, plenty) == :holds)
    timed(
      "{title}: difference",
      () => set.difference(set, plenty, plenty).rules().size == rule_count,
    )
  }
}

fn main() {
  wide_trees(200_000)
  wide_rule(400_000)
}
