// Times each operation on large sets of plain rules, of the shapes that would make it slow.

import random
import tree_automata { Automaton, Node, Rule, Tree }
import ./patterns { instructions, numbered, repeated }
import ./timing { plenty, timed }

// Lists of exactly `length` items, with a state for each shorter length.
fn lists(length: Int) -> Automaton {
  Automaton.parse(
    "x -> item  nil -> 0  accept [{length}] " + repeated("cons(item, %) -> ^", length)
  )
}

fn long_lists(length: Size) {
  exact = lists(length)
  longer = lists(length + 1)
  any_list = Automaton.parse("x -> item  nil -> list  cons(item, list) -> list  accept [list]")
  text = "cons(x, ".repeat(length) + "nil" + ")".repeat(length)
  list = Tree.parse(text)
  timed("lists: text", () => "{list}" == text and Automaton.parse("{exact}").accepts(list))
  timed("lists: trim", () => exact.trimmed().states().size == length + 2)
  timed("lists: example", () => exact.smallest_example() == list)
  timed("lists: union", () => longer.union(exact).accepts(list))
  timed(
    "lists: intersection",
    () => exact.intersection(longer, plenty, plenty).smallest_example() is none,
  )
  timed("lists: with a small set", () => any_list.intersection(exact, plenty, plenty).accepts(list))
  timed("lists: difference", () => exact.difference(longer, plenty, plenty).accepts(list))
  timed("lists: yes", () => exact.check_inclusion(exact, plenty) == :holds)
  timed("lists: no", () => exact.check_inclusion(longer, plenty) == :counterexample(list))
}

// Sums of ones, with a state for each remainder and a rule for each pair of them.
fn sums(modulus: Int, step: Int) -> Automaton {
  var text = "one -> 1  accept [0"
  for n in step..modulus {
    if n % step == 0 { text.add(", {n}") }
  }

  text.add("]")
  for a in 0..modulus {
    for b in 0..modulus { text.add(" add({a}, {b}) -> {(a + b) % modulus}") }
  }

  Automaton.parse(text)
}

fn dense_rules(modulus: Int) {
  multiples = sums(modulus, modulus)
  even = sums(modulus, 2)
  timed(
    "sums: intersection",
    () => multiples.intersection(even, plenty, plenty).states().size == modulus,
  )
  timed("sums: yes", () => multiples.check_inclusion(even, plenty) == :holds)
  timed("sums: complement", () => {
    multiples.complement(multiples.symbols(), plenty, plenty).rules().size == modulus * modulus + 1
  })
}

// Returns a few rules that give some tree the state "0".
fn small_rules(edit rng: random.Rng) -> List<Rule> {
  loop {
    rules = List.filled_by(6, _ => {
      arity = rng.below(3)
      children = List.filled_by(arity, _ => "{rng.below(3)}")
      Rule { symbol: "f{arity}", children, state: "{rng.below(3)}" }
    })

    if copies(rules, 1).trimmed().states().size == 3 { return rules }
  }
}

// Returns the set that these rules make, but with each state and rule there `count` times.
fn copies(rules: [Rule], count: Size) -> Automaton {
  var copied = List<Rule>()
  for n in 0..count {
    for rule in rules {
      children = rule.children.map(child => "{child}.{n}")
      copied.push(Rule { symbol: rule.symbol, children, state: "{rule.state}.{n}" })
    }
  }

  Automaton(copied, numbered("0.%", count))
}

fn counterexample_size(left: Automaton, right: Automaton) -> Text {
  match left.check_inclusion(right, plenty) {
    :holds => "none"
    :counterexample(tree) => "{tree.node_count()}"
  }
}

// Copies change no answer, and make no more kinds of tree to tell apart. So memory should only
// grow in step with them.
fn copied_sets(count: Size) {
  for seed in 0..8 {
    var rng = random.new(u64(seed))
    (first, second) = (small_rules(edit rng), small_rules(edit rng))
    (small_left, small_right) = (copies(first, 1), copies(second, 1))
    (left, right) = (copies(first, count), copies(second, count))
    timed("copies {seed}: inclusion", () => {
      left.check_inclusion(left, plenty) == :holds
        and counterexample_size(left, right) == counterexample_size(small_left, small_right)
    })

    timed("copies {seed}: difference", () => {
      left.difference(right, plenty, plenty).states().size
        == count * small_left.difference(small_right, plenty, plenty).states().size
    })

    tree = Tree.of_nodes(List.filled_by(50_000, at => {
      children = List.filled_by(min(at, 1 + rng.below(2)), i => Size(max(at - 1 - i, 0)))
      Node { symbol: "f{children.size}", children }
    }))

    timed("copies {seed}: a large tree", () => left.accepts(tree) == small_left.accepts(tree))
  }
}

fn many_states_at_once(count: Size) {
  set = instructions(count)
  timed("instructions: yes", () => set.check_inclusion(set, plenty) == :holds)
  timed("instructions: difference", () => {
    set.difference(set, plenty, plenty).states().size == 3 * count + 1
  })

  timed("instructions: both, by two differences", () => {
    outside = set.difference(set, plenty, plenty)
    set.difference(outside, plenty, plenty).states().size == 3 * count + 1
  })

  rules = repeated("neg(expr) -> negated%  op%(negated%) -> expr", count)
  negations = Automaton.parse("x -> expr  neg(expr) -> expr  accept [expr]  {rules}")
  deep = Tree.parse("neg(".repeat(100_000) + "x" + ")".repeat(100_000))
  timed("instructions: a deep tree", () => negations.accepts(deep))
}

fn main() {
  long_lists(100_000)
  dense_rules(300)
  copied_sets(5_000)
  many_states_at_once(25_000)
}
