// Runs each operation on large inputs of the shapes that would make it slow, and prints the times.

import random
import tasks
import tree_automata { Automaton, Node, OverBudget, Rule, Symbol, Tree }
import ./patterns { numbered, repeated }
import ./timing { plenty, tight_limits, timed }

// What an intersection may take before it says that it ran out of budget.
const limits_to_run_out = tasks.Limits { cpu: :total(5s), memory: 500_000_000 }

// Lists of exactly `length` items, with a state for each shorter length.
fn lists(length: Int) -> Automaton {
  Automaton.parse(
    "x -> item  nil -> 0  accept [{length}] " + repeated("cons(item, %) -> ^", length)
  )
}

fn long_lists(length: Size) {
  exact = lists(length)
  longer = lists(length + 1)
  any_list = Automaton.parse("x -> item  nil -> list  cons(item, list) -> list  accept [list]")
  text = "cons(x, ".repeat(length) + "nil" + ")".repeat(length)
  list = Tree.parse(text)
  timed("lists: text", () => "{list}" == text and Automaton.parse("{exact}").accepts(list))
  timed("lists: trim", () => exact.trimmed().states().size == length + 2)
  timed("lists: example", () => exact.smallest_example() == list)
  timed("lists: union", () => longer.union(exact).accepts(list))
  timed(
    "lists: intersection",
    () => exact.intersection(longer, plenty, plenty).smallest_example() is none,
  )
  timed("lists: with a small set", () => any_list.intersection(exact, plenty, plenty).accepts(list))
  timed("lists: difference", () => exact.difference(longer, plenty, plenty).accepts(list))
  timed("lists: yes", () => exact.check_inclusion(exact, plenty) == :holds)
  timed("lists: no", () => exact.check_inclusion(longer, plenty) == :counterexample(list))
}

// Sums of ones, with a state for each remainder and a rule for each pair of them.
fn sums(modulus: Int, step: Int) -> Automaton {
  var text = "one -> 1  accept [0"
  for n in step..modulus {
    if n % step == 0 { text.add(", {n}") }
  }

  text.add("]")
  for a in 0..modulus {
    for b in 0..modulus { text.add(" add({a}, {b}) -> {(a + b) % modulus}") }
  }

  Automaton.parse(text)
}

fn dense_rules(modulus: Int) {
  multiples = sums(modulus, modulus)
  even = sums(modulus, 2)
  timed(
    "sums: intersection",
    () => multiples.intersection(even, plenty, plenty).states().size == modulus,
  )
  timed("sums: yes", () => multiples.check_inclusion(even, plenty) == :holds)
  timed("sums: complement", () => {
    multiples.complement(multiples.symbols(), plenty, plenty).rules().size == modulus * modulus + 1
  })
}

fn runs_out<T>(expected: OverBudget, attempt: fn() -> T fails OverBudget) -> Bool {
  _ = attempt() catch e { return e == expected }
  false
}

// Chains with an `a` that's `distance` below the root. A deterministic automaton for them needs
// 2^distance states.
fn chains(distance: Int) -> Automaton {
  text = "end -> any  a(any) -> any  b(any) -> any  a(any) -> 1  accept [{distance}] "
  Automaton.parse(text + repeated("a(%) -> ^  b(%) -> ^", distance, start: 1))
}

fn many_subsets() {
  small = chains(16)
  large = chains(200)
  timed("chains: yes", () => large.check_inclusion(large, 1_000) == :holds)
  timed("chains: complement", () => {
    small.complement(small.symbols(), plenty, plenty).states().size == 1 << 16
  })

  timed("chains: complement runs out", () => {
    runs_out(:states(100_000), () => large.complement(large.symbols(), 100_000, plenty))
  })

  // Here no set of states is a subset of another, so the search can drop nothing.
  text = "end -> any  a(any) -> any  b(any) -> any  a(any) -> a1  b(any) -> b1"
  pattern = "a(a%) -> a^  b(a%) -> a^  end -> a^  a(b%) -> b^  b(b%) -> b^  end -> b^"
  accepting = numbered("a^, b^", 60).join(", ")
  hard = Automaton.parse("{text}  {repeated(pattern, 60, start: 1)}  accept [any, {accepting}]")
  timed("chains: inclusion runs out", () => {
    all = Automaton.all_trees(hard.symbols())
    runs_out(:states(100_000), () => all.check_inclusion(hard, 100_000))
  })
}

// Expressions with many instructions, whose operands look alike but have states of their own. So a
// small tree has many states at once.
fn instructions(count: Int) -> Automaton {
  pattern = "reg -> reg%  imm -> imm%  add(reg%, imm%) -> address%  op%(address%, expr) -> expr"
  Automaton.parse("x -> expr  accept [expr] " + repeated(pattern, count))
}

fn many_states_at_once(count: Size) {
  set = instructions(count)
  timed("instructions: yes", () => set.check_inclusion(set, plenty) == :holds)
  timed("instructions: difference", () => {
    set.difference(set, plenty, plenty).states().size == 3 * count + 1
  })

  timed("instructions: both, by two differences", () => {
    outside = set.difference(set, plenty, plenty)
    set.difference(outside, plenty, plenty).states().size == 3 * count + 1
  })

  rules = repeated("neg(expr) -> negated%  op%(negated%) -> expr", count)
  negations = Automaton.parse("x -> expr  neg(expr) -> expr  accept [expr]  {rules}")
  deep = Tree.parse("neg(".repeat(100_000) + "x" + ")".repeat(100_000))
  timed("instructions: a deep tree", () => negations.accepts(deep))
}

fn expect_to_run_out(
  title: Str,
  left: Automaton,
  right: Automaton,
  max_states: Size,
  max_rules: Size,
  expected: OverBudget,
) {
  timed("{title}: intersection runs out", () => {
    runs_out(expected, () => left.intersection(right, max_states, max_rules))
  }, limits_to_run_out)
}

// Trees of `x` and `f`, in which any node can have any of the states.
fn every_rule(count: Int) -> Automaton {
  var text = "accept [q0]"
  for i in 0..count {
    text.add(" x -> q{i}")
    for j in 0..count { text.add(repeated(" f(q{i}, q{j}) -> q%", count)) }
  }

  Automaton.parse(text)
}

fn intersection_budgets() {
  timed("10 instructions: intersection", () => {
    both = instructions(10).intersection(instructions(10), 301, 311)
    both.states().size == 301
      and both.rules().size == 311
      and both.accepts(Tree.parse("op3(add(reg, imm), x)"))
      and not both.accepts(Tree.parse("op3(add(imm, reg), x)"))
  })

  for count in [1_500, 25_000] {
    set = instructions(count)
    expect_to_run_out("{count} instructions", set, set, 100_000, 1_000_000, :states(100_000))
  }

  timed("every rule of 5 states: intersection", () => {
    both = every_rule(5).intersection(every_rule(5), 1_000, 100_000)
    both.states().size == 25 and both.rules().size == 15_650
  })

  dense = every_rule(30)
  expect_to_run_out("every rule of 30 states", dense, dense, 1_000, 100_000, :rules(100_000))
}

// Returns a set with `count` rules for `f`, each of which needs its own leaf at one position and
// takes any leaf at the others.
fn leaf_at(position: Int, arity: Size, count: Size) -> Automaton {
  var rules = List<Rule>()
  for n in 0..count {
    children = List.filled_by(arity, i => if i == position { "leaf{n}" } else { "any" })
    rules.push(Rule { symbol: "x{n}", state: "any" })
    rules.push(Rule { symbol: "x{n}", state: "leaf{n}" })
    rules.push(Rule { symbol: "f", children, state: "root{n}" })
  }

  Automaton(rules, numbered("root%", count))
}

// Each rule for `f` on the left meets each on the right, though their children have few pairs of
// states. Either limit alone has to stop that, whichever children the rules multiply at.
fn multiplying_rules(count: Size) {
  for seed in 0..12 {
    var rng = random.new(u64(seed))
    arity = 2 + rng.below(6)
    first = rng.below(arity)
    second = (first + 1 + rng.below(arity - 1)) % arity
    left = leaf_at(first, arity, count)
    right = leaf_at(second, arity, count)
    expect_to_run_out("many roots {seed}", left, right, 100_000, Size.max_items(), :states(100_000))
    expect_to_run_out("many rules {seed}", left, right, Size.max_items(), 100_000, :rules(100_000))
  }

  // Here each pair of rules has many more children to pass before it's whole.
  (left, right) = (leaf_at(0, 200, 1_000), leaf_at(1, 200, 1_000))
  expect_to_run_out("many wide rules", left, right, Size.max_items(), 10_000, :rules(10_000))
}

// Returns a few rules that give some tree the state "0".
fn small_rules(edit rng: random.Rng) -> List<Rule> {
  loop {
    rules = List.filled_by(6, _ => {
      arity = rng.below(3)
      children = List.filled_by(arity, _ => "{rng.below(3)}")
      Rule { symbol: "f{arity}", children, state: "{rng.below(3)}" }
    })

    if copies(rules, 1).trimmed().states().size == 3 { return rules }
  }
}

// Returns the set that these rules make, but with each state and rule there `count` times.
fn copies(rules: [Rule], count: Size) -> Automaton {
  var copied = List<Rule>()
  for n in 0..count {
    for rule in rules {
      children = rule.children.map(child => "{child}.{n}")
      copied.push(Rule { symbol: rule.symbol, children, state: "{rule.state}.{n}" })
    }
  }

  Automaton(copied, numbered("0.%", count))
}

fn counterexample_size(left: Automaton, right: Automaton) -> Text {
  match left.check_inclusion(right, plenty) {
    :holds => "none"
    :counterexample(tree) => "{tree.node_count()}"
  }
}

// Copies change no answer, and make no more kinds of tree to tell apart. So memory should only
// grow in step with them.
fn copied_sets(count: Size) {
  for seed in 0..8 {
    var rng = random.new(u64(seed))
    (first, second) = (small_rules(edit rng), small_rules(edit rng))
    (small_left, small_right) = (copies(first, 1), copies(second, 1))
    (left, right) = (copies(first, count), copies(second, count))
    timed("copies {seed}: inclusion", () => {
      left.check_inclusion(left, plenty) == :holds
        and counterexample_size(left, right) == counterexample_size(small_left, small_right)
    })

    timed("copies {seed}: difference", () => {
      left.difference(right, plenty, plenty).states().size
        == count * small_left.difference(small_right, plenty, plenty).states().size
    })

    tree = Tree.of_nodes(List.filled_by(50_000, at => {
      children = List.filled_by(min(at, 1 + rng.below(2)), i => Size(max(at - 1 - i, 0)))
      Node { symbol: "f{children.size}", children }
    }))

    timed("copies {seed}: a large tree", () => left.accepts(tree) == small_left.accepts(tree))
  }
}

fn wide_rule(arity: Size) {
  wide = Automaton.all_trees([Symbol { name: "x", arity: 0 }, Symbol { name: "f", arity }])
  timed("wide: intersection", () => wide.intersection(wide, plenty, plenty).rules().size == 2)
  timed("wide: yes", () => wide.check_inclusion(wide, plenty) == :holds)
  timed("wide: difference", () => wide.difference(wide, plenty, plenty).smallest_example() is none)
}

// Returns a set of one tree, whose root has many children with few or many states among them. The
// order of the children and of the rules decides which child is the last to be given its state.
fn wide_tree(edit rng: random.Rng, arity: Size) -> Automaton {
  state_count = [1, 2, 100, arity][rng.below(4)]
  var children = List.filled_by(arity, i => "s{i * state_count / arity}")
  var rules = List.filled_by(state_count, n => Rule { symbol: "x{n}", state: "s{n}" })
  match rng.below(3) {
    0 => children.reverse()
    1 => rng.shuffle(edit children)
    else => {}
  }

  rules.push(Rule { symbol: "row", children, state: "root" })
  Automaton(rules, ["root"])
}

fn wide_trees(arity: Size) {
  for seed in 0..12 {
    var rng = random.new(u64(seed))
    set = wide_tree(edit rng, arity)
    rule_count = set.rules().size
    title = "wide tree {seed}"
    timed("{title}: trim", () => set.trimmed().rules().size == rule_count)
    timed("{title}: example", () => set.smallest_example() is some(tree) and set.accepts(tree))
    timed(
      "{title}: intersection",
      () => set.intersection(set, plenty, plenty).rules().size == rule_count,
    )
    timed("{title}: yes", () => set.check_inclusion(set, plenty) == :holds)
    timed(
      "{title}: difference",
      () => set.difference(set, plenty, plenty).rules().size == rule_count,
    )
  }
}

// Returns a node whose children are leaves, which take these symbols in turn.
fn row(symbol: Str, leaves: [Text], length: Size) -> Tree {
  children = List.filled_by(length, i => Size(i % leaves.size))
  Tree.of_nodes(leaves.map(leaf => Node { symbol: leaf }) + [Node { symbol, children }])
}

fn long_blocks(length: Size) {
  set = Automaton.parse(
    "x -> expr  f -> name  call(name, expr*) -> expr  return(expr?) -> stmt"
      + "  block(stmt+) -> stmt  accept [stmt]"
  )
  timed("a long block", () => set.accepts(row("block", ["return"], length)), tight_limits)
}

fn combined_with_itself(title: Str, set: Automaton, limit: Size) {
  timed("{title}: yes", () => set.check_inclusion(set, limit) == :holds, tight_limits)
  timed(
    "{title}: intersection",
    () => set.intersection(set, limit, limit).smallest_example() is not none,
  )
  timed("{title}: difference", () => set.difference(set, limit, limit).smallest_example() is none)
}

fn many_optional_children(count: Size) {
  leaves = repeated("a% -> p%", count)
  children = numbered("p%?", count).join(", ")
  set = Automaton.parse("{leaves}  f({children}) -> s  accept [s]")
  timed("{count} optional children: trees", () => {
    set.accepts(Tree.parse("f(a3, a39)")) and not set.accepts(Tree.parse("f(a39, a3)"))
  }, tight_limits)

  combined_with_itself("{count} optional children", set, max(100_000, 4 * count * count))
}

fn many_lists(count: Size) {
  set = Automaton.parse("a -> p  b -> q  f({"p*, ".repeat(count)}q) -> s  accept [s]")
  timed("{count} lists: trees", () => {
    not set.accepts(row("f", ["a"], 10_000))
      and set.accepts(Tree.parse("f({"a, ".repeat(10_000)}b)"))
  }, tight_limits)

  combined_with_itself("{count} lists", set, max(100_000, 6 * count * count))
}

// Each symbol has a list of its own, but all make one kind of tree, or the work would be squared.
fn many_marked_rules(count: Size) {
  marked = Automaton.parse(repeated("f%(e*) -> e", count) + " accept [e]")
  leaves = Automaton.parse(repeated("f% -> e", count) + " accept [e]")
  combined_with_itself("many marked rules", marked, 4 * count)
  timed("many marked rules: plain", () => leaves.check_inclusion(marked, 4 * count) == :holds)
  timed(
    "many marked rules: complement",
    () => marked.complement(marked.symbols(), 4 * count, 4 * count).smallest_example() is none,
  )
}

// Each shorter list is a whole tree too, which the search finds first.
fn long_counterexample(length: Size) {
  text = "a -> p  f -> 0  accept [{numbered("%", length + 1).join(", ")}] "
    + repeated("@%(p) -> ^", length - 1)
  (shorter, longer) =
    (Automaton.parse(text), Automaton.parse("{text} @{length - 1}(p) -> {length}"))
  timed(
    "a long counterexample",
    () => longer.check_inclusion(shorter, plenty) == :counterexample(row("f", ["a"], length)),
  )
}

// The node has a new set of states after each child, and keeping them all would take 200 MB.
fn distant_child(length: Size) {
  var rng = random.new(1)
  set = Automaton.parse("a -> p  b -> p  a -> x  f(p*, x{", p".repeat(250)}) -> s  accept [s]")
  children = List.filled_by(length, _ => Size(rng.below(2)))
  tree = Tree.of_nodes([Node { symbol: "a" }, Node { symbol: "b" }, Node { symbol: "f", children }])
  timed("a distant child", () => set.accepts(tree) == (children[length - 251] == 0), tasks.Limits {
    cpu: :total(20s),
    memory: 100_000_000,
  })
}

// One number, with a state for each number up to it.
fn counting(prefix: Str, length: Size) -> Automaton {
  rules = repeated("s({prefix}%) -> {prefix}^", length)
  Automaton.parse("z -> {prefix}0  accept [{prefix}{length}]  {rules}")
}

fn many_shared_names(length: Size) {
  set = counting("n", length)
  timed("shared names: union", () => {
    twice = set.union(set)
    twice.states().size == 2 * length + 2
      and twice.accepting_states() == ["n{length}.1", "n{length}.2"]
  }, tight_limits)

  // Here `n` has to skip every number up to the length.
  leaf = Automaton.parse("x -> n  accept [n]")
  crowded = counting("n.", length).union(leaf)
  timed("taken numbers: union", () => {
    crowded.union(crowded).accepting_states()
      == ["n.{length}.1", "n.{length + 1}", "n.{length}.2", "n.{length + 2}"]
  }, tight_limits)
}

fn main() {
  many_shared_names(100_000)
  long_blocks(500_000)
  for count in [40, 300] {
    many_optional_children(count)
    many_lists(count)
  }

  many_marked_rules(50_000)
  long_counterexample(50_000)
  distant_child(200_000)
  intersection_budgets()
  multiplying_rules(10_000)
  long_lists(100_000)
  dense_rules(300)
  many_subsets()
  copied_sets(5_000)
  many_states_at_once(25_000)
  wide_trees(200_000)
  wide_rule(400_000)
}
