// Times calls whose results grow far faster than their inputs. A budget has to stop them quickly.

import random
import tasks
import tree_automata { Automaton, OverBudget, Rule, Tree }
import ./patterns { instructions, numbered, repeated }
import ./timing { plenty, timed }

// What an intersection may take before it says that it ran out of budget.
const limits_to_run_out = tasks.Limits { cpu: :total(5s), memory: 500_000_000 }

fn runs_out<T>(expected: OverBudget, attempt: fn() -> T fails OverBudget) -> Bool {
  _ = attempt() catch e { return e == expected }
  false
}

// Chains with an `a` that's `distance` below the root. A deterministic automaton for them needs
// 2^distance states.
fn chains(distance: Int) -> Automaton {
  text = "end -> any  a(any) -> any  b(any) -> any  a(any) -> 1  accept [{distance}] "
  Automaton.parse(text + repeated("a(%) -> ^  b(%) -> ^", distance, start: 1))
}

fn many_subsets() {
  small = chains(16)
  large = chains(200)
  timed("chains: yes", () => large.check_inclusion(large, 1_000) == :holds)
  timed("chains: complement", () => {
    small.complement(small.symbols(), plenty, plenty).states().size == 1 << 16
  })

  timed("chains: complement runs out", () => {
    runs_out(:states(100_000), () => large.complement(large.symbols(), 100_000, plenty))
  })

  // Here no set of states is a subset of another, so the search can drop nothing.
  text = "end -> any  a(any) -> any  b(any) -> any  a(any) -> a1  b(any) -> b1"
  pattern = "a(a%) -> a^  b(a%) -> a^  end -> a^  a(b%) -> b^  b(b%) -> b^  end -> b^"
  accepting = numbered("a^, b^", 60).join(", ")
  hard = Automaton.parse("{text}  {repeated(pattern, 60, start: 1)}  accept [any, {accepting}]")
  timed("chains: inclusion runs out", () => {
    all = Automaton.all_trees(hard.symbols())
    runs_out(:states(100_000), () => all.check_inclusion(hard, 100_000))
  })
}

fn expect_to_run_out(
  title: Str,
  left: Automaton,
  right: Automaton,
  max_states: Size,
  max_rules: Size,
  expected: OverBudget,
) {
  timed("{title}: intersection runs out", () => {
    runs_out(expected, () => left.intersection(right, max_states, max_rules))
  }, limits_to_run_out)
}

// Trees of `x` and `f`, in which any node can have any of the states.
fn every_rule(count: Int) -> Automaton {
  var text = "accept [q0]"
  for i in 0..count {
    text.add(" x -> q{i}")
    for j in 0..count { text.add(repeated(" f(q{i}, q{j}) -> q%", count)) }
  }

  Automaton.parse(text)
}

fn intersection_budgets() {
  timed("10 instructions: intersection", () => {
    both = instructions(10).intersection(instructions(10), 301, 311)
    both.states().size == 301
      and both.rules().size == 311
      and both.accepts(Tree.parse("op3(add(reg, imm), x)"))
      and not both.accepts(Tree.parse("op3(add(imm, reg), x)"))
  })

  for count in [1_500, 25_000] {
    set = instructions(count)
    expect_to_run_out("{count} instructions", set, set, 100_000, 1_000_000, :states(100_000))
  }

  timed("every rule of 5 states: intersection", () => {
    both = every_rule(5).intersection(every_rule(5), 1_000, 100_000)
    both.states().size == 25 and both.rules().size == 15_650
  })

  dense = every_rule(30)
  expect_to_run_out("every rule of 30 states", dense, dense, 1_000, 100_000, :rules(100_000))
}

// Returns a set with `count` rules for `f`, each of which needs its own leaf at one position and
// takes any leaf at the others.
fn leaf_at(position: Int, arity: Size, count: Size) -> Automaton {
  var rules = List<Rule>()
  for n in 0..count {
    children = List.filled_by(arity, i => if i == position { "leaf{n}" } else { "any" })
    rules.push(Rule { symbol: "x{n}", state: "any" })
    rules.push(Rule { symbol: "x{n}", state: "leaf{n}" })
    rules.push(Rule { symbol: "f", children, state: "root{n}" })
  }

  Automaton(rules, numbered("root%", count))
}

// Each rule for `f` on the left meets each on the right, though their children have few pairs of
// states. Either limit alone has to stop that, whichever children the rules multiply at.
fn multiplying_rules(count: Size) {
  for seed in 0..12 {
    var rng = random.new(u64(seed))
    arity = 2 + rng.below(6)
    first = rng.below(arity)
    second = (first + 1 + rng.below(arity - 1)) % arity
    left = leaf_at(first, arity, count)
    right = leaf_at(second, arity, count)
    expect_to_run_out("many roots {seed}", left, right, 100_000, Size.max_items(), :states(100_000))
    expect_to_run_out("many rules {seed}", left, right, Size.max_items(), 100_000, :rules(100_000))
  }

  // Here each pair of rules has many more children to pass before it's whole.
  (left, right) = (leaf_at(0, 200, 1_000), leaf_at(1, 200, 1_000))
  expect_to_run_out("many wide rules", left, right, Size.max_items(), 10_000, :rules(10_000))
}

fn main() {
  many_subsets()
  intersection_budgets()
  multiplying_rules(10_000)
}
