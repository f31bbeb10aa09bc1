import random
import tree_automata { Automaton, Rule, Tree }
import ./model

const sum_rules: List<Rule> = [
  Rule { symbol: "zero", state: "number" },
  Rule { symbol: "zero", state: "flag" },
  Rule { symbol: "add", children: ["number", "number"], state: "number" },
  Rule { symbol: "not", children: ["flag"], state: "flag" },
]

test "a tree is accepted if some choice of rules gives its root an accepting state" {
  sums = Automaton(sum_rules, ["number"])
  expect sums.accepts(Tree.parse("add(zero, add(zero, zero))"))
  expect not sums.accepts(Tree.parse("not(zero)"))
  expect not sums.accepts(Tree.parse("add(zero, not(zero))"))
}

test "an unknown symbol, or the wrong number of children, is rejected" {
  text = each("one", "add", "add(zero)", "add(zero, zero, zero)", "zero(zero)")
  expect not Automaton(sum_rules, ["number", "flag"]).accepts(Tree.parse(text))
}

test "the states of each node show where a tree goes wrong" {
  states = Automaton(sum_rules, ["number"]).node_states(Tree.parse("add(zero, not(zero))"))
  expect states == [["number", "flag"], ["flag"], []]
}

test "an automaton gives back its rules and states, each once" {
  sums = Automaton(sum_rules + sum_rules, ["text", "number", "text"])
  expect sums.rules() == sum_rules
  expect sums.states() == ["number", "flag", "text"]
  expect sums.accepting_states() == ["number", "text"]
}

test "accepts agrees with the model on every small tree" (seed: u64) {
  var rng = random.new(seed)
  grammar = model.random_grammar(edit rng)
  automaton = grammar.automaton()
  for term in model.terms_up_to(5) {
    expect automaton.accepts(term.tree()) == grammar.accepts(term)
  }
}
