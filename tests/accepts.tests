import random
import tree_automata { Automaton, Rule, Tree }
import ./marked_model { statements, widest, written_out }
import ./model

const sum_rules: List<Rule> = [
  Rule { symbol: "zero", state: "number" },
  Rule { symbol: "zero", state: "flag" },
  Rule { symbol: "add", children: ["number", "number"], state: "number" },
  Rule { symbol: "not", children: ["flag"], state: "flag" },
]

test "a tree is accepted if some choice of rules gives its root an accepting state" {
  sums = Automaton(sum_rules, ["number"])
  expect sums.accepts(Tree.parse("add(zero, add(zero, zero))"))
  expect not sums.accepts(Tree.parse("not(zero)"))
  expect not sums.accepts(Tree.parse("add(zero, not(zero))"))
}

test "an unknown symbol, or the wrong number of children, is rejected" {
  text = each("one", "add", "add(zero)", "add(zero, zero, zero)", "zero(zero)")
  expect not Automaton(sum_rules, ["number", "flag"]).accepts(Tree.parse(text))
}

test "the states of each node show where a tree goes wrong" {
  states = Automaton(sum_rules, ["number"]).node_states(Tree.parse("add(zero, not(zero))"))
  expect states == [["number", "flag"], ["flag"], []]
}

test "an automaton gives back its rules and states, each once" {
  sums = Automaton(sum_rules + sum_rules, ["text", "number", "text"])
  expect sums.rules() == sum_rules
  expect sums.states() == ["number", "flag", "text"]
  expect sums.accepting_states() == ["number", "text"]
}

test "accepts agrees with the model on every small tree" (seed: u64) {
  var rng = random.new(seed)
  grammar = model.random_grammar(edit rng)
  automaton = grammar.automaton()
  for term in model.terms_up_to(5) {
    expect automaton.accepts(term.tree()) == grammar.accepts(term)
  }
}

test "a marked child stands for a list of children, or an optional one" {
  set = Automaton.parse(statements)
  for text in ["return(call(f))", "block(return, return(call(f, x, x, x)))"] {
    expect set.accepts(Tree.parse(text))
  }

  for text in ["block", "return(x, x)", "return(call(x))"] {
    expect not set.accepts(Tree.parse(text))
  }

  expect "{set}" == statements and set.states() == ["expr", "name", "stmt"]
}

test "a mark inside quotes is part of the name" {
  set = Automaton.parse(`a -> "p*"  f("p*") -> s  accept [s]`)
  expect set.accepts(Tree.parse("f(a)"))
  expect not set.accepts(Tree.parse(each("f", "f(a, a)")))
}

test "an extension gives more children to a node that has a state" {
  pairs = Automaton.parse(
    "k -> key  v -> value  map -> pairs  @pairs(key, value) -> pairs  accept [pairs]"
  )
  expect pairs.accepts(Tree.parse(each("map", "map(k, v, k, v)")))
  expect not pairs.accepts(Tree.parse(each("map(k, v, k)", "k(k, v)", "map(map, k, v)")))
}

test "a node has just the states that the written-out rules give it" (seed: u64) {
  var rng = random.new(seed)
  grammar = marked_model.random_grammar(edit rng)
  (set, plain) = (grammar.automaton(), written_out(grammar, widest))
  expect set.rules() == Set.of(grammar.rules).keys()
  for term in marked_model.small_terms() {
    tree = term.tree()
    expect set.accepts(tree) == plain.accepts(term)
    expect set.node_states(tree).last() == set.states().filter(state => plain.can_give(term, state))
  }
}

test "a node is still read rightly once there are too many sets of states to store" {
  var rng = random.new(1)
  set = Automaton.parse("a -> p  b -> p  a -> x  f(p*, x{", p".repeat(500)}) -> s  accept [s]")
  var children = List.filled_by(18_000, _ => Tree.leaf(["a", "b"][rng.below(2)]))
  deciding = each("a", "b")
  children[children.size - 501] = Tree.leaf(deciding)
  expect set.accepts(Tree("f", children)) == (deciding == "a")
}
