import random
import tree_automata { Automaton, Symbol, Tree }
import ./marked_model

fn arities(rules: Str) -> Text {
  symbols = Automaton.parse("{rules}  accept []").symbols()
  symbols
    .map(symbol => "{symbol.name}{symbol.arity}{if symbol.or_more { "+" } else { "" }}")
    .join(" ")
}

test "a list gives its fewest children or more, and optional children give each count" {
  expect arities("a -> p  f(p+) -> p") == "a0 f1+"
  expect arities("f(p, p*, p?, p+) -> p  f(p, p) -> p  f(q+, q) -> q") == "f2+ f2"
  expect arities("f(p?, p, p?) -> p  f(p) -> p") == "f1 f2 f3"
  expect arities("a -> p  f(p, p?) -> s  @s(p) -> t") == "a0 f1+"
}

test "all the trees of an alphabet may have this many children or more" {
  all = Automaton.all_trees([
    Symbol { name: "a", arity: 0 },
    Symbol { name: "f", arity: 2, or_more: true },
  ])
  expect all.accepts(Tree.parse(each("a", "f(a, a)", "f(a, f(a, a, a, a), a)")))
  expect not all.accepts(Tree.parse(each("f", "f(a)", "a(a, a)")))
}

test "a symbol only shows or_more if it's set" {
  expect "{[Symbol { name: "[\"]", arity: 1 }]}" == `[Symbol { name: "[\"]", arity: 1 }]`
  expect "{Symbol { name: "f", arity: 1, or_more: true }}"
    == `Symbol { name: "f", arity: 1, or_more: true }`
}

test "a set's symbols cover its trees" (seed: u64) {
  var rng = random.new(seed)
  set = marked_model.random_grammar(edit rng).automaton()
  all = Automaton.all_trees(set.symbols())
  expect all.symbols() == set.symbols()
  for term in marked_model.small_terms() {
    if set.accepts(term.tree()) { expect all.accepts(term.tree()) }
  }
}
