import tree_automata { Automaton, ParseError, Rule, Tree }

fn refusal(text: Str) -> Text {
  _ = Automaton.parse(text) catch e { return "{e.line}:{e.column} {e.message}" }
  "accepted"
}

test "rules are read with any spacing and comments, and written in one way" {
  sums = Automaton.parse("accept[sum]  # comes first\n one()->sum \"+\"(sum,\n sum) -> sum\n")
  expect sums.accepts(Tree.parse(`"+"(one, one)`))
  expect "{sums}" == "one -> sum\n\"+\"(sum, sum) -> sum\naccept [sum]"
}

test "accept can be a symbol or a state" {
  set = Automaton.parse("accept -> accept  accept(accept) -> top  accept [top]")
  expect set.accepts(Tree.parse("accept(accept)"))
}

test "a mistake is reported with its place" {
  expect refusal("a -> p") == "1:7 expected an accept list, as in accept [state]"
  expect refusal("accept []\naccept [p]") == "2:1 there's already an accept list"
  expect refusal("f(p q) -> p") == "1:5 expected a comma or )"
  expect refusal("f(p,) -> p") == "1:5 expected a state"
  expect refusal("accept [p") == "1:10 expected a comma or ]"
  expect refusal("a ->") == "1:5 expected a state"
  expect refusal("-> p") == "1:1 expected a symbol"
  expect refusal("a p").starts_with("1:3 ")
}

test "any automaton reads back" (rules: List<Rule>, accepting: List<Text>) {
  written = Automaton(rules, accepting)
  reread = Automaton.parse("{written}")
  expect reread.rules() == written.rules()
  expect reread.accepting_states() == written.accepting_states()
}

type Token = Int where 0 <= it < 10

test "any text is refused, or is an automaton that reads back" (tokens: List<Token>) {
  spellings = ["p ", "f(", ")", ",", "->", "a -> p ", "accept [", "]", "\"", "accept [p]"]
  text = tokens.map(token => spellings[token]).join("")
  set = Automaton.parse(text) catch ParseError(_) { return }
  expect "{Automaton.parse("{set}")}" == "{set}"
}
