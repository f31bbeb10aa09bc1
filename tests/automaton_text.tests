import tree_automata { Automaton, ParseError, Rule, Tree }
import ./helpers { refusal }

test "rules are read with any spacing and comments, and written in one way" {
  sums = Automaton.parse("accept[sum]  # comes first\n one()->sum \"+\"(sum,\n sum) -> sum\n")
  expect sums.accepts(Tree.parse(`"+"(one, one)`))
  expect "{sums}" == "one -> sum\n\"+\"(sum, sum) -> sum\naccept [sum]"
}

test "accept can be a symbol or a state" {
  set = Automaton.parse("accept -> accept  accept(accept) -> top  accept [top]")
  expect set.accepts(Tree.parse("accept(accept)"))
}

test "a mistake is reported with its place" {
  expect refusal(Automaton.parse, "a -> p") == "1:7 expected an accept list, as in accept [state]"
  expect refusal(Automaton.parse, "accept []\naccept [p]") == "2:1 there's already an accept list"
  expect refusal(Automaton.parse, "f(p q) -> p") == "1:5 expected a comma or )"
  expect refusal(Automaton.parse, "f(p,) -> p") == "1:5 expected a state"
  expect refusal(Automaton.parse, "accept [p") == "1:10 expected a comma or ]"
  expect refusal(Automaton.parse, "a ->") == "1:5 expected a state"
  expect refusal(Automaton.parse, "-> p") == "1:1 expected a symbol"
  expect refusal(Automaton.parse, "a p").starts_with("1:3 ")
}

test "a byte order mark before a set is refused" {
  expect refusal(Automaton.parse, "\u{FEFF}a -> p  accept [p]") == "1:1 expected a symbol"
}

test "any automaton reads back" (rules: List<Rule>, accepting: List<Text>) {
  written = Automaton(rules, accepting)
  reread = Automaton.parse("{written}")
  expect reread.rules() == written.rules()
  expect reread.accepting_states() == written.accepting_states()
}

type Token = Int where 0 <= it < 10

test "any text is refused, or is an automaton that reads back" (tokens: List<Token>) {
  spellings = ["p ", "f(", ")", ",", "->", "a -> p ", "accept [", "]", "\"", "accept [p]"]
  text = tokens.map(token => spellings[token]).join("")
  set = Automaton.parse(text) catch ParseError(_) { return }
  expect "{Automaton.parse("{set}")}" == "{set}"
}

test "marks and extensions are written as they were given" {
  set = Automaton.parse("f(p, q * , r?, \"p*\"+, p) -> s  @ s(p+) -> t  @accept() -> t  accept [t]")
  expect "{set}" == "f(p, q*, r?, \"p*\"+, p) -> s\n@s(p+) -> t\n@accept -> t\naccept [t]"
  expect set.states() == ["p", "q", "r", "p*", "s", "t", "accept"]
}

test "a program builds and inspects marked rules without text" {
  call = Rule { symbol: "call", children: ["p*", "p"], marks: [:one, :any_number], state: "s" }
  longer = Rule { symbol: "s", extends: true, children: ["p"], state: "t" }
  expect "{call}" == `call("p*", p*) -> s` and "{longer}" == "@s(p) -> t"
  expect Automaton([call, longer, call], []).rules() == [call, longer]
  expect Automaton.parse("{call} {longer} accept []").rules() == [call, longer]
}

test "a listed rule has a mark for each child, or none at all" {
  plain = Rule { symbol: "f", children: ["p", "p"], state: "s" }
  padded = Rule { ..plain, marks: [:one, :one, :optional] }
  short = Rule { ..plain, marks: [:optional] }
  expect Automaton([padded, plain, short], []).rules()
    == [plain, Rule { ..plain, marks: [:optional, :one] }]
}

test "a second mark, or one that isn't after a child, is refused where it is" {
  expect refusal(Automaton.parse, "f(p*?) -> s  accept [s]") == "1:5 a child can have only one mark"
  expect refusal(Automaton.parse, "f(p) -> s*  accept [s]").starts_with("1:10 ")
  expect refusal(Automaton.parse, "accept [s*]").starts_with("1:10 ")

  text = each(
    "%f -> s",
    "f%(p) -> s",
    "f(%p) -> s",
    "f(p, %) -> s",
    "f(p+ %) -> s",
    "f(p) % -> s",
    "f -> %s",
    "@%s -> s",
    "@s% -> s",
    "accept% [s]",
    "accept [s]%",
  )
  column = text.cut('%').0.size + 1
  expect refusal(Automaton.parse, "a -> p\n" + text.replace("%", each("*", "+", "?")))
    .starts_with("2:{column} ")
}
