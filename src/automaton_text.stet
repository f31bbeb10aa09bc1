// Automata as text: rules such as `add(number, number) -> number`, and `accept [number]`.

part of automaton

pub fn Automaton.parse(text: Str) -> Automaton fails ParseError {
  var input = syntax.scanner(text), rules = List<Rule>(), accepting: List<Text>? = none
  while input.skip_to_token() is not none {
    decreases input.remaining()

    start = input.offset()
    symbol = syntax.read_name(edit input, "a symbol")
    if symbol == "accept" and input.eat_token("[") {
      if accepting is not none { fail input.error_at(start, "there's already an accept list") }
      accepting = read_states(edit input, "]")
    } else {
      children = if input.eat_token("(") { read_states(edit input, ")") } else { [] }
      input.expect_token("->")
      rules.push(Rule { symbol, children, state: syntax.read_name(edit input, "a state") })
    }
  }

  // A forgotten list would make the empty set, which passes every inclusion test.
  accepting_names = accepting else fail input.error("expected an accept list, as in accept [state]")
  Automaton(rules, accepting_names)
}

// Reads states with commas between them, and then the closing bracket.
fn read_states(edit input: Scanner, closing: Str) -> List<Text> fails ParseError {
  claim input.remaining() <= (old input).remaining()

  var states = List<Text>()
  while not input.eat_token(closing) {
    decreases input.remaining()

    if not states.is_empty() and not input.eat_token(",") {
      fail input.error("expected a comma or {closing}")
    }

    states.push(syntax.read_name(edit input, "a state"))
  }

  states
}

pub Rule is Shown {
  fn text(self) -> Text {
    children = if @children.is_empty() { "" } else { "({listed(@children)})" }
    "{syntax.spelled(@symbol)}{children} -> {syntax.spelled(@state)}"
  }
}

pub Automaton is Shown {
  fn text(self) -> Text {
    var out = ""
    for rule in @rules() { out.add("{rule}\n") }
    out + "accept [{listed(@accepting_states())}]"
  }
}

fn listed(names: [Text]) -> Text { names.map(name => syntax.spelled(name)).join(", ") }
