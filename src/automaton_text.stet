// Automata as text: rules such as `call(name, expr*) -> expr` and `@odd(item) -> even`, and
// `accept [expr]`.

part of automaton

pub fn Automaton.parse(text: Str) -> Automaton fails ParseError {
  var input = Tokens(text), rules = List<Rule>(), accepting: List<Text>? = none
  while input.peek() is not none {
    decreases input.remaining()

    start = input.offset()
    extends = input.eat("@")
    symbol = input.read_name(if extends { "a state" } else { "a symbol" })
    if not extends and symbol == "accept" and input.eat("[") {
      if accepting is not none { fail input.error_at(start, "there's already an accept list") }
      accepting = read_accepting(edit input)
    } else {
      (children, marks) = read_children(edit input)
      input.eat_or_fail("->")
      rules.push(Rule { symbol, children, state: input.read_name("a state"), marks, extends })
    }
  }

  // A forgotten list would make the empty set, which passes every inclusion test.
  accepting_names = accepting else fail input.error("expected an accept list, as in accept [state]")
  Automaton(rules, accepting_names)
}

// Reads what follows the opening bracket of an accept list.
fn read_accepting(edit input: Tokens) -> List<Text> fails ParseError {
  claim input.remaining() <= (old input).remaining()

  var states = List<Text>()
  while not input.eat("]") {
    decreases input.remaining()

    states.push(read_listed_state(edit input, states.is_empty(), "]"))
  }

  states
}

// Reads a rule's children and their marks, if it has any.
fn read_children(edit input: Tokens) -> (List<Text>, List<Mark>) fails ParseError {
  claim input.remaining() <= (old input).remaining()

  if not input.eat("(") { return ([], []) }
  var children = List<Text>(), marks = List<Mark>()
  while not input.eat(")") {
    decreases input.remaining()

    child = read_listed_state(edit input, children.is_empty(), ")")
    if next_mark(edit input) is some(found) {
      input.eat_or_fail(found.spelling)
      if next_mark(edit input) is not none { fail input.error("a child can have only one mark") }
      marks.grow_to(children.size, :one)
      marks.push(found)
    }

    children.push(child)
  }

  (children, marks)
}

fn read_listed_state(edit input: Tokens, is_first: Bool, closing: Str) -> Text fails ParseError {
  claim input.remaining() <= (old input).remaining() - if succeeds { 1 } else { 0 }

  if not is_first and not input.eat(",") { fail input.error("expected a comma or {closing}") }

  input.read_name("a state")
}

// Moves to the next token, and returns the mark that it is, if any.
fn next_mark(edit input: Tokens) -> Mark? {
  claim input.remaining() <= (old input).remaining()

  first_byte = try input.peek()
  Mark.all.first_where(mark => mark.spelling.get(0) == first_byte)
}

pub Rule is Shown {
  fn text(self) -> Text {
    var out = if @extends { "@{syntax.spelled(@symbol)}" } else { syntax.spelled(@symbol) }
    for i, child in @children {
      out.add(if i == 0 { "(" } else { ", " })
      out.add("{syntax.spelled(child)}{mark_at(@marks, i).spelling}")
    }

    if not @children.is_empty() { out.add(")") }
    out + " -> {syntax.spelled(@state)}"
  }
}

pub Automaton is Shown {
  fn text(self) -> Text {
    var out = ""
    for rule in @rules() { out.add("{rule}\n") }
    out + "accept [{listed(@accepting_states())}]"
  }
}

fn listed(names: [Text]) -> Text { names.map(name => syntax.spelled(name)).join(", ") }
