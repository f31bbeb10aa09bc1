// Automata as text: rules such as `call(name, expr*) -> expr` and `@odd(item) -> even`, and
// `accept [expr]`.

part of automaton

pub fn Automaton.parse(text: Str) -> Automaton fails ParseError {
  var input = scan.new(text), rules = List<Rule>(), accepting: List<Text>? = none
  while syntax.skip_to_token(edit input) is not none {
    decreases input.remaining()

    start = input.offset()
    extends = input.eat("@")
    symbol = syntax.read_name(edit input, if extends { "a state" } else { "a symbol" })
    if not extends and symbol == "accept" and syntax.eat_token(edit input, "[") {
      if accepting is not none { fail input.error_at(start, "there's already an accept list") }
      accepting = read_accepting(edit input)
    } else {
      (children, marks) = read_children(edit input)
      syntax.expect_token(edit input, "->")
      rules.push(Rule {
        symbol,
        children,
        state: syntax.read_name(edit input, "a state"),
        marks,
        extends,
      })
    }
  }

  // A forgotten list would make the empty set, which passes every inclusion test.
  accepting_names = accepting else fail input.error("expected an accept list, as in accept [state]")
  Automaton(rules, accepting_names)
}

// Reads what follows the opening bracket of an accept list.
fn read_accepting(edit input: Scanner) -> List<Text> fails ParseError {
  claim input.remaining() <= (old input).remaining()

  var states = List<Text>()
  while not syntax.eat_token(edit input, "]") {
    decreases input.remaining()

    states.push(read_listed_state(edit input, states.is_empty(), "]"))
  }

  states
}

// Reads a rule's children and their marks, if it has any.
fn read_children(edit input: Scanner) -> (List<Text>, List<Mark>) fails ParseError {
  claim input.remaining() <= (old input).remaining()

  if not syntax.eat_token(edit input, "(") { return ([], []) }
  var children = List<Text>(), marks = List<Mark>()
  while not syntax.eat_token(edit input, ")") {
    decreases input.remaining()

    child = read_listed_state(edit input, children.is_empty(), ")")
    if next_mark(edit input) is some(found) {
      syntax.expect_token(edit input, found.spelling)
      if next_mark(edit input) is not none { fail input.error("a child can have only one mark") }
      marks.grow_to(children.size, :one)
      marks.push(found)
    }

    children.push(child)
  }

  (children, marks)
}

fn read_listed_state(edit input: Scanner, is_first: Bool, closing: Str) -> Text fails ParseError {
  claim input.remaining() <= (old input).remaining() - if succeeds { 1 } else { 0 }

  if not is_first and not syntax.eat_token(edit input, ",") {
    fail input.error("expected a comma or {closing}")
  }

  syntax.read_name(edit input, "a state")
}

// Moves to the next token, and returns the mark that it is, if any.
fn next_mark(edit input: Scanner) -> Mark? {
  claim input.remaining() <= (old input).remaining()

  match try syntax.skip_to_token(edit input) {
    '?' => :optional
    '*' => :any_number
    '+' => :one_or_more
    else => none
  }
}

pub Rule is Shown {
  fn text(self) -> Text {
    var out = if @extends { "@{syntax.spelled(@symbol)}" } else { syntax.spelled(@symbol) }
    for i, child in @children {
      out.add(if i == 0 { "(" } else { ", " })
      out.add("{syntax.spelled(child)}{mark_at(@marks, i).spelling}")
    }

    if not @children.is_empty() { out.add(")") }
    out + " -> {syntax.spelled(@state)}"
  }
}

pub Automaton is Shown {
  fn text(self) -> Text {
    var out = ""
    for rule in @rules() { out.add("{rule}\n") }
    out + "accept [{listed(@accepting_states())}]"
  }
}

fn listed(names: [Text]) -> Text { names.map(name => syntax.spelled(name)).join(", ") }
