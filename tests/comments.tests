// Where a comment ends, in a set or a tree.

import tree_automata { Automaton, ParseError, Tree }

test "a rule after a comment is read, however the comment's line ends" {
  set = Automaton.parse("a -> p  accept [p]  # note{each("\r", "\r\n", "\n")}b -> p")
  expect set.rules().size == 2 and set.accepts(Tree.leaf("b"))
  expect set.check_inclusion(Automaton.parse("a -> p  accept [p]"), 10_000_000)
    == :counterexample(Tree.leaf("b"))
}

test "a child after a comment is read" {
  expect Tree.parse("f(a, # one\rb, # two\nc)") == Tree.parse("f(a, b, c)")
}

test "only a line feed starts a new line in an error" {
  expect Automaton.parse("a -> p # x\r-> p  accept [p]") fails ParseError {
    message: "expected a symbol",
    line: 1,
    column: 12,
    ..,
  }
}

test "inside quotes, a # and a carriage return are part of the name" {
  set = Automaton.parse("\"a#b\rc\" -> p  accept [p]")
  expect set.accepts(Tree.leaf("a#b\rc")) and set.accepts(Tree.parse("\"a#b\rc\""))
  expect not set.accepts(Tree.parse(`"a#bc"`))
}
