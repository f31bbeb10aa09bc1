// Where a comment ends, in a set or a tree.

import random
import tree_automata { Automaton, ParseError, Tree }

test "a rule after a comment is read, however the comment's line ends" {
  set = Automaton.parse("a -> p  accept [p]  # note{each("\r", "\r\n", "\n")}b -> p")
  expect set.rules().size == 2 and set.accepts(Tree.leaf("b"))
  expect set.check_inclusion(Automaton.parse("a -> p  accept [p]"), 10_000_000)
    == :counterexample(Tree.leaf("b"))
}

test "a child after a comment is read" {
  expect Tree.parse("f(a, # one\rb, # two\nc)") == Tree.parse("f(a, b, c)")
}

test "only a line feed starts a new line in an error" {
  expect Automaton.parse("a -> p # x\r-> p  accept [p]") fails ParseError {
    message: "expected a symbol",
    line: 1,
    column: 12,
    ..,
  }
}

test "inside quotes, a # and a carriage return are part of the name" {
  set = Automaton.parse("\"a#b\rc\" -> p  accept [p]")
  expect set.accepts(Tree.leaf("a#b\rc")) and set.accepts(Tree.parse("\"a#b\rc\""))
  expect not set.accepts(Tree.parse(`"a#bc"`))
}

// Joins the tokens with comments of every ending. Returns that text, and the same text with a space
// for each character of its comments.
fn with_and_without_comments(edit rng: random.Rng, tokens: [Str]) -> (Text, Text) {
  var commented = "", blanked = ""
  for token in tokens {
    for _ in 0..rng.below(3) {
      comment = ["#", "# é", "##", "#\"", "# z -> p", "#, z)"][rng.below(6)]
      ending = ["\r", "\n", "\r\n", "\n\r", "\r\t"][rng.below(5)]
      commented.add("{comment}{ending}")
      blanked.add("{" ".repeat(comment.char_count())}{ending}")
    }

    // Some texts lack a token, so that their errors are compared too.
    if rng.below(2 * tokens.size) == 0 { continue }
    commented.add("{token} ")
    blanked.add("{token} ")
  }

  (commented + "# end", blanked + "     ")
}

test "a set or a tree reads the same with spaces in place of its comments" (seed: u64) {
  var rng = random.new(seed)
  set = "a -> p f ( p * , \"#\r\" ? , p ) -> q @ q ( p + ) -> q accept [ p , q ] b ( ) -> p"
  sets = with_and_without_comments(edit rng, set.split(' ').list())
  expect read_set(sets.0) == read_set(sets.1)

  trees = with_and_without_comments(edit rng, "f ( $1 = g ( ) , \"#\r\" , $1 )".split(' ').list())
  expect read_tree(trees.0) == read_tree(trees.1)
}

fn read_set(text: Str) -> Text {
  ("{Automaton.parse(text)}") catch e { "{e}" }
}

fn read_tree(text: Str) -> Text {
  ("{Tree.parse(text)}") catch e { "{e}" }
}
