// Writes the rules of a large set from a pattern.

import tree_automata { Automaton }

// Returns the pattern for each number from `start` up to `end`, with that number in place of each
// `%`, and the next one in place of each `^`.
pub fn numbered(pattern: Str, end: Size, start: Size = 0) -> List<Text> {
  List.filled_by(end - start, i => {
    pattern.replace("%", "{start + i}").replace("^", "{start + i + 1}")
  })
}

pub fn repeated(pattern: Str, end: Size, start: Size = 0) -> Text {
  numbered(pattern, end, start).join(" ")
}

expect repeated("s(%) -> ^", 3, start: 1) == "s(1) -> 2 s(2) -> 3"

// Expressions with many instructions, whose operands look alike but have states of their own. So a
// small tree has many states at once.
pub fn instructions(count: Int) -> Automaton {
  pattern = "reg -> reg%  imm -> imm%  add(reg%, imm%) -> address%  op%(address%, expr) -> expr"
  Automaton.parse("x -> expr  accept [expr] " + repeated(pattern, count))
}
