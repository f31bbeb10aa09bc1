// What several files of tests share, apart from the models.

import tree_automata { Automaton, ParseError }
import ./model { Grammar }

// A budget for when it isn't what's tested. A few random pairs of sets need a large one.
pub const plenty = 10_000_000

// A budget that a test's small sets have to stay within, even with marks.
pub const limit = 100_000

pub fn listing_of(set: Automaton) -> Grammar {
  Grammar { rules: set.rules(), accepting: set.accepting_states() }
}

// Returns where and why a text is refused, or else "accepted".
pub fn refusal<T>(parse: fn(Str) -> T fails ParseError, text: Str) -> Text {
  _ = parse(text) catch e { return "{e.line}:{e.column} {e.message}" }
  "accepted"
}
