// What the text of a tree and the text of an automaton have in common: names and comments.

import scan { ParseError, Scanner }

const name_bytes = ascii_set_where(c => c is 'a'..='z' | 'A'..='Z' | '0'..='9' | '_' | '.')
const quote_or_escape = ascii_set("\"\\")

pub fn scanner(text: Str) -> Scanner { scan.new(text, scan.Comments { line: "#" }) }

// Reads a bare or quoted name. `role` says what it's for, as in "a symbol".
pub fn read_name(edit input: Scanner, role: Str) -> Text fails ParseError {
  claim input.remaining() <= (old input).remaining() - if succeeds { 1 } else { 0 }

  if input.eat_token("\"") { return read_quoted(edit input) }
  name = input.eat_word(name_bytes)
  if name.is_empty() { fail input.error("expected {role}") }
  name
}

// Reads what follows an opening quote.
fn read_quoted(edit input: Scanner) -> Text fails ParseError {
  proved require input.offset() > 0

  opening = input.offset() - 1
  var name = ""
  loop {
    name.add(input.eat_until_one_of(quote_or_escape))
    if input.eat("\"") { return name }
    if input.is_at_end() { fail input.error_at(opening, "this quote is never closed") }

    if input.eat("\\\"") {
      name.push('"')
    } else if input.eat("\\\\") {
      name.push('\\')
    } else {
      fail input.error("only a quote or a backslash can follow a backslash")
    }
  }
}

// Returns a name as `read_name` reads it, in quotes if it needs them.
pub fn spelled(name: Str) -> Text {
  if not name.is_empty() and name.bytes.all(byte => name_bytes.has(byte)) { return name }
  escaped = name.replace("\\", "\\\\").replace("\"", "\\\"")
  "\"{escaped}\""
}
