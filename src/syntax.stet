// What the text of a tree and the text of an automaton have in common: names and comments.

import scan { ParseError, Scanner }

const name_bytes = ascii_set_where(c => c is 'a'..='z' | 'A'..='Z' | '0'..='9' | '_' | '.')
const quote_or_escape = ascii_set("\"\\")
const comment_ends = ascii_set("\r\n")

// These four are the Scanner's methods of the same names, but they skip comments too. A Scanner
// isn't asked to do that itself, since its comments run on past a carriage return.
pub fn skip_to_token(edit input: Scanner) -> u8? {
  claim input.remaining() <= (old input).remaining()

  while input.eat_token("#") { _ = input.eat_until_one_of(comment_ends) }
  input.peek_byte()
}

pub fn eat_token(edit input: Scanner, token: Str) -> Bool {
  claim input.remaining() <= (old input).remaining() - if result { token.size } else { 0 }

  _ = skip_to_token(edit input)
  input.eat(token)
}

pub fn expect_token(edit input: Scanner, token: Str) fails ParseError {
  claim input.remaining() <= (old input).remaining()

  _ = skip_to_token(edit input)
  input.expect_token(token)
}

pub fn expect_end(edit input: Scanner) fails ParseError {
  _ = skip_to_token(edit input)
  input.expect_end()
}

// Reads a bare or quoted name. `role` says what it's for, as in "a symbol".
pub fn read_name(edit input: Scanner, role: Str) -> Text fails ParseError {
  claim input.remaining() <= (old input).remaining() - if succeeds { 1 } else { 0 }

  if eat_token(edit input, "\"") { return read_quoted(edit input) }
  name = input.eat_word(name_bytes)
  if name.is_empty() { fail input.error("expected {role}") }
  name
}

// Reads what follows an opening quote.
fn read_quoted(edit input: Scanner) -> Text fails ParseError {
  proved require input.offset() > 0

  opening = input.offset() - 1
  var name = ""
  loop {
    name.add(input.eat_until_one_of(quote_or_escape))
    if input.eat("\"") { return name }
    if input.is_at_end() { fail input.error_at(opening, "this quote is never closed") }

    if input.eat("\\\"") {
      name.push('"')
    } else if input.eat("\\\\") {
      name.push('\\')
    } else {
      fail input.error("only a quote or a backslash can follow a backslash")
    }
  }
}

// Returns a name as `read_name` reads it, in quotes if it needs them.
pub fn spelled(name: Str) -> Text {
  if not name.is_empty() and name.bytes.all(byte => name_bytes.has(byte)) { return name }
  escaped = name.replace("\\", "\\\\").replace("\"", "\\\"")
  "\"{escaped}\""
}
