// What the text of a tree and the text of an automaton have in common: tokens, names and comments.

import scan { ParseError, Scanner }

const name_bytes = ascii_set_where(c => c is 'a'..='z' | 'A'..='Z' | '0'..='9' | '_' | '.')
const digits = ascii_set("0123456789")
const quote_or_escape = ascii_set("\"\\")
const comment_ends = ascii_set("\r\n")

// A text that's read a token at a time, past any spaces and comments. Its Scanner is private, since
// that knows nothing of comments. If it were told of them, they'd run on past a carriage return.
pub type Tokens { scanner: Scanner }

pub fn Tokens.new(text: Str) -> Tokens { Tokens { scanner: scan.new(text) } }

pub fn Tokens.offset(self) -> Size { @scanner.offset() }

pub spec fn Tokens.remaining(self) -> Size { @scanner.remaining() }

// Moves to the next token and returns its first byte, or none at the end of the text.
pub fn Tokens.peek(edit self) -> u8? {
  claim @remaining() <= (old self).remaining()

  while @scanner.eat_token("#") { _ = @scanner.eat_until_one_of(comment_ends) }
  @scanner.peek_byte()
}

// Reads this token if it comes next, and returns whether it did.
pub fn Tokens.eat(edit self, token: Str) -> Bool {
  claim @remaining() <= (old self).remaining() - if result { token.size } else { 0 }

  _ = @peek()
  @scanner.eat(token)
}

pub fn Tokens.eat_or_fail(edit self, token: Str) fails ParseError {
  claim @remaining() <= (old self).remaining()

  _ = @peek()
  @scanner.expect_token(token)
}

pub fn Tokens.finish(edit self) fails ParseError {
  _ = @peek()
  @scanner.expect_end()
}

// Reads the digits that go on from the last token, with no space or comment before them.
pub fn Tokens.eat_attached_digits(edit self) -> Str {
  from self
  claim @remaining() <= (old self).remaining()

  @scanner.eat_while(digits)
}

pub fn Tokens.error(self, message: Str) -> ParseError { @scanner.error(message) }

pub fn Tokens.error_at(self, offset: Size, message: Str) -> ParseError {
  @scanner.error_at(offset, message)
}

// Reads a bare or quoted name. `role` says what it's for, as in "a symbol".
pub fn Tokens.read_name(edit self, role: Str) -> Text fails ParseError {
  claim @remaining() <= (old self).remaining() - if succeeds { 1 } else { 0 }

  if @eat("\"") { return read_quoted(edit @scanner) }
  name = @scanner.eat_word(name_bytes)
  if name.is_empty() { fail @error("expected {role}") }
  name
}

// Reads what follows an opening quote.
fn read_quoted(edit input: Scanner) -> Text fails ParseError {
  proved require input.offset() > 0

  opening = input.offset() - 1
  var name = ""
  loop {
    name.add(input.eat_until_one_of(quote_or_escape))
    if input.eat("\"") { return name }
    if input.is_at_end() { fail input.error_at(opening, "this quote is never closed") }

    if input.eat("\\\"") {
      name.push('"')
    } else if input.eat("\\\\") {
      name.push('\\')
    } else {
      fail input.error("only a quote or a backslash can follow a backslash")
    }
  }
}

// Returns a name as `read_name` reads it, in quotes if it needs them.
pub fn spelled(name: Str) -> Text {
  if not name.is_empty() and name.bytes.all(byte => name_bytes.has(byte)) { return name }
  escaped = name.replace("\\", "\\\\").replace("\"", "\\\"")
  "\"{escaped}\""
}
