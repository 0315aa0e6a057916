// Splits a rules file into statements. A statement starts at the left margin, and an indented line
// continues it.
import scan

const word_bytes = ascii_set_where(c => c is 'a'..='z' | 'A'..='Z' | '0'..='9' | '_' | '-' | '.')
const blanks = ascii_set(" \t")
const string_stops = ascii_set("\"\\")

pub type TokenKind = word | string | punctuation
pub data Position { line: Int, column: Int }
pub data Token { kind: TokenKind, text: Text, start: Position, precedes_comment: Bool = false }
pub data RuleError { at: Position, message: Text }

// Returns an error that points at this token.
pub fn Token.error(self, message: Str) -> RuleError { RuleError { at: @start, message } }

// The tokens of one statement that haven't been read yet.
pub type Statement { rest: Deque<Token>, end: Position }

pub spec fn Statement.tokens(self) -> [Token] { @rest.items() }

pub spec fn Statement.starts_with(self, keyword: Str) -> Bool {
  @tokens().first() is some(first) and first.kind != :string and first.text == keyword
}

fn read_string(edit scanner: scan.Scanner, start: Position) -> Text {
  var text = ""
  loop {
    text.add(scanner.eat_until_one_of(string_stops))
    if scanner.eat("\"") { return text }
    if scanner.is_at_end() {
      fail RuleError { at: start, message: "this quote isn't closed" }
    }

    if scanner.eat(`\"`) {
      text.push('"')
    } else if scanner.eat(`\\`) {
      text.push('\\')
    } else if scanner.eat(`\t`) {
      text.push('\t')
    } else {
      fail RuleError { at: start, message: `a backslash has to be followed by ", \ or t` }
    }
  }
}

fn read_token(edit scanner: scan.Scanner, start: Position) -> Token {
  if scanner.eat("\"") {
    return Token { kind: :string, text: read_string(edit scanner, start), start }
  }

  for mark in [":", ","] {
    if scanner.eat(mark) { return Token { kind: :punctuation, text: mark, start } }
  }

  text = scanner.eat_while(word_bytes)
  if text.is_empty() {
    fail RuleError { at: start, message: "this character has to be in quotes" }
  }

  Token { kind: :word, text, start }
}

pub fn split_statements(text: Str) -> List<Statement> {
  var statements = List<Statement>()
  for index, line in text.trim_prefix("\u{feff}").lines() {
    var scanner = scan.new(line), at = Position { line: index + 1, column: 1 }
    loop {
      at.column += scanner.eat_while(blanks).size
      if scanner.peek_byte() is none | some('#') { break }
      if at.column == 1 { statements.push(Statement { rest: Deque(), end: at }) }
      edit statement = statements.last()
        else fail RuleError { at, message: "the first statement can't be indented" }

      offset = scanner.offset()
      token = read_token(edit scanner, at)
      precedes_comment = line[scanner.offset()..].trim_start().starts_with("#")
      statement.rest.push_back(Token { ..token, precedes_comment })
      at.column += scanner.text_since(offset).char_count()
      statement.end = at
    }
  }

  statements
}

// Returns an error that says what should have come next.
pub fn Statement.expected(self, wanted: Str) -> RuleError {
  next = @rest.first() else return RuleError { at: @end, message: "expected {wanted}" }
  next.error("expected {wanted}, but found \"{next.text}\"")
}

// Consumes this keyword or punctuation mark if it comes next, and returns whether it did.
pub fn Statement.eat(edit self, text: Str) -> Bool {
  is_next = @rest.first() is some(next) and next.kind != :string and next.text == text
  if is_next { _ = @rest.pop_front() }
  is_next
}

pub fn Statement.skip(edit self, text: Str) {
  if not @eat(text) { fail @expected("\"{text}\"") }
}

// Consumes the next token, which has to be of one of these kinds.
pub fn Statement.next(edit self, kinds: [TokenKind], wanted: Str) -> Token {
  if not (@rest.first() is some(next) and kinds.has(next.kind)) { fail @expected(wanted) }
  @rest.pop_front() else panic("there's a next token")
}

pub fn Statement.word(edit self, wanted: Str) -> Token { @next([:word], wanted) }

pub fn Statement.string(edit self, wanted: Str) -> Token { @next([:string], "{wanted} in quotes") }

pub fn Statement.finish(self) {
  if not @rest.is_empty() { fail @expected("the end of the statement") }
}
