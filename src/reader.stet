// A position in the tokens, which all the parts of the parser share.
import ./tokens { Place, Token }

pub data SyntaxError { place: Place, message: Text }

pub type Reader { tokens: List<Token>, pub readonly position: Size }

pub fn Reader.new(text: Str) -> Reader { Reader { tokens: tokens.split(text), position: 0 } }

// Everything past the last token is the end.
pub fn Reader.peek(self, ahead: Int = 0) -> read Token {
  @tokens[min(@position + ahead, @tokens.size - 1)]
}

pub fn Reader.is_at_end(self) -> Bool { @peek().kind == :end }

pub fn Reader.starts_line(self) -> Bool {
  @position == 0 or @peek(-1).place.line < @peek().place.line
}

pub fn Reader.advance(edit self, count: Int = 1) { @position += count }

// Returns how many tokens are in the first of the phrases that comes next, if any does.
pub fn Reader.size_of(self, phrases: [Str], ahead: Int = 0) -> Int? {
  for phrase in phrases {
    if @sees(phrase, ahead) { return phrase.words().count() }
  }

  none
}

pub fn Reader.sees(self, phrase: Str, ahead: Int = 0) -> Bool {
  // Most calls are for a phrase that isn't there, and this saves splitting it.
  if not phrase.starts_with(@peek(ahead).key) { return false }

  var at = ahead
  for word in phrase.words() {
    if @peek(at).key != word { return false }
    at += 1
  }

  true
}

pub fn Reader.sees_any(self, phrases: [Str], ahead: Int = 0) -> Bool {
  @size_of(phrases, ahead) is not none
}

pub fn Reader.eat(edit self, phrase: Str) -> ignorable Bool { @eat_any([phrase]) }

pub fn Reader.eat_any(edit self, phrases: [Str]) -> ignorable Bool {
  size = @size_of(phrases) else return false
  @advance(size)
  true
}

// Returns `count` of the coming tokens, in lower case.
pub fn Reader.peek_keys(self, count: Size, ahead: Int = 0) -> List<Text> {
  List.filled_by(count, offset => copy @peek(ahead + offset).key)
}

// Consumes `count` tokens, and returns them in lower case.
pub fn Reader.eat_keys(edit self, count: Size) -> List<Text> {
  keys = @peek_keys(count)
  @advance(count)
  keys
}

// Returns what was read since an earlier position, as it was spelled but on one line.
pub fn Reader.wording_since(self, start: Size) -> Text {
  var wording = "", previous_end = @tokens[start].place
  for token in @tokens[start..@position] {
    if token.place != previous_end { wording.add(" ") }
    wording.add(token.spelling)
    previous_end = Place { ..token.place, column: token.place.column + token.spelling.char_count() }
  }

  wording
}

pub fn Reader.error(self, message: Str) -> SyntaxError {
  SyntaxError { place: @peek().place, message }
}

pub fn Reader.expected(self, what: Str) -> SyntaxError {
  found = if @is_at_end() { "the end of the text" } else { "\"{@peek().spelling}\"" }
  @error("expected {what}, but found {found}")
}
