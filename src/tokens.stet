// Splits the text of the claims into words, numbers and marks.
import unicode

// Both count from 1, and a column counts characters.
pub data Place { line: Int, column: Int }

pub Place is Ordered

fn Place.advance(edit self, passed: [Char]) {
  for c in passed {
    if c == '\n' { self = Place { line: @line + 1, column: 1 } } else { @column += 1 }
  }
}

pub type Kind = word | number | mark | end

// `key` is the token in lower case, and `spelling` keeps its case, which matters in a unit.
pub data Token { kind: Kind, key: Text, spelling: Text, place: Place }

// Returns the tokens, followed by one of the kind `end`. Any character that has no other use is a
// mark, so that the parser can refuse it.
pub fn split(text: Str) -> List<Token> {
  chars = text.trim_prefix("\u{feff}").char_list().map(plain_hyphen)
  var tokens = List<Token>(), at = 0, place = Place { line: 1, column: 1 }, end = place
  while at < chars.size {
    ignored = if chars[at].is_space() { 1 } else { reference_signs_size(chars[at..]) }
    if ignored > 0 {
      place.advance(chars[at..at + ignored])
      at += ignored
      continue
    }

    (kind, size) = first_token(chars[at..])
    spelling = unicode.nfc(chars[at..at + size].map(c => "{c}").join(""))
    tokens.push(Token { kind, key: unicode.lower(spelling), spelling, place })
    place.advance(chars[at..at + size])
    at += size
    end = place
  }

  tokens.push(Token { kind: :end, key: "", spelling: "", place: end })
  tokens
}

// Word processors turn a hyphen into any of these.
fn plain_hyphen(c: Char) -> Char {
  if c is '\u{2010}'..='\u{2013}' | '\u{2212}' { '-' } else { c }
}

fn first_token(chars: [Char]) -> (Kind, Int) {
  if chars[0].is_digit() { return (:number, number_size(chars)) }
  if starts_word(chars[0]) { return (:word, word_size(chars)) }
  (:mark, 1)
}

fn starts_word(c: Char) -> Bool { unicode.is_letter(c) or c is '°' | '%' }

fn continues_word(c: Char) -> Bool {
  starts_word(c) or c.is_digit() or c is '²' | '³' | '\u{300}'..='\u{36f}'
}

// A word may be joined up, as "O-ring" and "m/s" are. But "5 mm-10 mm" is a range.
fn word_size(chars: [Char]) -> Int {
  var size = run_size(chars, continues_word)
  while chars[size..] is ['-' | '/' | '·', next, ..] and starts_word(next) {
    size += 1 + run_size(chars[size + 1..], continues_word)
  }

  size
}

// Reads as much as "1,250.5". A comma or a period with anything else after it is punctuation.
fn number_size(chars: [Char]) -> Int {
  var size = digits_size(chars)
  has_thousands = size <= 3 and chars[0] != '0'  // In "0,500", it's a decimal comma.
  while has_thousands and chars[size..] is [',', ..] and digits_size(chars[size + 1..]) == 3 {
    size += 4
  }

  if chars[size..] is ['.', '0'..='9', ..] { size += 1 + digits_size(chars[size + 1..]) }
  size
}

// Signs such as "(12)" or "(12a, 14')" point into the drawings, and don't limit a claim. Returns 0
// if `chars` starts with anything else.
fn reference_signs_size(chars: [Char]) -> Int {
  if chars[0] != '(' { return 0 }
  var size = 1
  while chars[size..] is ['0'..='9', ..] {
    size += digits_size(chars[size..])
    if chars[size..] is ['a'..='z' | 'A'..='Z' | '\'', ..] { size += 1 }
    if chars[size..] is [')', ..] { return size + 1 }
    if chars[size..] is not [',', ..] { break }
    size += 1 + run_size(chars[size + 1..], c => c.is_space())
  }

  0
}

fn digits_size(chars: [Char]) -> Int { run_size(chars, c => c.is_digit()) }

fn run_size(chars: [Char], accepts: fn(Char) -> Bool) -> Int {
  chars.find_where(c => not accepts(c)) else chars.size
}
