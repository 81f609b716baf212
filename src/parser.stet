// Parses a file of claims: their numbers, their opening words and what they depend on.
import ./body { Earlier, read_body, read_mention }
import ./chains { ClaimSet }
import ./claims { Claim, Mention }
import ./materials { Glossary }
import ./reader { Reader, SyntaxError }
import ./words

// Holds the first error in each claim that has one.
pub data Unreadable { errors: List<SyntaxError> }

const dependency_phrases = ["of", "according to", "as claimed in", "as recited in", "as in"]
const choice_phrases = ["any one of", "any of", "one of", "either of", "either", "any"]

const preceding_phrases = [
  "the preceding claims",
  "the previous claims",
  "preceding claim",
  "previous claim",
]

// A claim with one of these is read like any other. Each parenthesis is a token of its own.
const status_labels = [
  "( original )",
  "( currently amended )",
  "( previously presented )",
  "( new )",
  "( withdrawn )",
  "( not entered )",
]

type Parser {
  input: Reader,
  glossary: Glossary = Glossary(),
  earlier: Earlier = Earlier {},
  set: ClaimSet = ClaimSet(),
  // The claim numbers so far, in rising order. Unreadable claims are here too, so that depending on
  // one isn't a second error.
  numbers: List<Int> = [],
  errors: List<SyntaxError> = [],
}

pub fn parse(text: Str) -> ClaimSet {
  var parser = Parser { input: Reader(text) }
  loop {
    start = parser.input.position
    parser.read_sentence() catch error {
      parser.errors.push(error)
      parser.skip_claim(start)
    }

    if parser.input.is_at_end() { break }
  }

  if parser.errors.is_empty() and parser.numbers.is_empty() {
    parser.errors.push(parser.input.expected("a claim number"))
  }

  if not parser.errors.is_empty() { fail Unreadable { errors: parser.errors } }
  parser.set
}

// Moves on to the next line that starts like a claim.
fn Parser.skip_claim(edit self, start: Size) {
  if @input.position == start { @input.advance() }
  while not @input.is_at_end() {
    if @input.starts_line() and @input.peek().kind == :number and @input.sees(".", 1) { return }
    @input.advance()
  }
}

// Definitions come before the first claim.
fn Parser.read_sentence(edit self) {
  if @numbers.is_empty() and words.is_free(@input) {
    @glossary.read_definition(edit @input)
  } else {
    @read_claim()
  }
}

fn Parser.read_claim(edit self) {
  place = @input.peek().place
  number = @peek_number()
  if @numbers.last() is some(previous) and number <= previous {
    fail @input.error("claim {number} can't come after claim {previous}")
  }

  @numbers.push(number)
  @input.advance()
  if not @input.eat(".") { fail @input.expected("a period after the claim's number") }
  @input.eat_any(status_labels)

  opening = read_mention(edit @input)
  is_independent = opening.role.introduces and not @input.sees_any(dependency_phrases)
  parents = if is_independent { List<Size>() } else { @read_parents() }
  subject = Mention { ..opening, role: if is_independent { :invention } else { :preamble } }
  (mentions, facts) = read_body(edit @input, subject, @glossary, @earlier)
  end = @input.peek().place
  @input.advance()
  @earlier.mentions.extend(mentions)
  for fact in facts {
    match fact.statement {
      :measures(measurement) => @earlier.properties.push_unique(measurement.property)
      :made_of(choices) => for choice in choices { @glossary.note(choice.name) }
      :feature(_) => {}
    }
  }

  // After an error, positions in `numbers` no longer match those in the set.
  if @errors.is_empty() {
    // allow(slow-guard): it costs less than checking this claim does.
    @set.add(Claim { number, place, end, mentions, facts }, parents)
  }
}

fn Parser.peek_number(self) -> Int {
  if @input.peek().key.to_int() is some(number) and number >= 1 { return number }
  fail @input.expected("a claim number")
}

// Reads "of claim 1", "of any one of claims 1 to 3 or 5" or "according to any preceding claim".
fn Parser.read_parents(edit self) -> List<Size> {
  if not @input.eat_any(dependency_phrases) { fail @input.expected(`"of claim" and a number`) }
  is_choice = @input.eat_any(choice_phrases)
  if is_choice and @input.sees_any(preceding_phrases) {
    if @numbers.size == 1 { fail @input.error("there is no preceding claim") }
    @input.eat_any(preceding_phrases)
    return List.filled_by(@numbers.size - 1, parent => Size(parent))
  }

  if not @input.sees_any(["claim", "claims"]) { fail @input.expected(`"claim"`) }
  var parents = List<Size>()
  loop {
    parents.append(@read_parent_span())
    if not is_choice and @sees_more_parents([", and", "and"]) {
      fail @input.error(`a claim inherits from one parent at a time: write "or"`)
    }

    separators = [", or", ", and", ",", "or", "and"]
    if not @sees_more_parents(separators) { break }
    @input.eat_any(separators)
  }

  parents.sort()
  parents.dedup()
  parents
}

fn Parser.sees_more_parents(self, separators: [Str]) -> Bool {
  ahead = @input.size_of(separators) else return false
  @input.peek(ahead).kind == :number or @input.sees_any(["claim", "claims"], ahead)
}

// Reads "claim 2" or "2 to 4".
fn Parser.read_parent_span(edit self) -> List<Size> {
  first = @read_parent()
  place = @input.peek().place
  last = if @input.eat_any(["to", "through", "-"]) { @read_parent() } else { first }
  if last < first {
    fail SyntaxError { place, message: "this span of claims runs backward" }
  }

  if @numbers[last] - @numbers[first] != last - first {
    fail SyntaxError { place, message: "this span includes a claim that isn't there" }
  }

  List.filled_by(last - first + 1, offset => Size(first + offset))
}

fn Parser.read_parent(edit self) -> Size {
  @input.eat_any(["claim", "claims"])
  number = @peek_number()
  earlier = @numbers[..@numbers.size - 1]
  parent = earlier.find(number) else fail @input.error("there is no claim {number} before this one")
  @input.advance()
  parent
}
