// Parses a file of claims: their numbers, their opening words and what they depend on.
import ./body { Earlier, read_body, read_mention }
import ./chains { ClaimSet }
import ./claims { Claim, Mention }
import ./materials { Glossary }
import ./reader { Reader, SyntaxError }
import ./words

// Holds the first error in each claim that has one.
pub data Unreadable { errors: List<SyntaxError> }

const dependency_phrases = ["of", "according to", "as claimed in", "as recited in", "as in"]
const choice_phrases = ["any one of", "any of", "one of", "either of", "either", "any"]

const preceding_phrases = [
  "the preceding claims",
  "the previous claims",
  "preceding claim",
  "previous claim",
]

// A claim with one of these is read like any other. Each parenthesis is a token of its own.
const status_labels = [
  "( original )",
  "( currently amended )",
  "( previously presented )",
  "( new )",
  "( withdrawn )",
  "( not entered )",
]

const canceled_labels = ["( canceled )", "( cancelled )"]
const run_dashes = ["-", ". -"]
const no_parent = "every claim that this one depends on is canceled"

// The numbers of one canceled claim or several, with both ends.
data Run { first: Int, last: Int }

type Parser {
  input: Reader,
  glossary: Glossary = Glossary(),
  earlier: Earlier = Earlier {},
  set: ClaimSet = ClaimSet(),
  // The numbers so far of the claims that aren't canceled, in rising order. Unreadable claims are
  // here too, so that depending on one isn't a second error.
  numbers: List<Int> = [],
  canceled: List<Run> = [],  // these claims are left out of the set
  previous: Int? = none,     // the latest claim's number, even if it's canceled
  errors: List<SyntaxError> = [],
}

pub fn parse(text: Str) -> ClaimSet {
  var parser = Parser { input: Reader(text) }
  loop {
    start = parser.input.position
    parser.read_sentence() catch error {
      parser.errors.push(error)
      parser.skip_claim(start)
    }

    if parser.input.is_at_end() { break }
  }

  if parser.errors.is_empty() and parser.previous is none {
    parser.errors.push(parser.input.expected("a claim number"))
  }

  if not parser.errors.is_empty() { fail Unreadable { errors: parser.errors } }
  parser.set
}

// Moves on to the next line that starts like a claim.
fn Parser.skip_claim(edit self, start: Size) {
  if @input.position == start { @input.advance() }
  while not @input.is_at_end() {
    if @input.starts_line() and (@sees_number_and_period() or @sees_canceled()) { return }
    @input.advance()
  }
}

// Definitions come before the first claim.
fn Parser.read_sentence(edit self) {
  if @previous is none and words.is_free(@input) {
    @glossary.read_definition(edit @input)
  } else if @sees_canceled() {
    @read_canceled()
  } else {
    @read_claim()
  }
}

fn Parser.sees_number_and_period(self, ahead: Int = 0) -> Bool {
  @input.peek(ahead).kind == :number and @input.sees(".", ahead + 1)
}

// It's only a run if the label follows.
fn Parser.sees_canceled(self) -> Bool {
  last = if @input.size_of(run_dashes, 1) is some(size) { 1 + size } else { 0 }
  @input.peek().kind == :number
    and @sees_number_and_period(last)
    and @input.sees_any(canceled_labels, last + 2)
}

// Reads what `sees_canceled` has found: "2. (Canceled)", "4-6. (Canceled)" or "4.-6. (Canceled)".
fn Parser.read_canceled(edit self) {
  first = @read_next_number()
  last = if @input.eat_any(run_dashes) { @read_next_number() } else { first }
  @canceled.push(Run { first, last })
  @input.eat(".")
  @input.eat_any(canceled_labels)
  @input.eat(".")
}

fn Parser.read_claim(edit self) {
  place = @input.peek().place
  number = @read_next_number()
  @numbers.push(number)
  if not @input.eat(".") { fail @input.expected("a period after the claim's number") }
  @input.eat_any(status_labels)

  opening = read_mention(edit @input)
  is_independent = opening.role.introduces and not @input.sees_any(dependency_phrases)
  parents = if is_independent { List<Size>() } else { @read_parents() }
  subject = Mention { ..opening, role: if is_independent { :invention } else { :preamble } }
  (mentions, facts) = read_body(edit @input, subject, @glossary, @earlier)
  end = @input.peek().place
  @input.advance()
  @earlier.mentions.extend(mentions)
  for fact in facts {
    match fact.statement {
      :measures(measurement) => @earlier.properties.push_unique(measurement.property)
      :made_of(choices) => for choice in choices { @glossary.note(choice.name) }
      :feature(_) => {}
    }
  }

  // After an error, positions in `numbers` no longer match those in the set.
  if @errors.is_empty() {
    // allow(slow-guard): it costs less than checking this claim does.
    @set.add(Claim { number, place, end, mentions, facts }, parents)
  }
}

fn Parser.read_next_number(edit self) -> Int {
  number = @peek_number()
  if @previous is some(previous) and number <= previous {
    fail @input.error("claim {number} can't come after claim {previous}")
  }

  @previous = number
  @input.advance()
  number
}

fn Parser.peek_number(self) -> Int {
  if @input.peek().key.to_int() is some(number) and number >= 1 { return number }
  fail @input.expected("a claim number")
}

// Reads "of claim 1", "of any one of claims 1 to 3 or 5" or "according to any preceding claim".
fn Parser.read_parents(edit self) -> List<Size> {
  // A claim with no parents would be taken for an independent one.
  claim if succeeds { not result.is_empty() }

  if not @input.eat_any(dependency_phrases) { fail @input.expected(`"of claim" and a number`) }
  is_choice = @input.eat_any(choice_phrases)
  if is_choice and @input.sees_any(preceding_phrases) {
    if @numbers.size <= 1 {
      fail @input.error(
        if @canceled.is_empty() { "there is no preceding claim" } else { no_parent }
      )
    }

    @input.eat_any(preceding_phrases)
    return List.filled_by(@numbers.size - 1, parent => Size(parent))
  }

  if not @input.sees_any(["claim", "claims"]) { fail @input.expected(`"claim"`) }
  place = @input.peek().place
  var parents = List<Size>()
  loop {
    parents.append(@read_parent_span())
    if not is_choice and @sees_more_parents([", and", "and"]) {
      fail @input.error(`a claim inherits from one parent at a time: write "or"`)
    }

    separators = [", or", ", and", ",", "or", "and"]
    if not @sees_more_parents(separators) { break }
    @input.eat_any(separators)
  }

  parents.sort()
  parents.dedup()
  if parents.is_empty() { fail SyntaxError { place, message: no_parent } }
  parents
}

fn Parser.sees_more_parents(self, separators: [Str]) -> Bool {
  ahead = @input.size_of(separators) else return false
  @input.peek(ahead).kind == :number or @input.sees_any(["claim", "claims"], ahead)
}

// Reads "claim 2" or "2 to 4". Only a span passes over canceled claims.
fn Parser.read_parent_span(edit self) -> List<Size> {
  @input.eat_any(["claim", "claims"])
  start = @input.peek().place
  first = @read_earlier_number()
  place = @input.peek().place
  if not @input.eat_any(["to", "through", "-"]) {
    parent = @numbers.find(first)
      else fail SyntaxError { place: start, message: "claim {first} is canceled" }
    return [parent]
  }

  @input.eat_any(["claim", "claims"])
  last = @read_earlier_number()
  if last < first {
    fail SyntaxError { place, message: "this span of claims runs backward" }
  }

  from = @numbers.partition_point(number => number < first)
  count = @numbers.partition_point(number => number <= last) - from
  if count + @count_canceled(first, last) != last - first + 1 {
    fail SyntaxError { place, message: "this span includes a claim that isn't there" }
  }

  List.filled_by(count, offset => Size(from + offset))
}

fn Parser.read_earlier_number(edit self) -> Int {
  number = @peek_number()
  if not @numbers[..@numbers.size - 1].has(number) and @count_canceled(number, number) == 0 {
    fail @input.error("there is no claim {number} before this one")
  }

  @input.advance()
  number
}

fn Parser.count_canceled(self, first: Int, last: Int) -> Int {
  @canceled.sum(run => max(min(run.last, last) - max(run.first, first) + 1, 0))
}
