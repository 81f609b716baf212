// Parses a numeric range, such as "between 5 and 10 mm" or "at least 2 kg but less than 3 kg".
import ./forms
import ./intervals { Comparison, Interval }
import ./reader { Reader }
import ./units { Number, Unit }
import ./verbs
import ./words

pub data Range { dimension: Text, interval: Interval }

// One comparison, as it was written.
data Bound { comparison: Comparison, number: Number, unit: Unit? }

const span_openings = [
  "from", "in the range of", "in a range of", "in the range from", "in a range from",
]

table phrases(comparison: Comparison) -> List<Text> {
  :at_least  => ["at least", "no less than", "not less than", "greater than or equal to"]
  :more_than => ["more than", "greater than", "above"]
  :at_most   => ["at most", "no more than", "not more than", "up to", "less than or equal to"]
  :less_than => ["less than", "below"]
  :exactly   => ["exactly", "equal to"]
}

// Whether a range starts here, and not a feature such as "between the wheels" or "above the seat".
pub fn starts_range(input: Reader, ahead: Int) -> Bool {
  size = input.size_of(["between"], ahead)
    else input.size_of(span_openings, ahead)
    else find_comparison(input, ahead).map(found => found.1)
    else return false
  input.peek(ahead + size).kind != :word
}

pub fn read_range(edit input: Reader) -> Range {
  (first, second) = read_bounds(edit input)
  if input.sees_any(["than", "plus", "minus", "times"])
      or (input.peek().kind == :word and input.sees("than", 1)) {
    fail input.error("a range can't be relative to something else")
  }

  // In "5 to 10 mm", the last unit is for both numbers.
  last_unit = second.unit else units.named("")
  first_unit = first.unit else last_unit
  if first_unit.dimension != last_unit.dimension {
    fail input.error("the two ends of this range need units that can be compared")
  }

  interval = first.interval(first_unit).intersection(second.interval(last_unit))
  Range { dimension: last_unit.dimension, interval }
}

fn Bound.interval(self, unit: Unit) -> Interval { Interval(@comparison, unit.amount(@number)) }

// A range that has only one bound gives it twice.
fn read_bounds(edit input: Reader) -> (Bound, Bound) {
  if input.eat("between") { return read_span(edit input, ["and"]) }
  if input.eat_any(span_openings) { return read_span(edit input, ["to", "-"]) }

  if find_comparison(input, 0) is none {
    first = read_value(edit input, :exactly)
    low = Bound { ..first, comparison: :at_least }
    high = Bound { ..first, comparison: :at_most }
    if input.eat_any(["to", "-"]) { return (low, read_value(edit input, :at_most)) }
    if input.eat("or more") { return (low, low) }
    if input.eat("or less") { return (high, high) }
    return (low, high)
  }

  first = read_comparison(edit input)
  if not input.sees_any(["and", "but"])
      or find_comparison(input, 1) is none
      or not starts_range(input, 1) {
    return (first, first)
  }

  input.advance()
  (first, read_comparison(edit input))
}

fn read_span(edit input: Reader, separators: [Str]) -> (Bound, Bound) {
  low = read_value(edit input, :at_least)
  if not input.eat_any(separators) { fail input.expected("\"{separators[0]}\"") }
  (low, read_value(edit input, :at_most))
}

// Returns the comparison that starts here, and its size. "At least one pin" isn't one.
fn find_comparison(input: Reader, ahead: Int) -> (Comparison, Int)? {
  if words.starts_mention(input, ahead) { return none }
  for comparison in Comparison.all {
    for phrase in phrases(comparison) {
      if input.sees(phrase, ahead) { return (comparison, phrase.words().count()) }
    }
  }

  none
}

fn read_comparison(edit input: Reader) -> Bound {
  (comparison, size) = find_comparison(input, 0) else panic("the caller saw a comparison")
  input.advance(size)
  read_value(edit input, comparison)
}

fn read_value(edit input: Reader, comparison: Comparison) -> Bound {
  sign = if input.eat("-") { "-" } else { "" }
  if input.peek().kind != :number { fail input.expected("a number") }
  number = Number.read("{sign}{input.peek().key.replace(",", "")}")
    else fail input.error("this number is too large, or has more than 9 decimal places")
  input.advance()
  Bound { comparison, number, unit: read_unit(edit input) }
}

fn read_unit(edit input: Reader) -> Unit? {
  spelling = input.peek().spelling
  if units.known("{spelling} {input.peek(1).spelling}") is some(unit) {
    input.advance(2)
    return unit
  }

  // "A" and "in" are units, though they aren't free words.
  if not could_be_unit(input) and units.known(spelling) is none { return none }
  input.advance()
  units.named(spelling)
}

// Whether the next word could be a unit that isn't a known one, such as "rpm" and not "coupled".
fn could_be_unit(input: Reader) -> Bool {
  word = input.peek().key
  words.is_free(input)
    and verbs.find_verb(input) is none
    and not (forms.is_participle(word) or forms.is_adverb(word) or forms.has_suffix(word, "ing"))
}
