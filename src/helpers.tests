// What the tests share: ways to parse or check some text, and to put the result in a few words.
import ./checker
import ./claims { Claim, Fact }
import ./parser

pub const unclear_measurement =
  `it's unclear which part this measures: name it, as in "the rod having"`

pub const unclear_material =
  `it's unclear which part is made of this: name it, as in "the rod being made of"`

// Each syntax error, as "line:column: message".
pub fn errors(text: Str) -> List<Text> {
  _ = parser.parse(text) catch unreadable {
    return unreadable.errors.map(e => "{e.place.line}:{e.place.column}: {e.message}")
  }

  []
}

// Numbers the claims from 1, and returns each finding's line without its place.
pub fn report(sentences: [Str]) -> List<Text> {
  var text = ""
  for index, sentence in sentences { text.add("{index + 1}. {sentence}\n") }
  report_text(text)
}

pub fn report_text(text: Str) -> List<Text> {
  findings_by_line(text).map(((_, words)) => copy words)
}

// Each finding's line number and words, with no column.
pub fn findings_by_line(text: Str) -> List<(Int, Text)> {
  set = parser.parse(text)
  checker.check(set).map(finding => {
    (finding.place.line, copy (finding.line(set).cut(' ').1 else ""))
  })
}

// What "A bike" and these words say, as in "has(bike, rod) tin(rod) mass=2 kg(rod)".
pub fn facts(rest: Str) -> Text {
  parser.parse("1. A bike {rest}.").claims[0].facts.map(summary).join(" ")
}

pub fn summary(fact: Fact) -> Text {
  said = match fact.statement {
    :measures(measurement) => "{measurement.property.join(" ")}={fact.wording}"
    :made_of(choices) => choices.map(choice => choice.name).join("/")
    :feature(phrase) => phrase.join(" ")
  }

  "{said}({fact.parts.map(part => part.wording()).join(", ")})"
}

// The part that the last limit is about, in "A tool" and these words, or else why they're refused.
pub fn limited(rest: Str) -> Text {
  set = parser.parse("1. A tool {rest}.") catch e { return copy e.errors[0].message }
  limit = set.claims[0].facts.last_where(fact => fact.statement is not :feature(_))
    else panic("there is no limit")
  limit.parts[0].wording()
}

// The `listing` of "A tool" and these words.
pub fn listed(rest: Str) -> Text { listing(parser.parse("1. A tool {rest}.").claims[0]) }

// Each part that the claim lists or introduces, after the owner of its list, as in "tool>rod" or
// ">cog". A new part's own owner is added if that's another, as in "tool>face of the fork".
pub fn listing(parsed: Claim) -> Text {
  var entries = List<Text>()
  for part in parsed.mentions {
    list_owner = parsed.facts
      .first_where(fact => fact.statement == :feature(["has"]) and fact.parts[1] == part)
      .map(fact => copy fact.parts[0])
    is_new = part.role == :introduction
    if list_owner is none and not is_new { continue }

    var entry = "{list_owner?.name.join(" ") else ""}>{part.name.join(" ")}"
    if is_new and part.owner?.place != list_owner?.place {
      entry.add(" of the {part.owner?.wording() else "(nothing)"}")
    }

    entries.push(entry)
  }

  entries.join(" ")
}
