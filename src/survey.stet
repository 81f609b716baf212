// How a list's first item is read depends on whether a later semicolon leads to that list. So a
// claim with semicolons is read twice. The first reading, the survey, only finds where each leads.
part of body

// Reads the claim as if no list used semicolons, and then goes back to where it started.
fn survey(edit input: Reader, subject: Mention, glossary: Glossary, earlier: Earlier) -> Survey {
  start = input.position
  last = last_semicolon(input) else return Survey()
  var body = Body { ..Body(subject, glossary, earlier, Survey()), is_survey: true }
  while input.position <= last {
    body.survey_phrase(edit input) catch _ {
      // The second reading reports the error, and needs the later semicolons to get that far.
      while input.position < last and not input.sees(";") { input.advance() }
    }
  }

  input.advance(start - input.position)
  body.context.survey()
}

// The position of the claim's last semicolon, if it has any.
fn last_semicolon(input: Reader) -> Int? {
  var last: Int? = none, ahead = 0
  while input.peek(ahead).kind != :end and not input.sees(".", ahead) {
    if input.sees(";", ahead) { last = input.position + ahead }
    ahead += 1
  }

  last
}

// A survey lets "is" or "has" start a description, since in the second reading an item's clause
// with "that" may still be going on. "Defines a" starts one in both.
fn Body.survey_phrase(edit self, edit input: Reader) {
  phrase = @start_phrase(edit input)
  if phrase is :description(subject)
      and (words.starts_has(input) or input.sees_any(words.to_be))
      and verbs.find_verb(input) is none {
    @read_predicate(edit input, subject)
  } else {
    @read_phrase(edit input, phrase)
  }
}

// A survey reads on, since what it finds may make the words clear.
fn Body.refuse_unclear(self, input: Reader, message: Str) {
  if not @is_survey { fail input.error(message) }
}
