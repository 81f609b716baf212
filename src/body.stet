// Parses what a claim says after its opening words.
import ./claims { Mention, Role }
import ./reader { Reader }
import ./words

pub data Body { mentions: List<Mention> }

// Reads "a wheel" or "the wheel".
pub fn read_mention(edit input: Reader) -> Mention {
  place = input.peek().place
  role: Role = if input.eat_any(words.indefinite_articles) {
    :introduction
  } else if input.eat_any(words.definite_articles) {
    input.eat_any(words.quantifiers)
    :reference
  } else {
    fail input.expected(`"a" or "the"`)
  }

  Mention { role, name: words.read_name(edit input, "the name of a part"), place }
}

// Reads up to the claim's period. `subject` is the mention that opened the claim.
pub fn read_body(edit input: Reader, take subject: Mention) -> Body {
  var body = Body { mentions: [subject] }
  while not input.sees(".") {
    if not input.eat_any([",", ";", ":", "and", "further", "comprising"]) {
      body.mentions.push(read_mention(edit input))
    }
  }

  body
}
