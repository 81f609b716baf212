// Parses what a claim says after its opening words, as a flat series of phrases.
part survey

import ./antecedents { Relation }
import ./claims { Fact, Measurement, Mention, Name, Role, Statement, ends_with, introduces }
import ./context { Context, Joint, Phrase }
import ./features
import ./lists { Opening, Survey }
import ./lookahead
import ./materials { Glossary }
import ./names
import ./quantities
import ./reader { Reader, SyntaxError }
import ./subjects
import ./tokens { Place }
import ./verbs
import ./words

// The mentions of all the claims so far, and the names of the properties that they give a range.
pub data Earlier { mentions: List<Mention> = [], properties: List<Name> = [] }

// The mentions and facts are in the order of the text.
type Body {
  mentions: List<Mention>,
  facts: List<Fact> = [],
  glossary: read Glossary,
  earlier: read Earlier,
  context: Context,
  is_survey: Bool = false,  // see survey.stet
}

const unclear_measurement = `it's unclear which part this measures: name it, as in "the rod having"`

const unclear_material =
  `it's unclear which part is made of this: name it, as in "the rod being made of"`

// Reads "a wheel" or "the wheel".
pub fn read_mention(edit input: Reader) -> Mention {
  place = input.peek().place
  role: Role = if input.eat_any(words.indefinite_articles) {
    :introduction
  } else if input.eat_any(words.definite_articles) {
    input.eat_any(words.quantifiers)
    :reference
  } else {
    fail input.expected(`"a" or "the"`)
  }

  Mention { role, name: names.read_name(edit input, "the name of a part"), place, start: place }
}

// Reads up to the claim's period. `subject` is the mention that opened the claim.
pub fn read_body(
  edit input: Reader,
  subject: Mention,
  glossary: Glossary,
  earlier: Earlier,
) -> (List<Mention>, List<Fact>) {
  var body = Body(subject, glossary, earlier, survey(edit input, subject, glossary, earlier))
  while not input.sees(".") {
    phrase = body.start_phrase(edit input)
    body.read_phrase(edit input, phrase)
  }

  (body.mentions, body.facts)
}

fn Body.new(subject: Mention, glossary: Glossary, earlier: Earlier, known: Survey) -> Body {
  Body { mentions: [subject], glossary, earlier, context: Context(subject, known) }
}

// Reads the joint before a phrase, and returns the kind of phrase that follows.
fn Body.start_phrase(edit self, edit input: Reader) -> Phrase {
  joint = @read_joint(edit input)
  subjects.check_single(input)
  if joint != :direct { @check_subject(input, is_subject: false) }
  @context.next_phrase(input, joint)
}

fn Body.check_subject(self, input: Reader, is_subject: Bool) {
  subjects.check_name(input, is_subject, name => @is_introduced(name))
}

fn Body.read_joint(edit self, edit input: Reader) -> Joint {
  place = input.peek().place
  if input.eat(";") {
    @context.pass_semicolon(place, @mentions)
    if input.eat("and") { :conjunction } else { :semicolon }
  } else if input.eat(", and") {
    @context.pass_comma_and(input)
    :conjunction
  } else if input.eat(",") {
    @context.pass_comma(input, @facts)
  } else if input.eat("and") {
    :conjunction
  } else {
    :direct
  }
}

fn Body.read_phrase(edit self, edit input: Reader, phrase: Phrase) {
  match phrase {
    :wherein => {
      input.eat_any(words.wherein)
      input.eat(":")
      @check_subject(input, is_subject: true)
      @read_clause(edit input)
    }
    :clause => @read_clause(edit input)
    :relative_clause(subject) => {
      input.advance()
      @read_predicate(edit input, subject)
    }
    :predicate(subject) => {
      @context.resume_clause()
      @read_predicate(edit input, subject)
    }
    :description(subject) => @read_description(edit input, subject)
    :preposition(part) => {
      @context.start_preposition(input, part)
      @read_description(edit input, part)
      @context.end_preposition(part)
    }
    :resumed_list(owner, is_clear) => {
      if not is_clear { @refuse_unclear(input, unclear_measurement) }
      @context.resume_list()
      @read_possession(edit input, owner)
    }
    :item => @read_further_item(edit input)
  }
}

fn Body.read_clause(edit self, edit input: Reader) {
  @context.start_clause()
  if @starts_measurement_clause(input) { return @read_measurement_clause(edit input) }
  if lookahead.starts_material_clause(input) { return @read_material_clause(edit input) }
  subject = @read_part(edit input)
  @context.pass_subject(subject)
  @read_predicate(edit input, subject)
}

// A range tells "the length of the rod is 5 mm" from "the tip of the rod is flat". A known property
// has to go on to one, so that an error is where the range should be.
fn Body.starts_measurement_clause(self, input: Reader) -> Bool {
  if lookahead.starts_measurement(input) { return true }
  if names.owned_name(input) is some(name) and @is_property(name) { return true }
  lookahead.topic_end(input) is some(end) and lookahead.starts_amount(input, end)
}

// Reads "the length of the rod is 5 mm".
fn Body.read_measurement_clause(edit self, edit input: Reader) {
  property = read_mention(edit input)
  if not input.sees_any(words.of_the) { fail input.expected(`"of the" and a part`) }
  input.advance()
  subject = @read_part(edit input)
  if not input.eat_any(words.to_be) and not input.eat("being") {
    fail input.expected(`"is" and a range`)
  }

  @context.end_clause()
  @read_range(edit input, subject, property)
}

// Reads "the material of the rod is steel".
fn Body.read_material_clause(edit self, edit input: Reader) {
  _ = read_mention(edit input)
  input.advance()
  subject = @read_part(edit input)
  input.advance()
  input.eat_any(words.made_of)
  @context.end_clause()
  @read_materials(edit input, subject)
}

// Reads "a length of 5 mm".
fn Body.read_measurement(edit self, edit input: Reader, subject: Mention) {
  if @context.is_measurement_unclear(subject) { @refuse_unclear(input, unclear_measurement) }
  property = read_mention(edit input)
  input.eat("of")
  @read_range(edit input, subject, property)
}

fn Body.read_range(edit self, edit input: Reader, subject: Mention, property: Mention) {
  if not names.is_plain_property(property.name) {
    fail SyntaxError {
      place: property.place,
      message: `end a property's name with a singular noun, as in "a length", so that it can be compared`,
    }
  }

  start = input.position
  range = quantities.read_range(edit input)
  measurement = Measurement {
    property: property.name,
    is_definite: property.role == :reference,
    place: property.place,
    range,
  }

  @state(input, start, [subject], :measures(measurement))
}

fn Body.read_predicate(edit self, edit input: Reader, subject: Mention) {
  @context.start_predicate(subject)
  if input.eat_any(words.to_be) or input.eat("being") {
    @read_feature(edit input, subject)
  } else if input.sees("further") or words.starts_has(input) or words.starts_having(input) {
    @read_possession(edit input, subject)
  } else if verbs.find_verb(input) is not none {
    @read_feature(edit input, subject)
  } else {
    fail input.expected(`a verb, such as "is" or "has"`)
  }
}

fn Body.read_description(edit self, edit input: Reader, subject: Mention) {
  if input.sees("further") or words.starts_having(input) {
    @read_possession(edit input, subject)
  } else if input.eat("being")
      or input.sees_any(words.made_of)
      or verbs.find_verb(input) is not none
      or words.is_preposition(input) {
    @read_feature(edit input, subject)
  } else {
    fail input.expected(`a period, or a phrase such as "having", "made of" or "coupled to"`)
  }
}

// Reads "comprising" or the like, and the first item of its list.
fn Body.read_possession(edit self, edit input: Reader, owner: Mention) {
  input.eat("further")
  if not words.starts_having(input) and not words.starts_has(input) {
    fail input.expected(`"comprising" or "comprises"`)
  }

  colon: Place? = if input.sees(":", 1) { input.peek(1).place } else { none }
  opening = Opening(owner, input.peek().key, colon)
  input.advance()
  input.eat(":")
  if lookahead.starts_measurement(input) {
    @context.open_with_measurement(opening)
    @read_measurement(edit input, owner)
  } else {
    relation = @context.open_with_part(opening)
    @read_object(edit input, relation)
  }
}

// Reads "a length of 5 mm" or "a nut", after a joint.
fn Body.read_further_item(edit self, edit input: Reader) {
  if lookahead.starts_measurement(input) { return @read_further_measurement(edit input) }
  relation = @context.add_part(input)
    else fail input.error(`this part needs a verb, or "further comprising" before it`)
  @read_object(edit input, relation)
}

fn Body.read_further_measurement(edit self, edit input: Reader) {
  measured = @context.measured_part()
  if measured is none { @refuse_unclear(input, unclear_measurement) }
  subject = measured else @context.nearest()
  @context.add_measurement(input, subject)
  @read_measurement(edit input, subject)
}

// Reads "made of steel", "coupled to the frame", "between the seat and the fork" or "hollow".
fn Body.read_feature(edit self, edit input: Reader, subject: Mention) {
  if input.eat_any(words.made_of) or @glossary.recognizes(input) {
    return @read_materials(edit input, subject)
  }

  start = input.position
  needs_object = words.is_preposition(input) and not input.sees("for")
  phrase = features.read_words(edit input, name => @is_introduced(name))
  has_object = needs_object or words.starts_mention(input)

  // "Machined from the sheet" refers to a part, and is checked as any other reference is.
  is_of_known_part = input.sees_any(words.definite_articles) and input.sees_any(["of", "from"], -1)
  if features.could_give_material(phrase, has_object) and not is_of_known_part {
    fail input.error(`if the words before this give a material, write "made of"`)
  }

  if has_object {
    relation = Relation { subject, words: phrase }
    @context.start_relation(relation)
    @read_object(edit input, relation)
  } else {
    @state(input, start, [subject], :feature(phrase))
  }
}

// Whether "the" and this name would fit a part anywhere in the text so far.
fn Body.is_introduced(self, name: [Text]) -> Bool {
  introduces(@earlier.mentions, name) or introduces(@mentions, name)
}

// Likewise, whether they would fit a property that has been given a range.
fn Body.is_property(self, name: [Text]) -> Bool {
  @earlier.properties.any(property => ends_with(property, name))
    or @facts.any(fact => fact.statement is :measures(given) and ends_with(given.property, name))
}

fn Body.read_materials(edit self, edit input: Reader, subject: Mention) {
  if @context.is_material_unclear(subject) { @refuse_unclear(input, unclear_material) }
  start = input.position
  choices = @glossary.read_choices(edit input)
  @state(input, start, [subject], :made_of(choices))
}

fn Body.read_object(edit self, edit input: Reader, relation: Relation) {
  start = input.position
  list_owner: Mention? = if relation.is_list { relation.subject } else { none }
  var parts: List<Mention> = [relation.subject, @read_part(edit input, list_owner)]
  if relation.words.last() == "between" and lookahead.starts_other_side(input, parts[1]) {
    input.advance()
    @check_subject(input, is_subject: false)
    parts.push(@read_part(edit input))
  }

  last = @mentions[@mentions.size - 1]
  if lookahead.shares_range(input, start)
      and (names.is_dimension(last.name) or @is_property(last.name)) {
    message = "\"{last.name.join(" ")}\" has no range: give each property a range of its own"
    fail SyntaxError { place: last.place, message }
  }

  @context.pass_object(relation, parts[1])
  @state(input, start, parts, :feature(relation.words))
}

// Reads "a groove", or "a groove of the tip of the rod".
fn Body.read_part(edit self, edit input: Reader, list_owner: Mention? = none) -> Mention {
  var written: List<Mention> = [read_mention(edit input)]
  while input.sees_any(words.of_the) {
    input.advance()
    owner = read_mention(edit input)
    @check_owned_name(written[written.size - 1], owner)
    written.push(Mention { ..owner, start: written[0].place })
  }

  for at in reverse 1..written.size { written[at - 1].owner = Frozen.of(written[at]) }
  if written.size == 1 and written[0].role.introduces and list_owner is some(owner) {
    written[0].owner = Frozen.of(owner)
  }

  @mentions.extend(written)
  written[0]
}

// Refuses a name before "of the" that isn't a part's.
fn Body.check_owned_name(self, owned: Mention, owner: Mention) {
  name = owned.name.join(" ")
  if names.is_count(owned.name, owner.name) {
    message = "\"{name} of the\" counts parts: give those that it means a name of their own"
    fail SyntaxError { place: owned.place, message }
  }

  if @is_property(owned.name) {
    message = "\"{name}\" names a property, so it needs \"is\" and a range"
    fail SyntaxError { place: owned.place, message }
  }
}

// Records a fact whose words run from `start` to here.
fn Body.state(
  edit self,
  input: Reader,
  start: Size,
  take parts: List<Mention>,
  take statement: Statement,
) {
  @context.pass_fact(parts)
  place = input.peek(start - input.position).place
  @facts.push(Fact { parts, statement, place, wording: input.wording_since(start) })
}
