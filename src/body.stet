// Parses what a claim says after its opening words, as a flat series of phrases.
part asides, items, phrases, survey

import ./antecedents { Antecedents, Relation, possession }
import ./claims { Fact, Measurement, Mention, Name, Role, Statement, ends_with, introduces }
import ./features
import ./forms
import ./lists { Lists, Opening, Survey }
import ./lookahead
import ./materials { Glossary }
import ./names
import ./quantities
import ./reader { Reader, SyntaxError }
import ./subjects
import ./tokens { Place }
import ./verbs
import ./words

// The mentions of all the claims so far, and the names of the properties that they give a range.
pub data Earlier { mentions: List<Mention> = [], properties: List<Name> = [] }

// The mentions are in the order of the text. The fields from `about` on say which part a phrase
// is about, which depends on how it's joined on.
type Body {
  mentions: List<Mention>,
  facts: List<Fact> = [],
  glossary: read Glossary,
  earlier: read Earlier,
  about: Antecedents,
  lists: Lists,
  // Each description that has gone on with a preposition, by the place of the part before that.
  origins: Map<Place, Origin> = Map(),
  asides: List<Aside> = [],  // those that haven't ended, with the innermost last
  doubt: Doubt = Doubt {},
  is_survey: Bool = false,
}

// In "a tool comprising a chain engaging a cog and a ring", the ring is taken as the next in the
// tool's list, but the chain may engage it. A description after that may be the chain's too.
data Doubt {
  relating: List<Mention> = [],  // the parts whose relations could take another object
  guessed_owner: Mention? = none,
}

// In "a rod extending from the frame to the cap", these are the rod and "extending from".
data Origin { part: Mention, relation: Relation? }

const unclear_measurement = `it's unclear which part this measures: name it, as in "the rod having"`

const unclear_material =
  `it's unclear which part is made of this: name it, as in "the rod being made of"`

// Reads "a wheel" or "the wheel".
pub fn read_mention(edit input: Reader) -> Mention {
  place = input.peek().place
  role: Role = if input.eat_any(words.indefinite_articles) {
    :introduction
  } else if input.eat_any(words.definite_articles) {
    input.eat_any(words.quantifiers)
    :reference
  } else {
    fail input.expected(`"a" or "the"`)
  }

  Mention { role, name: names.read_name(edit input, "the name of a part"), place, start: place }
}

// Reads up to the claim's period. `subject` is the mention that opened the claim.
pub fn read_body(
  edit input: Reader,
  subject: Mention,
  glossary: Glossary,
  earlier: Earlier,
) -> (List<Mention>, List<Fact>) {
  var body = Body(subject, glossary, earlier, survey(edit input, subject, glossary, earlier))
  while not input.sees(".") {
    phrase = body.start_phrase(edit input)
    body.read_phrase(edit input, phrase)
  }

  (body.mentions, body.facts)
}

fn Body.new(subject: Mention, glossary: Glossary, earlier: Earlier, known: Survey) -> Body {
  Body {
    mentions: [subject],
    glossary,
    earlier,
    about: Antecedents(subject),
    lists: Lists(subject, known),
  }
}

// Reads the joint before a phrase, and returns the kind of phrase that follows.
fn Body.start_phrase(edit self, edit input: Reader) -> Phrase {
  joint = @read_joint(edit input)
  subjects.check_single(input)
  if joint != :direct { @check_subject(input, is_subject: false) }
  @next_phrase(input, joint)
}

fn Body.check_subject(self, input: Reader, is_subject: Bool) {
  subjects.check_name(input, is_subject, name => @is_introduced(name))
}

fn Body.read_joint(edit self, edit input: Reader) -> Joint {
  place = input.peek().place
  if input.eat(";") {
    @about.pass_semicolon(@lists.pass_semicolon(place, @mentions))
    @asides.clear()
    @doubt = Doubt {}
    return if input.eat("and") { :conjunction } else { :semicolon }
  }

  // The comma in "engaging the cog, and a ring" ends the relation. After "a cog", it may not.
  if input.sees(",") and not @about.nearest.role.introduces { @doubt.relating.clear() }
  if input.sees(", and") { @lists.pass_comma_and() }

  if input.eat(", and") {
    if not input.sees("which") { @end_asides() }
    :conjunction
  } else if input.eat("and") {
    :conjunction
  } else if input.eat(",") {
    @pass_comma(input)
  } else {
    :direct
  }
}

fn Body.read_phrase(edit self, edit input: Reader, phrase: Phrase) {
  match phrase {
    :wherein => {
      input.eat_any(words.wherein)
      input.eat(":")
      @check_subject(input, is_subject: true)
      @read_clause(edit input)
    }
    :clause => @read_clause(edit input)
    :relative_clause(subject) => {
      input.advance()
      @read_predicate(edit input, subject)
    }
    :predicate(subject) => {
      if @about.clause == @about.main_clause { @doubt = Doubt {} }
      @read_predicate(edit input, subject)
    }
    :description(subject) => @read_description(edit input, subject)
    :preposition(part) => @go_on(edit input, part)
    :resumed_list(owner, is_clear) => {
      if not is_clear { @refuse_unclear(input, unclear_measurement) }
      @doubt = Doubt {}
      @read_possession(edit input, owner)
    }
    :item => @read_further_item(edit input)
  }
}

// Reads "to the cap" after "extending from the frame". It's said of the nearest part, but leaves
// alone what a later "and" goes back to.
fn Body.go_on(edit self, edit input: Reader, part: Mention) {
  // A new part may come "with a hole and a length of 5 mm", but a known one doesn't.
  var measured = if @about.nearest.role.introduces { @interrupted_list() } else { @about.measured }
  if lookahead.starts_measurement(input, 1) { measured = none }
  @origins[part.place] = Origin { part: @about.described, relation: @about.relation }
  @read_description(edit input, part)
  @about.measured = measured else @about.measured
}

// The owner of a list such as "has a tip", which may go on with a measurement after other words.
// After "comprising a tip", a measurement is more likely to belong with those words.
fn Body.interrupted_list(self) -> Mention? {
  owner = try @about.measured
  if @lists.kind_of(owner).keeps_measurements { owner } else { none }
}

fn Body.read_clause(edit self, edit input: Reader) {
  @lists.start_clause()
  @about.start_clause()
  @asides.clear()
  @doubt = Doubt {}
  if @starts_measurement_clause(input) { return @read_measurement_clause(edit input) }
  if lookahead.starts_material_clause(input) { return @read_material_clause(edit input) }
  subject = @read_part(edit input)
  @about.main_clause = subject
  @read_predicate(edit input, subject)
}

// A range tells "the length of the rod is 5 mm" from "the tip of the rod is flat". A known property
// has to go on to one, so that an error is where the range should be.
fn Body.starts_measurement_clause(self, input: Reader) -> Bool {
  if lookahead.starts_measurement(input) { return true }
  if names.owned_name(input) is some(name) and @is_property(name) { return true }
  lookahead.topic_end(input) is some(end) and lookahead.starts_amount(input, end)
}

// Reads "the length of the rod is 5 mm".
fn Body.read_measurement_clause(edit self, edit input: Reader) {
  property = read_mention(edit input)
  if not input.sees_any(words.of_the) { fail input.expected(`"of the" and a part`) }
  input.advance()
  subject = @read_part(edit input)
  if not input.eat_any(words.to_be) and not input.eat("being") {
    fail input.expected(`"is" and a range`)
  }

  @about.clause = none
  @read_range(edit input, subject, property)
}

// Reads "the material of the rod is steel".
fn Body.read_material_clause(edit self, edit input: Reader) {
  _ = read_mention(edit input)
  input.advance()
  subject = @read_part(edit input)
  input.advance()
  input.eat_any(words.made_of)
  @about.clause = none
  @read_materials(edit input, subject)
}

// Reads "a length of 5 mm".
fn Body.read_measurement(edit self, edit input: Reader, subject: Mention) {
  if @doubt.guessed_owner == subject and @lists.item != subject {
    @refuse_unclear(input, unclear_measurement)
  }

  property = read_mention(edit input)
  input.eat("of")
  @read_range(edit input, subject, property)
}

fn Body.read_range(edit self, edit input: Reader, subject: Mention, property: Mention) {
  if not names.is_plain_property(property.name) {
    fail SyntaxError {
      place: property.place,
      message: `end a property's name with a singular noun, as in "a length", so that it can be compared`,
    }
  }

  start = input.position
  range = quantities.read_range(edit input)
  measurement = Measurement {
    property: property.name,
    is_definite: property.role == :reference,
    place: property.place,
    range,
  }

  @state(input, start, [subject], :measures(measurement))
}

fn Body.read_predicate(edit self, edit input: Reader, subject: Mention) {
  @about.clause = subject
  if input.eat_any(words.to_be) or input.eat("being") {
    @read_feature(edit input, subject)
  } else if input.sees("further") or words.starts_has(input) or words.starts_having(input) {
    @read_possession(edit input, subject)
  } else if verbs.find_verb(input) is not none {
    @read_feature(edit input, subject)
  } else {
    fail input.expected(`a verb, such as "is" or "has"`)
  }
}

fn Body.read_description(edit self, edit input: Reader, subject: Mention) {
  if input.sees("further") or words.starts_having(input) {
    @read_possession(edit input, subject)
  } else if input.eat("being")
      or input.sees_any(words.made_of)
      or verbs.find_verb(input) is not none
      or words.is_preposition(input) {
    @read_feature(edit input, subject)
  } else {
    fail input.expected(`a period, or a phrase such as "having", "made of" or "coupled to"`)
  }
}

// Reads "comprising" or the like, and the first item of its list.
fn Body.read_possession(edit self, edit input: Reader, owner: Mention) {
  input.eat("further")
  if not words.starts_having(input) and not words.starts_has(input) {
    fail input.expected(`"comprising" or "comprises"`)
  }

  colon: Place? = if input.sees(":", 1) { input.peek(1).place } else { none }
  opening = Opening(owner, input.peek().key, colon)
  input.advance()
  input.eat(":")
  @about.measured = owner
  if lookahead.starts_measurement(input) {
    @lists.open_with_measurement(opening)
    return @read_measurement(edit input, owner)
  }

  @doubt.relating.clear()
  @read_object(edit input, possession(@lists.open_with_part(opening)))
}

// Reads "a length of 5 mm" or "a nut", after a joint.
fn Body.read_further_item(edit self, edit input: Reader) {
  if lookahead.starts_measurement(input) { return @read_further_measurement(edit input) }
  relation = @add_part(input)
    else fail input.error(`this part needs a verb, or "further comprising" before it`)
  @read_object(edit input, relation)
}

fn Body.read_further_measurement(edit self, edit input: Reader) {
  measured = @measured_part()
  if measured is none { @refuse_unclear(input, unclear_measurement) }
  subject = measured else @about.nearest
  @add_measurement(input, subject)
  @read_measurement(edit input, subject)
}

// Reads "made of steel", "coupled to the frame", "between the seat and the fork" or "hollow".
fn Body.read_feature(edit self, edit input: Reader, subject: Mention) {
  if input.eat_any(words.made_of) or @glossary.recognizes(input) {
    return @read_materials(edit input, subject)
  }

  start = input.position
  needs_object = words.is_preposition(input) and not input.sees("for")
  phrase = features.read_words(edit input, name => @is_introduced(name))
  has_object = needs_object or words.starts_mention(input)

  // "Formed from the sheet" refers to a part, and is checked as any other reference is.
  is_of_known_part = input.sees_any(words.definite_articles) and input.sees_any(["of", "from"], -1)
  if features.could_give_material(phrase, has_object) and not is_of_known_part {
    fail input.error(`if the words before this give a material, write "made of"`)
  }

  if has_object {
    // "Between" has all its parts once its object is read.
    if @lists.is_open and phrase.last() != "between" { @doubt.relating.push(subject) }
    @read_object(edit input, Relation { subject, words: phrase })
  } else {
    @state(input, start, [subject], :feature(phrase))
  }
}

// Whether "the" and this name would fit a part anywhere in the text so far.
fn Body.is_introduced(self, name: [Text]) -> Bool {
  introduces(@earlier.mentions, name) or introduces(@mentions, name)
}

// Likewise, whether they would fit a property that has been given a range.
fn Body.is_property(self, name: [Text]) -> Bool {
  @earlier.properties.any(property => ends_with(property, name))
    or @facts.any(fact => fact.statement is :measures(given) and ends_with(given.property, name))
}

fn Body.read_materials(edit self, edit input: Reader, subject: Mention) {
  if @doubt.guessed_owner == subject { @refuse_unclear(input, unclear_material) }
  start = input.position
  choices = @glossary.read_choices(edit input)
  @state(input, start, [subject], :made_of(choices))
}

fn Body.read_object(edit self, edit input: Reader, relation: Relation) {
  start = input.position
  list_owner: Mention? = if relation.is_list { relation.subject } else { none }
  var parts: List<Mention> = [relation.subject, @read_part(edit input, list_owner)]
  if relation.is_list { @lists.name_part(parts[1]) }
  if relation.words.last() == "between" and lookahead.starts_other_side(input, parts[1]) {
    input.advance()
    @check_subject(input, is_subject: false)
    parts.push(@read_part(edit input))
  }

  last = @mentions[@mentions.size - 1]
  if lookahead.shares_range(input, start)
      and (names.is_dimension(last.name) or @is_property(last.name)) {
    message = "\"{last.name.join(" ")}\" has no range: give each property a range of its own"
    fail SyntaxError { place: last.place, message }
  }

  @about.relation = relation
  @state(input, start, parts, :feature(relation.words))
}

// Reads "a groove", or "a groove of the tip of the rod".
fn Body.read_part(edit self, edit input: Reader, list_owner: Mention? = none) -> Mention {
  var written: List<Mention> = [read_mention(edit input)]
  while input.sees_any(words.of_the) {
    input.advance()
    owner = read_mention(edit input)
    @check_owned_name(written[written.size - 1], owner)
    written.push(Mention { ..owner, start: written[0].place })
  }

  for at in reverse 1..written.size { written[at - 1].owner = Frozen.of(written[at]) }
  if written.size == 1 and written[0].role.introduces and list_owner is some(owner) {
    written[0].owner = Frozen.of(owner)
  }

  @mentions.extend(written)
  written[0]
}

// Refuses a name before "of the" that isn't a part's.
fn Body.check_owned_name(self, owned: Mention, owner: Mention) {
  name = owned.name.join(" ")
  if names.is_count(owned.name, owner.name) {
    message = "\"{name} of the\" counts parts: give those that it means a name of their own"
    fail SyntaxError { place: owned.place, message }
  }

  if @is_property(owned.name) {
    message = "\"{name}\" names a property, so it needs \"is\" and a range"
    fail SyntaxError { place: owned.place, message }
  }
}

// Records a fact whose words run from `start` to here.
fn Body.state(
  edit self,
  input: Reader,
  start: Size,
  take parts: List<Mention>,
  take statement: Statement,
) {
  @about.pass_fact(@origins.get(parts[0].place)?.part else parts[0], parts[parts.size - 1])
  place = input.peek(start - input.position).place
  @facts.push(Fact { parts, statement, place, wording: input.wording_since(start) })
}
