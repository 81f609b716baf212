// Keeps track of which part the next phrase of a claim is about, which depends on how it's joined
// on. The parser tells a Context what it reads, and only the Context changes what's kept here.
part asides, items, phrases

import ./antecedents { Antecedents, Relation, possession }
import ./claims { Fact, Mention }
import ./forms
import ./lists { Lists, Opening, Survey }
import ./lookahead
import ./names
import ./reader { Reader }
import ./tokens { Place }
import ./verbs
import ./words

// `about` has the answers for now. The three fields after it remember what the text may go back to:
// an outer list, the start of a description, or what an aside interrupted.
pub type Context {
  about: Antecedents,
  lists: Lists,
  origins: Map<Place, Origin> = Map(),  // by the place of the part before the preposition
  asides: List<Aside> = [],             // those that haven't ended, with the innermost last
  doubt: Doubt = Doubt {},
}

// What a description was about when it went on with a preposition. In "a rod extending from the
// frame to the cap", `part` is the rod and `relation` is "extending from". `measured` is the part
// that keeps a later measurement, if one does.
data Origin { part: Mention, relation: Relation?, measured: Mention? }

// In "a tool comprising a chain engaging a cog and a ring", the ring is taken as the next in the
// tool's list, but the chain may engage it. A description after that may be the chain's too.
data Doubt {
  relating: List<Mention> = [],  // the parts whose relations could take another object
  guessed_owner: Mention? = none,
}

pub fn Context.new(invention: Mention, known: Survey) -> Context {
  Context { about: Antecedents(invention), lists: Lists(invention, known) }
}

// Where each semicolon so far has led.
pub fn Context.survey(self) -> Survey { @lists.found }

pub fn Context.nearest(self) -> Mention { @about.nearest }

// Whether a limit that seems to be this part's could be another's.
pub fn Context.is_material_unclear(self, part: Mention) -> Bool { @doubt.guessed_owner == part }

// Likewise, but an item between semicolons has the measurements in its own list.
pub fn Context.is_measurement_unclear(self, part: Mention) -> Bool {
  @doubt.guessed_owner == part and @lists.item != part
}

// ---- Joints. Each has just been read.

// `mentions` are the claim's so far.
pub fn Context.pass_semicolon(edit self, place: Place, mentions: [Mention]) {
  @about.pass_semicolon(@lists.pass_semicolon(place, mentions))
  @start_afresh()
}

pub fn Context.pass_comma_and(edit self, input: Reader) {
  @end_relations()
  @lists.pass_comma_and()
  if not input.sees("which") { @end_asides() }
}

// Returns the joint that the comma amounts to. `facts` are the claim's so far.
pub fn Context.pass_comma(edit self, input: Reader, facts: [Fact]) -> Joint {
  @end_relations()
  @start_or_end_aside(input, facts)
}

// The comma in "engaging the cog, and a ring" ends the relation. After "a cog", it may not.
fn Context.end_relations(edit self) {
  if not @about.nearest.role.introduces { @doubt.relating.clear() }
}

// Neither an aside nor a doubt lasts past a semicolon or into a new clause.
fn Context.start_afresh(edit self) {
  @asides.clear()
  @doubt = Doubt {}
}

// ---- Clauses

pub fn Context.start_clause(edit self) {
  @about.start_clause()
  @lists.start_clause()
  @start_afresh()
}

pub fn Context.pass_subject(edit self, subject: Mention) { @about.main_clause = subject }

pub fn Context.start_predicate(edit self, subject: Mention) { @about.clause = subject }

// The main clause's next verb, as in "and has", leaves no doubt about its subject.
pub fn Context.resume_clause(edit self) {
  if @about.clause == @about.main_clause { @doubt = Doubt {} }
}

// A clause such as "the length of the rod is 5 mm" takes no second verb.
pub fn Context.end_clause(edit self) { @about.clause = none }

// ---- Lists

// Returns what the list's first part is an object of.
pub fn Context.open_with_part(edit self, opening: Opening) -> Relation {
  @about.measured = opening.owner
  @doubt.relating.clear()
  possession(@lists.open_with_part(opening))
}

pub fn Context.open_with_measurement(edit self, opening: Opening) {
  @about.measured = opening.owner
  @lists.open_with_measurement(opening)
}

// Words such as "further comprising" leave no doubt about whose list goes on.
pub fn Context.resume_list(edit self) { @doubt = Doubt {} }

// The owner of a list such as "has a tip", which may go on with a measurement after other words.
// After "comprising a tip", a measurement is more likely to belong with those words.
fn Context.interrupted_list(self) -> Mention? {
  owner = try @about.measured
  if @lists.kind_of(owner).keeps_measurements { owner } else { none }
}

// ---- Descriptions

// "To the cap" after "extending from the frame" is said of the frame, which is `part`. But it
// leaves alone what a later "and" goes back to.
pub fn Context.start_preposition(edit self, input: Reader, part: Mention) {
  // A new part may come "with a hole and a length of 5 mm", but a known one doesn't.
  var measured = if part.role.introduces { @interrupted_list() } else { @about.measured }
  if lookahead.starts_measurement(input, 1) { measured = none }
  @origins[part.place] = Origin { part: @about.described, relation: @about.relation, measured }
}

pub fn Context.end_preposition(edit self, part: Mention) {
  if @origins.get(part.place)?.measured is some(owner) { @about.measured = owner }
}

// Words such as "coupled to" have been read, and their object comes next.
pub fn Context.start_relation(edit self, relation: Relation) {
  // "Between" has all its parts once its object is read.
  if @lists.is_open and relation.words.last() != "between" {
    @doubt.relating.push(relation.subject)
  }
}

pub fn Context.pass_object(edit self, relation: Relation, object: Mention) {
  if relation.is_list { @lists.name_part(object) }
  @about.relation = relation
}

// Something has been said of the first of these parts, and any others were its objects.
pub fn Context.pass_fact(edit self, parts: [Mention]) {
  @about.pass_fact(@origins.get(parts[0].place)?.part else parts[0], parts[parts.size - 1])
}
