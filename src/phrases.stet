// Decides what kind of phrase comes next and which part it's about, without reading it.
part of context

// What comes between a phrase and the one before. A conjunction is "and", with or without a mark.
pub type Joint = direct | comma | semicolon | conjunction

pub type Phrase =
  | wherein                                       // "wherein the rod is hollow"
  | clause                                        // ", the rod being hollow"
  | relative_clause(Mention)                      // "that is hollow"
  | predicate(Mention)                            // "and is hollow"
  | description(Mention)                          // "made of steel"
  | preposition(Mention)                          // "to the cap", after "extending from the frame"
  | resumed_list(owner: Mention, is_clear: Bool)  // "further comprising a nut"
  | item                                          // "and a nut", or "and a length of 5 mm"

// The first case that fits is the one that counts.
pub fn Context.next_phrase(self, input: Reader, joint: Joint) -> Phrase {
  about = @about
  if input.sees_any(words.wherein) {
    :wherein
  } else if input.sees_any(["that", "which"]) {
    :relative_clause(if joint is :direct | :comma { about.nearest } else { about.described })
  } else if @resumes_list(input, joint) {
    @resumed_list(input, if joint == :direct { about.nearest } else { about.described })
  } else if joint == :direct and verbs.starts_preposition(input) and @can_go_on(input) {
    :preposition(about.nearest)
  } else if joint == :direct {
    :description(about.nearest)
  } else if joint == :conjunction and @is_relating() and lookahead.is_before_with(input) {
    :item
  } else if lookahead.starts_clause(input) or @starts_owned_subject(input, joint) {
    :clause
  } else if words.starts_mention(input) {
    :item
  } else if lookahead.starts_finite_verb(input) and about.clause is some(subject) {
    :predicate(subject)
  } else if joint == :comma and about.described != about.nearest {
    fail input.error(`it's unclear which part this describes: drop the comma, or write "and"`)
  } else {
    :description(about.described)
  }
}

// In "A clamp for holding a pipe, comprising a jaw", the jaw is the clamp's.
fn Context.resumes_list(self, input: Reader, joint: Joint) -> Bool {
  if input.sees("further") { return words.starts_having(input, 1) }
  joint == :comma and not @lists.is_open and @about.clause is none and words.starts_having(input)
}

// It's the own list of an item between semicolons that goes on, or else the invention's. But in "a
// rod further having a mass of 2 kg", the mass could be the `latest` part's.
fn Context.resumed_list(self, input: Reader, latest: Mention) -> Phrase {
  if not input.sees("further comprising") and @lists.item is some(item) {
    return :resumed_list(item, is_clear: true)
  }

  invention = @lists.invention()
  is_measured = input.sees("further") and lookahead.starts_measurement(input, 2)
  follows_invention = latest.name == invention.name and @doubt.guessed_owner != latest
  :resumed_list(invention, is_clear: follows_invention or not is_measured)
}

// Whether a preposition after an object goes on with that object's description. One after a listed
// part starts a description of that part, except in such a description as "having a hole in".
fn Context.can_go_on(self, input: Reader) -> Bool {
  if @about.described == @about.nearest { return false }
  if @is_relating() { return true }
  @lists.kind_of(@about.described).outlasts_prepositions
    and not input.sees("with")
    and not @lists.is_item(@about.nearest)
}

// Whether the latest object is a relation's, counting the "with" in "held on the frame with a
// screw".
fn Context.is_relating(self) -> Bool {
  @about.relation is some(relation)
    and (not relation.is_list or @origins.has(relation.subject.place))
}

// "A face of the shaft having" starts a clause, unless it can be the next in a list or a relation.
fn Context.starts_owned_subject(self, input: Reader, joint: Joint) -> Bool {
  is_item = @lists.is_open or (joint == :conjunction and @about.relation is not none)
  not is_item
    and names.owned_name(input) is not none
    and names.owners_end(input, 0) is some(end)
    and words.starts_having(input, end)
}
