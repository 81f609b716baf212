// Finds the list or the relation that a part or a measurement joins, when it has no verb of its
// own.
part of context

// Whose the measurement in "and a length of 5 mm" is, unless that's unclear.
pub fn Context.measured_part(self) -> Mention? { @about.measured else @lists.listing_item() }

// Counts the measurement that comes next as an item of its subject's list.
pub fn Context.add_measurement(edit self, input: Reader, subject: Mention) {
  if lookahead.follows_semicolon(input) { @lists.note_item(is_part: false) }
  @end_asides_inside(input, subject)
  @lists.add_measurement(subject, lookahead.follows_and(input))
}

// Returns what the part that comes next is an object of, or none if it has nothing to join.
pub fn Context.add_part(edit self, input: Reader) -> Relation? {
  is_new = input.sees_any(words.indefinite_articles)
  follows_and = lookahead.follows_and(input)
  if lookahead.follows_semicolon(input) { @lists.note_item(is_part: true) }
  if not is_new { @resume_relation() }

  relation = try @join(is_new, follows_and)
  owner = relation.subject
  @end_asides_inside(input, owner)
  if is_new {
    @about.start_new_part(owner)
    @doubt.guessed_owner = @guessed_owner(owner, follows_and) else @doubt.guessed_owner
  }

  // An item between semicolons takes the measurements that follow its parts.
  if relation.is_list and @lists.item == owner { @about.measured = owner }
  relation
}

// In "on the frame with a screw, and the base", the list of "with" has ended, so the base is an
// object of "on".
fn Context.resume_relation(edit self) {
  latest = @about.relation else return
  if latest.is_list and @lists.has_ended() and @origins.get(latest.subject.place) is some(origin) {
    @about.relation = origin.relation
  }
}

// A new part is the next in the open list. A known one goes on with the latest relation or list.
fn Context.join(edit self, is_new: Bool, follows_and: Bool) -> Relation? {
  is_listed = @lists.is_open and (is_new or @about.relation?.is_list == true)
  if is_listed { possession(@lists.add_part(follows_and)) } else { @about.relation }
}

// If a new part that went to this owner could have gone elsewhere, returns the part whose next
// limit is then unclear.
fn Context.guessed_owner(self, owner: Mention, follows_and: Bool) -> Mention? {
  // In "a rod held on the frame with a screw, a cap", the cap may be in the rod's outer list.
  if not follows_and and @lists.is_inner() and @origins.get(owner.place) is some(origin) {
    return origin.part
  }

  if @doubt.relating.any(part => part != owner) { owner } else { none }
}
