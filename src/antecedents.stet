// The part that each kind of phrase would be about, if it came next. The methods here are all the
// changes that move several of them at once.
import ./claims { Mention, Name }

pub data Antecedents {
  nearest: Mention,              // for "made of"
  described: Mention,            // for "and made of"
  clause: Mention? = none,       // for "and is made of"
  main_clause: Mention? = none,  // for the same, once a clause with "that" or "which" has ended
  measured: Mention? = none,     // for "and a length of"
  relation: Relation? = none,    // for "and the hub"
}

// The start of a fact that relates parts, such as "the wheel is coupled to".
pub data Relation { subject: Mention, words: Name, is_list: Bool = false }

pub fn possession(owner: Mention) -> Relation {
  Relation { subject: owner, words: ["has"], is_list: true }
}

pub fn Antecedents.new(invention: Mention) -> Antecedents {
  Antecedents { nearest: invention, described: invention }
}

// Something has been said of `described`, in words that ended with `nearest`.
pub fn Antecedents.pass_fact(edit self, take described: Mention, take nearest: Mention) {
  @described = described
  @nearest = nearest
}

// A semicolon has gone back to this part's list.
pub fn Antecedents.pass_semicolon(edit self, owner: Mention) {
  @return_to(owner)
  @described = owner
  @measured = owner
  @relation = possession(owner)
}

// Nothing in a new clause goes on with an earlier one.
pub fn Antecedents.start_clause(edit self) {
  @main_clause = none
  @measured = none
  @relation = none
}

// A new part comes next, in this part's list or relation.
pub fn Antecedents.start_new_part(edit self, owner: Mention) {
  // After "that engages a cog", "and a ring" may still be part of that clause.
  is_unclear = @clause != owner and @clause != @nearest and @nearest.role.introduces
  if is_unclear and @clause != @main_clause { @main_clause = none }
  @return_to(owner)
  if @measured != owner { @measured = none }
}

// Goes back to what an aside interrupted, but keeps the aside's own wherever that had none. If the
// aside's list goes on, only the clause goes back.
pub fn Antecedents.end_aside(edit self, take interrupted: Antecedents, does_list_go_on: Bool) {
  @nearest = interrupted.nearest
  @clause = interrupted.clause else @clause
  @main_clause = interrupted.main_clause
  if does_list_go_on { return }
  @described = interrupted.described
  @measured = interrupted.measured else @measured
  @relation = interrupted.relation else @relation
}

// Going back to this part's list ends any clause about an item in it.
fn Antecedents.return_to(edit self, owner: Mention) {
  if @clause != owner { @clause = @main_clause }
}
