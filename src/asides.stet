// Keeps what an aside with ", which" interrupts, and goes back to that when the aside ends.
part of body

// What ", which" says of `part` is an aside. The fields from `described` on are what it
// interrupted.
data Aside {
  part: Mention,
  is_listing: Bool = false,  // whether its own list has had a comma, and is waiting for its "and"
  described: Mention,
  clause: Mention?,
  main_clause: Mention?,
  measured: Mention?,
  relation: Relation?,
  splits_between: Bool,  // as in "between a seat, which is flat, and a fork"
}

// A comma with no "and" may start or end an aside. If a part comes next, its list decides.
fn Body.pass_comma(edit self, input: Reader) -> Joint {
  if input.sees("which") {
    @start_aside()
  } else if lookahead.starts_finite_verb(input) {
    // "Which is hollow, is made of tin, and has" never goes back.
    @asides.clear()
  } else if not @asides.is_empty() and not words.starts_mention(input) {
    // "From the frame, which is hollow, to the cap" goes on as if nothing had come between.
    is_direct = verbs.starts_preposition(input) or @described == @nearest
    @end_asides()
    if is_direct { return :direct }
  }

  :comma
}

fn Body.start_aside(edit self) {
  @asides.push(Aside {
    part: @nearest,
    described: @described,
    clause: @open_clause(),
    main_clause: @main_clause,
    measured: @interrupted_list(),
    relation: @relation,
    splits_between: @relation?.words.last() == "between"
      and @facts.last()?.parts.size == 2
      and not forms.is_plural(@nearest.name),
  })
}

// The clause's subject, unless the text has gone back to an earlier part's list since its last
// verb.
fn Body.open_clause(self) -> Mention? {
  subject = try @clause
  latest = try @facts.last_where(fact => fact.parts[0].place <= subject.place)
  if latest.parts[0] == subject { subject } else { none }
}

fn Body.end_asides(edit self) {
  while @asides.last()?.is_listing == false { @end_aside() }
}

fn Body.end_aside(edit self) {
  aside = @asides.pop() else panic("the caller saw an aside")
  @nearest = aside.part
  @clause = aside.clause else @clause
  @main_clause = aside.main_clause
  @doubt.relating.retain(part => part.place < aside.part.place)
  if aside.splits_between { @doubt.relating.push(aside.described) }

  // An item between semicolons keeps a list that it has opened.
  if @lists.item == aside.part { return }
  @described = aside.described
  @measured = aside.measured else @measured
  @relation = aside.relation else @relation
}

// Notes that the next item is in this part's list or relation, which may be outside an aside.
fn Body.pass_item(edit self, input: Reader, owner: Mention, follows_and: Bool) {
  while lookahead.follows_mark(input)
      and @asides.last() is some(aside)
      and owner.place < aside.part.place {
    @end_aside()
  }

  if not @asides.is_empty() { @asides[@asides.size - 1].is_listing = not follows_and }
}
