// Keeps what an aside with ", which" interrupts, and goes back to that when the aside ends.
part of context

// What ", which" says of the nearest part is an aside.
data Aside {
  interrupted: Antecedents,
  is_listing: Bool = false,  // whether its own list has had a comma, and is waiting for its "and"
  splits_between: Bool,      // as in "between a seat, which is flat, and a fork"
}

fn Aside.part(self) -> read Mention { @interrupted.nearest }

// A comma with no "and" may start or end an aside. If a part comes next, its list decides.
fn Context.start_or_end_aside(edit self, input: Reader, facts: [Fact]) -> Joint {
  if input.sees("which") {
    @start_aside(facts)
  } else if lookahead.starts_finite_verb(input) {
    // "Which is hollow, is made of tin, and has" never goes back.
    @asides.clear()
  } else if not @asides.is_empty() and not words.starts_mention(input) {
    // "From the frame, which is hollow, to the cap" goes on as if nothing had come between.
    is_direct = verbs.starts_preposition(input) or @about.described == @about.nearest
    @end_asides()
    if is_direct { return :direct }
  }

  :comma
}

fn Context.start_aside(edit self, facts: [Fact]) {
  @asides.push(Aside {
    interrupted: Antecedents {
      ..@about,
      clause: @open_clause(facts),
      measured: @interrupted_list(),
    },
    splits_between: @about.relation?.words.last() == "between"
      and facts.last()?.parts.size == 2
      and not forms.is_plural(@about.nearest.name),
  })
}

// The clause's subject, unless the text has gone back to an earlier part's list since its last
// verb.
fn Context.open_clause(self, facts: [Fact]) -> Mention? {
  subject = try @about.clause
  latest = try facts.last_where(fact => fact.parts[0].place <= subject.place)
  if latest.parts[0] == subject { subject } else { none }
}

fn Context.end_asides(edit self) {
  while @asides.last()?.is_listing == false { @end_aside() }
}

fn Context.end_aside(edit self) {
  aside = @asides.pop() else panic("the caller saw an aside")
  part = aside.part()
  @doubt.relating.retain(other => other.place < part.place)
  if aside.splits_between { @doubt.relating.push(aside.interrupted.described) }

  // An item between semicolons keeps a list that it has opened.
  does_list_go_on = @lists.item == part
  @about.end_aside(aside.interrupted, does_list_go_on)
}

// The next item is in this part's list or relation, so a comma before it ends each aside about a
// later part.
fn Context.end_asides_inside(edit self, input: Reader, owner: Mention) {
  while lookahead.follows_mark(input)
      and @asides.last() is some(aside)
      and owner.place < aside.part().place {
    @end_aside()
  }

  if not @asides.is_empty() {
    @asides[@asides.size - 1].is_listing = not lookahead.follows_and(input)
  }
}
