// Looks along a chain for an earlier fact about the same parts and property as a given one.
//
// "The wheel" in one claim and "the front wheel" in another may be one part on some chains and two
// on others. A Trail keeps just enough to tell which, so that most chains merge.
part proofs/searches, proofs/trails

import ./chains { Chain, ClaimSet, Outcome }
import ./claims {
  Claim, Fact, Measurement, Mention, Name, are_same_part, common_words, ends_with, has_ending,
  have_same_parts, shared_ending,
}
import ./properties { Focus }

// The parts on the chain so far that a mention could mean.
type Candidates = zero | one(name: Frozen<Name>, is_invention: Bool) | several

// Follows the part that `target` means. `shared_words` is the longest ending that its name shares
// with any other part's, so a reference has to be longer than that to mean it alone.
// Below, `names` has each name by which a fact that matters could tell it from another candidate.
// A track is copied for each claim that it reads, so what stays the same is frozen.
data Track { target: Frozen<Mention>, candidates: Candidates = :zero, shared_words: Size = 0 }

// What the facts so far about the parts say. `is_found` is whether a wanted one had the property.
data Search { focus: Focus = Focus(), is_found: Bool = false }

type Trail { search: Search, tracks: List<Track> }

fn Track.note(edit self, names: [Name], mention: Mention) {
  claim self == (old self).noting(names, mention)

  if @target.could_mean(mention) {
    @candidates = if @candidates is :zero {
      // Chains with a "red pin" and with a "blue pin" merge, unless a longer name has the color.
      is_told_apart = names.any(name => ends_with(mention.name, name))
      :one(
        Frozen.of(if is_told_apart { mention.name } else { @target.name }),
        mention.role == :invention,
      )
    } else {
      :several
    }
  } else if mention.role.introduces {
    // Until the part turns up, the target stands in for it. The part's name ends with the target's,
    // and a rival that shared all of that would be a candidate.
    shared = if @candidates is :one(name, _) {
      shared_ending(name, mention.name)
    } else {
      shared_ending(@target.name, mention.name)
    }

    @shared_words = max(@shared_words, shared)
  }
}

fn Track.after(self, names: [Name], mentions: [Mention]) -> Track {
  claim result == @noting_all(names, mentions)

  var track = self
  for mention in mentions { track.note(names, mention) }
  track
}

// Whether a mention in the next claim means this part, and no other.
fn Track.is_meant(self, names: [Name], next: Claim, mention: Mention) -> Bool {
  claim result == @means(names, next, mention)

  if mention.role.introduces { return @target.could_mean(mention) }
  if not ends_with(mention.name, @target.name) and not ends_with(@target.name, mention.name) {
    return false
  }

  here = @after(names, next.mentions[..next.mentions.count(other => other.place < mention.place)])
  :one(name, is_invention) = here.candidates else return false
  is_alone = if mention.role == :preamble {
    is_invention
  } else {
    mention.name.size > here.shared_words
  }

  is_alone and ends_with(name, mention.name)
}

// Whether this refers to a part with more words than the target does, as "the red pin" to "the
// pin".
fn is_longer_name(mention: Mention, target: Mention) -> Bool {
  not mention.role.introduces
    and mention.name.size > target.name.size
    and ends_with(mention.name, target.name)
}

// Whether `other` could change the outcome, if it's about the fact's parts. A range that isn't
// wanted can still decide which property another is for, if their names end alike.
fn matters(fact: Fact, other: Fact, is_wanted: fn(Fact) -> Bool) -> Bool {
  if other.place >= fact.place { return false }
  :measures(target) = fact.statement else return is_wanted(other)
  other.statement is :measures(next) and shared_ending(target.property, next.property) > 0
}

fn is_any_wanted(set: ClaimSet, is_wanted: fn(Fact) -> Bool) -> Bool {
  set.claims.any(next => next.facts.any(other => is_wanted(other)))
}

fn find_longer_names(set: ClaimSet, fact: Fact, is_wanted: fn(Fact) -> Bool) -> List<Name> {
  claim every next in set.claims { covers_claim(result, fact, next, is_wanted) }

  var names = List<Name>()
  for next in set.claims {
    for other in next.facts {
      if matters(fact, other, is_wanted) { add_longer_names(edit names, fact, other) }
    }
  }

  names
}

fn add_longer_names(edit names: List<Name>, fact: Fact, other: Fact) {
  claim covers_fact(names, fact, other)
  claim every name in old names { names.has(name) }

  for part in other.parts {
    if fact.parts.any(target => is_longer_name(part, target)) { names.push_unique(part.name) }
  }
}

fn Trail.new(fact: Fact) -> Trail {
  Trail { search: Search {}, tracks: fact.parts.map(target => Track { target: Frozen.of(target) }) }
}

fn Trail.is_about(self, names: [Name], next: Claim, fact: Fact) -> Bool {
  claim result == @concerns(names, next, fact)

  if fact.parts.size != @tracks.size { return false }
  for at, track in @tracks {
    if not track.is_meant(names, next, fact.parts[at]) { return false }
  }

  true
}

// Whether a range between these two facts fits the name, other than as short for the target's.
fn is_named_between(
  set: ClaimSet,
  first: Fact,
  last: Fact,
  target: Measurement,
  name: Name,
) -> Bool {
  set.claims.any(next => next.facts.any(other => {
    first.place < other.place < last.place
      and other.statement is :measures(measurement)
      and measurement.fits(name)
      and not properties.is_short_for(measurement, target)
  }))
}

fn Search.after(
  take self,
  set: ClaimSet,
  fact: Fact,
  other: Fact,
  is_wanted: fn(Fact) -> Bool,
) -> Search {
  :measures(target) = fact.statement else return Search { is_found: @is_found or is_wanted(other) }
  :measures(next) = other.statement else return self
  is_found = @is_found or (@focus.is_meant(target, next) and is_wanted(other))
  focus = @focus.after(target, next, name => is_named_between(set, other, fact, target, name))
  Search { focus, is_found }
}

fn Trail.after(
  self,
  set: ClaimSet,
  next: Claim,
  fact: Fact,
  names: [Name],
  is_wanted: fn(Fact) -> Bool,
) -> Trail {
  claim result.tracks.size == @tracks.size
  claim every at, track in @tracks { result.tracks[at] == track.noting_all(names, next.mentions) }
  claim result.search == @search_after(set, next, next.facts.size, fact, names, is_wanted)

  var search = copy @search
  for other in next.facts {
    if matters(fact, other, is_wanted) and @is_about(names, next, other) {
      search = search.after(set, fact, other, is_wanted)
    }
  }

  Trail { search, tracks: @tracks.map(track => track.after(names, next.mentions)) }
}

fn Trail.is_resolved(self) -> Bool { @tracks.all(track => track.candidates is :one(_, _)) }

// At the end of a chain, whether the parts and property resolved and a wanted fact was about them.
fn Trail.has_match(self) -> Bool {
  @search.is_found and not @search.focus.is_ambiguous() and @is_resolved()
}

// At the end of a chain, whether the part resolved and the property didn't.
fn Trail.is_ambiguous(self) -> Bool { @search.focus.is_ambiguous() and @is_resolved() }

// Those of the facts that come before `fact` and are about the same parts, given all the mentions.
pub spec fn leading_to(facts: [Fact], all: [Mention], fact: Fact) -> [Fact] {
  facts.filter(other => other.place < fact.place and have_same_parts(all, fact, other))
}

// What this chain says of the fact's parts before it. No other claim is looked at.
pub spec fn history(set: ClaimSet, chain: [Size], fact: Fact) -> [Fact] {
  leading_to(set.facts_on(chain), set.mentions_on(chain), fact)
}

// Whether `other` is an earlier fact on this chain, about the same parts and the same property.
pub spec fn have_same_topic(set: ClaimSet, chain: [Size], fact: Fact, other: Fact) -> Bool {
  earlier = history(set, chain, fact)
  any at, seen in earlier { seen == other and properties.is_compared(earlier, at, fact) }
}

// Whether a claim on this chain has a wanted fact on the same topic as `fact`.
pub spec fn is_matched(
  set: ClaimSet,
  chain: [Size],
  fact: Fact,
  is_wanted: fn(Fact) -> Bool,
) -> Bool {
  any at in chain {
    at < set.claims.size and any other in set.claims[at].facts {
      is_wanted(other) and have_same_topic(set, chain, fact, other)
    }
  }
}

spec fn Trail.sums_up(
  self,
  set: ClaimSet,
  chain: [Size],
  fact: Fact,
  is_wanted: fn(Fact) -> Bool,
) -> Bool {
  @has_match() == is_matched(set, chain, fact, is_wanted)
    and @is_ambiguous() == properties.is_ambiguous(history(set, chain, fact), fact)
}

// Follows one of the facts of the claim `last` along each of its chains.
fn follow_fact(
  set: ClaimSet,
  last: Size,
  fact: Fact,
  is_wanted: fn(Fact) -> Bool,
) -> List<Outcome<Trail>> {
  proved require last < set.claims.size and set.claims[last].facts.has(fact)
  claim every outcome in result {
    set.is_chain_to(outcome.chain, last)
      and outcome.state.sums_up(set, outcome.chain, fact, is_wanted)
  }

  claim every chain: Chain {
    if set.is_chain_to(chain, last) {
      any outcome in result { outcome.state.sums_up(set, chain, fact, is_wanted) }
    }
  }

  names = find_longer_names(set, fact, is_wanted)
  prove every chain: Chain {
    if set.is_chain_to(chain, last) {
      trail_on(set, chain, fact, names, is_wanted).sums_up(set, chain, fact, is_wanted)
    }
  } by {
    own_fact_can_be_followed(set, chain, last, fact)
    trail_is_right(set, chain, last, fact, names, is_wanted)
  }

  set.follow(last, Trail(fact), (trail, next) => trail.after(set, next, fact, names, is_wanted))
}

// Returns a chain of the claim `last` on which a wanted fact has the same topic as `fact`.
pub fn find_chain(set: ClaimSet, last: Size, fact: Fact, is_wanted: fn(Fact) -> Bool) -> Chain? {
  require last < set.claims.size
  proved require set.claims[last].facts.has(fact)
  claim if result is some(chain) {
    set.is_chain_to(chain, last) and is_matched(set, chain, fact, is_wanted)
  }

  claim every chain: Chain {
    if result is none and set.is_chain_to(chain, last) {
      not is_matched(set, chain, fact, is_wanted)
    }
  }

  if not is_any_wanted(set, is_wanted) { return none }
  outcomes = follow_fact(set, last, fact, is_wanted)
  outcomes.first_where(outcome => outcome.state.has_match())?.chain
}

// Returns a chain of the claim `last` on which the fact's property could be several of its part's.
pub fn find_ambiguous_chain(set: ClaimSet, last: Size, fact: Fact) -> Chain? {
  require last < set.claims.size
  proved require set.claims[last].facts.has(fact)
  claim if result is some(chain) {
    set.is_chain_to(chain, last) and properties.is_ambiguous(history(set, chain, fact), fact)
  }

  claim every chain: Chain {
    if result is none and set.is_chain_to(chain, last) {
      not properties.is_ambiguous(history(set, chain, fact), fact)
    }
  }

  outcomes = follow_fact(set, last, fact, _ => false)
  outcomes.first_where(outcome => outcome.state.is_ambiguous())?.chain
}

// Returns those of the parents of the claim `last` that have a match on each of their chains.
pub fn always_matched(
  set: ClaimSet,
  last: Size,
  parents: [Size],
  fact: Fact,
  is_wanted: fn(Fact) -> Bool,
) -> List<Size> {
  require last < set.claims.size
  proved require every parent in parents { set.parents[last].has(parent) }
  proved require every part in fact.parts { not part.role.introduces }
  claim every parent: Size {
    result.has(parent)
      == (parents.has(parent) and every chain: Chain {
        not set.is_chain_to(chain, parent) or is_matched(set, chain, fact, is_wanted)
      })
  }

  names = find_longer_names(set, fact, is_wanted)

  // Each combination of the names is a state, so first drop the parents that can't match anyway.
  ends: List<Size> = if names.is_empty() {
    copy parents
  } else {
    always_resolved(set, last, parents, fact, is_wanted)
  }

  table = set.follow_ancestry(
    last,
    ends,
    Trail(fact),
    (trail, next) => trail.after(set, next, fact, names, is_wanted),
  )
  prove every parent in ends {
    every chain: Chain {
      if set.is_chain_to(chain, parent) {
        trail_on(set, chain, fact, names, is_wanted).has_match()
          == is_matched(set, chain, fact, is_wanted)
      }
    }
  } by {
    trail_is_right(set, chain, parent, fact, names, is_wanted)
  }

  ends.filter(parent => table[parent].all(outcome => outcome.state.has_match()))
}

// Drops each parent that has a chain on which one of the fact's parts doesn't resolve.
fn always_resolved(
  set: ClaimSet,
  last: Size,
  parents: [Size],
  fact: Fact,
  is_wanted: fn(Fact) -> Bool,
) -> List<Size> {
  proved require last < set.claims.size and every parent in parents { parent <= last }
  claim every parent in result { parents.has(parent) }
  claim every parent in parents {
    result.has(parent) or any chain: Chain {
      set.is_chain_to(chain, parent) and not is_matched(set, chain, fact, is_wanted)
    }
  }

  names = List<Name>()
  table = set.follow_ancestry(
    last,
    parents,
    Trail(fact),
    (trail, next) => trail.after(set, next, fact, names, is_wanted),
  )
  prove every parent in parents {
    every outcome in table[parent] {
      outcome.state.is_resolved() or not is_matched(set, outcome.chain, fact, is_wanted)
    }
  } by {
    trail_resolves(set, outcome.chain, parent, fact, names, is_wanted)
  }

  parents.filter(parent => table[parent].all(outcome => outcome.state.is_resolved()))
}

// Returns the latest match on a chain from `find_chain`, and the number of its claim.
pub fn match_on(
  set: ClaimSet,
  chain: [Size],
  fact: Fact,
  is_wanted: fn(Fact) -> Bool,
) -> (Fact, Int) {
  var search = Search {}, latest: (Fact, Int)? = none
  for (other, number) in facts_before(set, chain, fact) {
    search = Search { ..search, is_found: false }.after(set, fact, other, is_wanted)
    if search.is_found and latest?.1 != number { latest = (other, number) }
  }

  latest else panic("the chain was chosen for having a match")
}

// Returns the facts on a chain that are about the same parts as `fact` and could matter to it, each
// with the number of its claim.
pub fn facts_before(set: ClaimSet, chain: [Size], fact: Fact) -> List<(Fact, Int)> {
  names = find_longer_names(set, fact, _ => true)
  var trail = Trail(fact), found = List<(Fact, Int)>()
  for at in chain {
    next = set.claims[at]
    for other in next.facts {
      if matters(fact, other, _ => true) and trail.is_about(names, next, other) {
        found.push((other, next.number))
      }
    }

    trail = trail.after(set, next, fact, names, _ => true)
  }

  found
}
