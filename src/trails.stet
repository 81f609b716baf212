// Looks along a chain for an earlier fact about the same parts as a given one.
//
// "The wheel" in one claim and "the front wheel" in another may be one part on some chains and two
// on others. A Trail keeps just enough to tell which, so that most chains merge.
part proofs/trails

import ./chains { Chain, ClaimSet }
import ./claims {
  Claim, Fact, Mention, Name, are_same_part, ends_with, has_ending, have_same_parts,
}

// The parts on the chain so far that a mention could mean.
type Candidates = zero | one(name: Name, is_invention: Bool) | several

// Follows the part that `target` means. `shared_words` is the longest ending that its name shares
// with any other part's, so a reference has to be longer than that to mean it alone.
// `longer_names` has each name by which a wanted fact could tell it from another candidate.
data Track {
  target: Mention,
  candidates: Candidates = :zero,
  shared_words: Size = 0,
  longer_names: List<Name>,
}

type Trail { tracks: List<Track>, is_found: Bool }

fn Track.note(edit self, mention: Mention) {
  claim self == (old self).noting(mention)

  if @target.could_mean(mention) {
    @candidates = if @candidates is :zero {
      // Chains with a "red pin" and with a "blue pin" merge, unless a wanted fact names the color.
      is_told_apart = @longer_names.any(name => ends_with(mention.name, name))
      :one(if is_told_apart { mention.name } else { @target.name }, mention.role == :invention)
    } else {
      :several
    }
  } else if mention.role.introduces {
    // Until the part turns up, the target stands in for it. The part's name ends with the target's,
    // and a rival that shared all of that would be a candidate.
    shared = if @candidates is :one(name, _) {
      shared_ending(name, mention.name)
    } else {
      shared_ending(@target.name, mention.name)
    }

    @shared_words = max(@shared_words, shared)
  }
}

fn shared_ending(left: [Text], right: [Text]) -> Size {
  claim result <= left.size and result <= right.size
  claim every back in 0..result { left[left.size - 1 - back] == right[right.size - 1 - back] }
  claim result == min(left.size, right.size)
    or left[left.size - 1 - result] != right[right.size - 1 - result]

  shortest = min(left.size, right.size)
  for count in 0..shortest {
    if left[left.size - 1 - count] != right[right.size - 1 - count] { return count }
  }

  shortest
}

fn Track.after(self, mentions: [Mention]) -> Track {
  claim result == @noting_all(mentions)

  var track = self
  for mention in mentions { track.note(mention) }
  track
}

// Whether a mention in the next claim means this part, and no other.
fn Track.is_meant(self, next: Claim, mention: Mention) -> Bool {
  claim result == @means(next, mention)

  if mention.role.introduces { return @target.could_mean(mention) }
  if not ends_with(mention.name, @target.name) and not ends_with(@target.name, mention.name) {
    return false
  }

  here = @after(next.mentions[..next.mentions.count(other => other.place < mention.place)])
  :one(name, is_invention) = here.candidates else return false
  is_alone = if mention.role == :preamble {
    is_invention
  } else {
    mention.name.size > here.shared_words
  }

  is_alone and ends_with(name, mention.name)
}

// Whether this refers to a part with more words than the target does, as "the red pin" to "the
// pin".
fn is_longer_name(mention: Mention, target: Mention) -> Bool {
  not mention.role.introduces
    and mention.name.size > target.name.size
    and ends_with(mention.name, target.name)
}

fn find_longer_names(set: ClaimSet, fact: Fact, is_wanted: fn(Fact) -> Bool) -> List<Name> {
  claim every next in set.claims { covers_claim(result, fact, next, is_wanted) }

  var names = List<Name>()
  for next in set.claims {
    for other in next.facts {
      if is_wanted(other) { add_longer_names(edit names, fact, other) }
    }
  }

  names
}

fn add_longer_names(edit names: List<Name>, fact: Fact, other: Fact) {
  claim covers_fact(names, fact, other)
  claim every name in old names { names.has(name) }

  for part in other.parts {
    if fact.parts.any(target => is_longer_name(part, target)) { names.push_unique(part.name) }
  }
}

fn Trail.new(fact: Fact, longer_names: List<Name>) -> Trail {
  Trail { tracks: fact.parts.map(target => Track { target, longer_names }), is_found: false }
}

fn Trail.is_about(self, next: Claim, fact: Fact) -> Bool {
  claim result == @concerns(next, fact)

  if fact.parts.size != @tracks.size { return false }
  for at, track in @tracks {
    if not track.is_meant(next, fact.parts[at]) { return false }
  }

  true
}

fn Trail.find_in(self, next: Claim, is_wanted: fn(Fact) -> Bool) -> Size? {
  next.facts.find_where(fact => is_wanted(fact) and @is_about(next, fact))
}

fn Trail.after(self, next: Claim, is_wanted: fn(Fact) -> Bool) -> Trail {
  claim result.tracks.size == @tracks.size
  claim every at, track in @tracks { result.tracks[at] == track.noting_all(next.mentions) }
  claim result.is_found
    == (@is_found or any other in next.facts { is_wanted(other) and @concerns(next, other) })

  Trail {
    tracks: @tracks.map(track => track.after(next.mentions)),
    is_found: @is_found or @find_in(next, is_wanted) is not none,
  }
}

fn Trail.is_resolved(self) -> Bool { @tracks.all(track => track.candidates is :one(_, _)) }

// At the end of a chain, whether the parts resolved and a wanted fact was about them.
fn Trail.has_match(self) -> Bool { @is_found and @is_resolved() }

// Whether a claim on this chain has a wanted fact about the same parts as `fact`.
pub spec fn is_matched(
  set: ClaimSet,
  chain: [Size],
  fact: Fact,
  is_wanted: fn(Fact) -> Bool,
) -> Bool {
  any at in chain {
    at < set.claims.size and any other in set.claims[at].facts {
      is_wanted(other) and have_same_parts(set.mentions_on(chain), fact, other)
    }
  }
}

// Returns a chain of the claim `last` on which a wanted fact is about the same parts as `fact`.
pub fn find_chain(set: ClaimSet, last: Size, fact: Fact, is_wanted: fn(Fact) -> Bool) -> Chain? {
  require last < set.claims.size
  proved require set.claims[last].facts.has(fact)
  claim if result is some(chain) {
    set.is_chain_to(chain, last) and is_matched(set, chain, fact, is_wanted)
  }

  claim every chain: Chain {
    if result is none and set.is_chain_to(chain, last) {
      not is_matched(set, chain, fact, is_wanted)
    }
  }

  names = find_longer_names(set, fact, is_wanted)
  outcomes = set.follow(last, Trail(fact, names), (trail, next) => trail.after(next, is_wanted))
  prove every chain: Chain {
    if set.is_chain_to(chain, last) {
      trail_on(set, chain, fact, names, is_wanted).has_match()
        == is_matched(set, chain, fact, is_wanted)
    }
  } by {
    own_fact_can_be_followed(set, chain, last, fact)
    trail_is_right(set, chain, last, fact, names, is_wanted)
  }

  outcomes.first_where(outcome => outcome.state.has_match())?.chain
}

// Returns those of the parents of the claim `last` that have a match on each of their chains.
pub fn always_matched(
  set: ClaimSet,
  last: Size,
  parents: [Size],
  fact: Fact,
  is_wanted: fn(Fact) -> Bool,
) -> List<Size> {
  require last < set.claims.size
  proved require every parent in parents { set.parents[last].has(parent) }
  proved require every part in fact.parts { not part.role.introduces }
  claim every parent: Size {
    result.has(parent)
      == (parents.has(parent) and every chain: Chain {
        not set.is_chain_to(chain, parent) or is_matched(set, chain, fact, is_wanted)
      })
  }

  names = find_longer_names(set, fact, is_wanted)

  // Each combination of the names is a state, so first drop the parents that can't match anyway.
  ends: List<Size> = if names.is_empty() {
    copy parents
  } else {
    always_resolved(set, last, parents, fact, is_wanted)
  }

  table = set.follow_ancestry(
    last,
    ends,
    Trail(fact, names),
    (trail, next) => trail.after(next, is_wanted),
  )
  prove every parent in ends {
    every chain: Chain {
      if set.is_chain_to(chain, parent) {
        trail_on(set, chain, fact, names, is_wanted).has_match()
          == is_matched(set, chain, fact, is_wanted)
      }
    }
  } by {
    trail_is_right(set, chain, parent, fact, names, is_wanted)
  }

  ends.filter(parent => table[parent].all(outcome => outcome.state.has_match()))
}

// Drops each parent that has a chain on which one of the fact's parts doesn't resolve.
fn always_resolved(
  set: ClaimSet,
  last: Size,
  parents: [Size],
  fact: Fact,
  is_wanted: fn(Fact) -> Bool,
) -> List<Size> {
  proved require last < set.claims.size and every parent in parents { parent <= last }
  claim every parent in result { parents.has(parent) }
  claim every parent in parents {
    result.has(parent) or any chain: Chain {
      set.is_chain_to(chain, parent) and not is_matched(set, chain, fact, is_wanted)
    }
  }

  names = List<Name>()
  table = set.follow_ancestry(
    last,
    parents,
    Trail(fact, names),
    (trail, next) => trail.after(next, is_wanted),
  )
  prove every parent in parents {
    every outcome in table[parent] {
      outcome.state.is_resolved() or not is_matched(set, outcome.chain, fact, is_wanted)
    }
  } by {
    trail_resolves(set, outcome.chain, parent, fact, names, is_wanted)
  }

  parents.filter(parent => table[parent].all(outcome => outcome.state.is_resolved()))
}

// Returns the latest match on a chain from `find_chain`, and the number of its claim.
pub fn match_on(
  set: ClaimSet,
  chain: [Size],
  fact: Fact,
  is_wanted: fn(Fact) -> Bool,
) -> (Fact, Int) {
  names = find_longer_names(set, fact, is_wanted)
  var trail = Trail(fact, names), latest: (Fact, Int)? = none
  for at in chain {
    next = set.claims[at]
    if trail.find_in(next, is_wanted) is some(index) { latest = (next.facts[index], next.number) }
    trail = trail.after(next, is_wanted)
  }

  latest else panic("the chain was chosen for having a match")
}
