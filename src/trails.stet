// Looks along a chain for an earlier fact about the same parts and property as a given one.
//
// "The wheel" in one claim and "the front wheel" in another may be one part on some chains and two
// on others. A Trail keeps a Scope to tell which, and little else, so that most chains merge (see
// the top of checker.stet).
part proofs/searches, proofs/trails

import ./chains { Chain, ClaimSet, Outcome }
import ./claims { Claim, Fact, Measurement, Name, shared_ending }
import ./parts { Part, have_same_parts, meaning, parts_on }
import ./properties { Focus }
import ./scopes { Scope, Sketch }
import ./watches { Target, Watch, is_watched }

// What the facts so far about the parts say. `is_found` is whether a wanted one had the property.
data Search { focus: Focus = Focus(), is_found: Bool = false }

// The scope is none once one of the fact's parts is sure not to resolve.
type Trail { search: Search = Search {}, scope: Scope? = Scope() }

// Whether `other` could change the outcome, if it's about the fact's parts. A range that isn't
// wanted can still decide which property another is for, if their names end alike.
fn matters(fact: Fact, other: Fact, is_wanted: fn(Fact) -> Bool) -> Bool {
  if other.place >= fact.place { return false }
  :measures(target) = fact.statement else return is_wanted(other)
  other.statement is :measures(next) and shared_ending(target.property, next.property) > 0
}

fn could_be_about(fact: Fact, other: Fact) -> Bool {
  other.parts.size == fact.parts.size
    and every at, part in other.parts { watches.could_coincide(part, fact.parts[at]) }
}

fn is_any_wanted(set: ClaimSet, fact: Fact, is_wanted: fn(Fact) -> Bool) -> Bool {
  claim result or not could_match(set, fact, is_wanted)

  set.claims.any(next => next.facts.any(other => is_wanted(other) and could_be_about(fact, other)))
}

fn watch_parts(set: ClaimSet, fact: Fact) -> Watch {
  claim watches_parts(result, set, fact)

  var watch = Watch()
  for part in fact.parts { watch.add(set, part) }
  watch
}

// Also watches each reference by which a fact that matters could be about those parts.
fn watch_topic(set: ClaimSet, fact: Fact, is_wanted: fn(Fact) -> Bool) -> Watch {
  claim watches_parts(result, set, fact) and watches_topic(result, set, fact, is_wanted)

  var watch = watch_parts(set, fact)
  targets = fact.parts.map(part => Target(set, part))
  for at, next in reverse set.claims {
    invariant every done in set.claims[at..] {
      watches_facts(watch, set, fact, done.facts, is_wanted)
    }

    spec before = watch
    for count, other in next.facts {
      invariant watch.is_complete(set) and watch.extends(before)
      invariant watches_facts(watch, set, fact, next.facts[..count], is_wanted)

      if matters(fact, other, is_wanted) { watch_fact(edit watch, set, targets, other) }
    }
  }

  watch
}

fn watch_fact(edit watch: Watch, set: ClaimSet, targets: [Target], other: Fact) {
  proved require watch.is_complete(set) and every target in targets { target.is_complete(set) }
  claim watch.is_complete(set) and watch.extends(old watch)
  claim other.parts.size != targets.size
    or every at, part in other.parts { watch.has_if_shared(set, part, targets[at].mention) }

  if other.parts.size != targets.size { return }
  for at, part in other.parts { watch.add_if_shared(set, part, targets[at]) }
}

fn is_about(scope: Scope, fact: Fact, other: Fact) -> Bool {
  claim result == concerns(scope.sketches, fact, other)

  other.parts.size == fact.parts.size
    and every at, part in other.parts { scope.means(part, fact.parts[at]) }
}

// Whether a range between these two facts fits the name, other than as short for the target's.
fn is_named_between(
  set: ClaimSet,
  first: Fact,
  last: Fact,
  target: Measurement,
  name: Name,
) -> Bool {
  set.claims.any(next => next.facts.any(other => {
    first.place < other.place < last.place
      and other.statement is :measures(measurement)
      and measurement.fits(name)
      and not properties.is_short_for(measurement, target)
  }))
}

fn Search.after(
  take self,
  set: ClaimSet,
  fact: Fact,
  other: Fact,
  is_wanted: fn(Fact) -> Bool,
) -> Search {
  :measures(target) = fact.statement else return Search { is_found: @is_found or is_wanted(other) }
  :measures(next) = other.statement else return self
  is_found = @is_found or (@focus.is_meant(target, next) and is_wanted(other))
  focus = @focus.after(target, next, name => is_named_between(set, other, fact, target, name))
  Search { focus, is_found }
}

fn Trail.after(
  self,
  set: ClaimSet,
  next: Claim,
  fact: Fact,
  watch: Watch,
  is_wanted: fn(Fact) -> Bool,
) -> Trail? {
  claim if result is some(trail) { trail.comes_after(self, set, next, fact, watch, is_wanted) }

  var scope = @scope else return self
  scope.read(watch, next)
  if fact.parts.any(part => scope.is_crowded(part)) { return Trail { scope: none } }

  var search = copy @search
  for other in next.facts {
    if matters(fact, other, is_wanted) and is_about(scope, fact, other) {
      search = search.after(set, fact, other, is_wanted)
    }
  }

  Trail { search, scope: if next.end < fact.place { scope.after(next.end) } else { scope } }
}

fn Trail.is_resolved(self, fact: Fact) -> Bool {
  @scope is some(scope) and fact.parts.all(part => scope.resolves(part))
}

// At the end of a chain, whether the parts and property resolved and a wanted fact was about them.
fn Trail.has_match(self, fact: Fact) -> Bool {
  @search.is_found and not @search.focus.is_ambiguous() and @is_resolved(fact)
}

// At the end of a chain, whether the part resolved and the property didn't.
fn Trail.is_ambiguous(self, fact: Fact) -> Bool {
  @search.focus.is_ambiguous() and @is_resolved(fact)
}

// Those of the facts that come before `fact` and are about the same parts, given all the parts.
pub spec fn leading_to(facts: [Fact], all: [Part], fact: Fact) -> [Fact] {
  facts.filter(other => other.place < fact.place and have_same_parts(all, fact, other))
}

// What this chain says of the fact's parts before it. No other claim is looked at.
pub spec fn history(set: ClaimSet, chain: [Size], fact: Fact) -> [Fact] {
  leading_to(set.facts_on(chain), parts_on(set, chain), fact)
}

// Whether `other` is an earlier fact on this chain, about the same parts and the same property.
pub spec fn have_same_topic(set: ClaimSet, chain: [Size], fact: Fact, other: Fact) -> Bool {
  earlier = history(set, chain, fact)
  any at, seen in earlier { seen == other and properties.is_compared(earlier, at, fact) }
}

// Whether a claim on this chain has a wanted fact on the same topic as `fact`.
pub spec fn is_matched(
  set: ClaimSet,
  chain: [Size],
  fact: Fact,
  is_wanted: fn(Fact) -> Bool,
) -> Bool {
  any at in chain {
    at < set.claims.size and any other in set.claims[at].facts {
      is_wanted(other) and have_same_topic(set, chain, fact, other)
    }
  }
}

spec fn Trail.sums_up(
  self,
  set: ClaimSet,
  chain: [Size],
  fact: Fact,
  is_wanted: fn(Fact) -> Bool,
) -> Bool {
  @has_match(fact) == is_matched(set, chain, fact, is_wanted)
    and @is_ambiguous(fact) == properties.is_ambiguous(history(set, chain, fact), fact)
}

// Follows one of the facts of the claim `last` along each of its chains.
fn follow_fact(
  set: ClaimSet,
  last: Size,
  fact: Fact,
  is_wanted: fn(Fact) -> Bool,
) -> List<Outcome<Trail>> {
  proved require last < set.claims.size and set.claims[last].facts.has(fact)
  claim every outcome in result {
    set.is_chain_to(outcome.chain, last)
      and outcome.state.sums_up(set, outcome.chain, fact, is_wanted)
  }

  claim every chain: Chain {
    if set.is_chain_to(chain, last) {
      any outcome in result { outcome.state.sums_up(set, chain, fact, is_wanted) }
    }
  }

  watch = watch_topic(set, fact, is_wanted)
  outcomes =
    set.follow(last, Trail {}, (trail, next) => trail.after(set, next, fact, watch, is_wanted))
  prove every chain: Chain {
    if set.is_chain_to(chain, last) {
      trail_on(set, chain, fact, watch, is_wanted).sums_up(set, chain, fact, is_wanted)
    }
  } by {
    trail_is_right(set, chain, last, last, fact, watch, is_wanted)
  }

  outcomes
}

// Returns a chain of the claim `last` on which a wanted fact has the same topic as `fact`.
pub fn find_chain(set: ClaimSet, last: Size, fact: Fact, is_wanted: fn(Fact) -> Bool) -> Chain? {
  require last < set.claims.size
  proved require set.claims[last].facts.has(fact)
  claim if result is some(chain) {
    set.is_chain_to(chain, last) and is_matched(set, chain, fact, is_wanted)
  }

  claim every chain: Chain {
    if result is none and set.is_chain_to(chain, last) {
      not is_matched(set, chain, fact, is_wanted)
    }
  }

  if not is_any_wanted(set, fact, is_wanted) {
    prove every chain: Chain {
      if set.is_chain_to(chain, last) { not is_matched(set, chain, fact, is_wanted) }
    } by {
      history_could_match(set, chain, last, fact, is_wanted)
    }

    return none
  }

  outcomes = follow_fact(set, last, fact, is_wanted)
  outcomes.first_where(outcome => outcome.state.has_match(fact))?.chain
}

// Of two properties that a range fits, one has a longer name than it gives.
fn has_longer_property(other: Fact, fact: Fact) -> Bool {
  fact.statement is :measures(now)
    and other.statement is :measures(before)
    and before.property.size > now.property.size
    and now.fits(before.property)
}

// Returns a chain of the claim `last` on which the fact's property could be several of its part's.
pub fn find_ambiguous_chain(set: ClaimSet, last: Size, fact: Fact) -> Chain? {
  require last < set.claims.size
  proved require set.claims[last].facts.has(fact)
  claim if result is some(chain) {
    set.is_chain_to(chain, last) and properties.is_ambiguous(history(set, chain, fact), fact)
  }

  claim every chain: Chain {
    if result is none and set.is_chain_to(chain, last) {
      not properties.is_ambiguous(history(set, chain, fact), fact)
    }
  }

  if not is_any_wanted(set, fact, other => has_longer_property(other, fact)) {
    prove every chain: Chain {
      if set.is_chain_to(chain, last) {
        not properties.is_ambiguous(history(set, chain, fact), fact)
      }
    } by {
      history_could_match(set, chain, last, fact, other => has_longer_property(other, fact))
      ambiguity_needs_longer_name(history(set, chain, fact), fact)
    }

    return none
  }

  outcomes = follow_fact(set, last, fact, _ => false)
  outcomes.first_where(outcome => outcome.state.is_ambiguous(fact))?.chain
}

// Returns those of the parents of the claim `last` that have a match on each of their chains.
pub fn always_matched(
  set: ClaimSet,
  last: Size,
  parents: [Size],
  fact: Fact,
  is_wanted: fn(Fact) -> Bool,
) -> List<Size> {
  require last < set.claims.size
  proved require every parent in parents { set.parents[last].has(parent) }
  proved require set.claims[last].facts.has(fact)
  claim every parent: Size {
    result.has(parent)
      == (parents.has(parent) and every chain: Chain {
        not set.is_chain_to(chain, parent) or is_matched(set, chain, fact, is_wanted)
      })
  }

  watch = watch_topic(set, fact, is_wanted)

  // Each combination of the mentions is a state, so first drop the parents that can't match anyway.
  ends: List<Size> = if watch.mentions.size <= fact.parts.size {
    copy parents
  } else {
    always_resolved(set, last, parents, fact, is_wanted)
  }

  table = set.follow_ancestry(
    last,
    ends,
    Trail {},
    (trail, next) => trail.after(set, next, fact, watch, is_wanted),
  )
  prove every parent in ends {
    every chain: Chain {
      if set.is_chain_to(chain, parent) {
        trail_on(set, chain, fact, watch, is_wanted).has_match(fact)
          == is_matched(set, chain, fact, is_wanted)
      }
    }
  } by {
    trail_is_right(set, chain, parent, last, fact, watch, is_wanted)
  }

  ends.filter(parent => table[parent].all(outcome => outcome.state.has_match(fact)))
}

// Drops each parent that has a chain on which one of the fact's parts doesn't resolve.
fn always_resolved(
  set: ClaimSet,
  last: Size,
  parents: [Size],
  fact: Fact,
  is_wanted: fn(Fact) -> Bool,
) -> List<Size> {
  proved require last < set.claims.size and every parent in parents { parent <= last }
  proved require set.claims[last].facts.has(fact)
  claim every parent in result { parents.has(parent) }
  claim every parent in parents {
    result.has(parent) or any chain: Chain {
      set.is_chain_to(chain, parent) and not is_matched(set, chain, fact, is_wanted)
    }
  }

  watch = watch_parts(set, fact)
  table = set.follow_ancestry(
    last,
    parents,
    Trail {},
    (trail, next) => trail.after(set, next, fact, watch, is_wanted),
  )
  prove every parent in parents {
    every outcome in table[parent] {
      outcome.state.is_resolved(fact) or not is_matched(set, outcome.chain, fact, is_wanted)
    }
  } by {
    trail_resolves(set, outcome.chain, parent, last, fact, watch, is_wanted)
  }

  parents.filter(parent => table[parent].all(outcome => outcome.state.is_resolved(fact)))
}

// Returns the latest match on a chain from `find_chain`, and the number of its claim.
pub fn match_on(
  set: ClaimSet,
  chain: [Size],
  fact: Fact,
  is_wanted: fn(Fact) -> Bool,
) -> (Fact, Int) {
  var search = Search {}, latest: (Fact, Int)? = none
  for (other, number) in facts_before(set, chain, fact) {
    search = Search { ..search, is_found: false }.after(set, fact, other, is_wanted)
    if search.is_found and latest?.1 != number { latest = (other, number) }
  }

  latest else panic("the chain was chosen for having a match")
}

// Returns the facts on a chain that are about the same parts as `fact` and could matter to it, each
// with the number of its claim.
pub fn facts_before(set: ClaimSet, chain: [Size], fact: Fact) -> List<(Fact, Int)> {
  watch = watch_topic(set, fact, _ => true)
  var scope = Scope(), found = List<(Fact, Int)>()
  for at in chain {
    next = set.claims[at]
    scope.read(watch, next)
    for other in next.facts {
      if matters(fact, other, _ => true) and is_about(scope, fact, other) {
        found.push((other, next.number))
      }
    }

    scope = scope.after(next.end)
  }

  found
}
