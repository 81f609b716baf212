// Proves that a Trail matches just the facts that are about the same parts and property.
part of trails

// Whether the watch is enough to resolve the fact's parts.
spec fn watches_parts(watch: Watch, set: ClaimSet, fact: Fact) -> Bool {
  watch.is_complete(set) and every part in fact.parts { is_watched(watch.mentions, part) }
}

// Whether it has each reference by which `other` could be about those parts.
spec fn watches_fact(watch: Watch, set: ClaimSet, fact: Fact, other: Fact) -> Bool {
  other.parts.size != fact.parts.size
    or every at, part in other.parts { watch.has_if_shared(set, part, fact.parts[at]) }
}

spec fn watches_facts(
  watch: Watch,
  set: ClaimSet,
  fact: Fact,
  others: [Fact],
  is_wanted: fn(Fact) -> Bool,
) -> Bool {
  every other in others {
    not matters(fact, other, is_wanted) or watches_fact(watch, set, fact, other)
  }
}

spec fn watches_topic(
  watch: Watch,
  set: ClaimSet,
  fact: Fact,
  is_wanted: fn(Fact) -> Bool,
) -> Bool {
  every next in set.claims { watches_facts(watch, set, fact, next.facts, is_wanted) }
}

// What `is_about` works out.
spec fn concerns(view: [Sketch], fact: Fact, other: Fact) -> Bool {
  other.parts.size == fact.parts.size
    and every at, part in other.parts { scopes.is_meant(view, part, fact.parts[at]) }
}

// What `Trail.after` works out.
spec fn Trail.comes_after(
  self,
  before: Trail,
  set: ClaimSet,
  next: Claim,
  fact: Fact,
  watch: Watch,
  is_wanted: fn(Fact) -> Bool,
) -> Bool {
  scope = before.scope else return @scope is none
  view = scopes.reading(scope.sketches, watch, next.mentions)
  if any part in fact.parts { scopes.has_crowd(view, part) } { return @scope is none }
  @scope is some(here)
    and here.sketches
      == (if next.end < fact.place { scopes.kept_after(view, next.end) } else { view })
    and @search == before.search.after_claim(view, set, next, next.facts.size, fact, is_wanted)
}

spec fn trail_on(
  set: ClaimSet,
  chain: [Size],
  fact: Fact,
  watch: Watch,
  is_wanted: fn(Fact) -> Bool,
) -> Trail {
  set.state_after(chain, Trail {}, (trail, next) => trail.after(set, next, fact, watch, is_wanted))
    else Trail {}
}

spec fn can_follow(
  set: ClaimSet,
  chain: [Size],
  fact: Fact,
  watch: Watch,
  is_wanted: fn(Fact) -> Bool,
) -> Bool {
  set.state_after(chain, Trail {}, (trail, next) => trail.after(set, next, fact, watch, is_wanted))
    is not none
}

spec fn do_parts_resolve(all: [Part], fact: Fact) -> Bool {
  every part in fact.parts { meaning(all, part) is not none }
}

// Whether the chain ends at the claim `last`, which is the fact's own or an earlier one.
spec fn is_on_way(set: ClaimSet, chain: [Size], last: Int, home: Int, fact: Fact) -> Bool {
  set.is_chain_to(chain, last)
    and 0 <= last <= home < set.claims.size
    and set.claims[home].facts.has(fact)
}

proof fn parts_are_live(set: ClaimSet, last: Int, home: Int, fact: Fact, watch: Watch) {
  require 0 <= last <= home < set.claims.size, set.claims[home].facts.has(fact)
  require watches_parts(watch, set, fact)
  claim set.claims[last].place <= set.claims[home].place <= fact.place <= set.claims[home].end
  claim every part in fact.parts { scopes.is_live(watch, part, set.claims[last].place) }
}

// A trail has its chain's scope, unless one of the fact's parts is crowded.
proof fn trail_reads_chain(
  set: ClaimSet,
  chain: [Size],
  last: Int,
  home: Int,
  fact: Fact,
  watch: Watch,
  is_wanted: fn(Fact) -> Bool,
) {
  require can_follow(set, chain, fact, watch, is_wanted)
  require is_on_way(set, chain, last, home, fact), watches_parts(watch, set, fact)
  claim if trail_on(set, chain, fact, watch, is_wanted).scope is some(scope) {
    scope.sketches == scopes.sketches_on(set, chain, watch, fact.place)
  } else {
    any part in fact.parts { parts.is_crowded(parts_on(set, chain), part) }
  }

  next = set.claims[last]
  start = chain[..chain.size - 1]
  before = trail_on(set, start, fact, watch, is_wanted)
  parts_are_live(set, last, home, fact, watch)
  if chain.size > 1 {
    trail_reads_chain(set, start, chain[chain.size - 2], home, fact, watch, is_wanted)
  }

  prove trail_on(set, chain, fact, watch, is_wanted)
    .comes_after(before, set, next, fact, watch, is_wanted)
  scope = before.scope else {
    part =
      fact.parts.first_where(other => parts.is_crowded(parts_on(set, start), other)) else return
    parts.parts_are_added(parts_on(set, start), next.mentions)
    parts.crowd_stays(parts_on(set, start), parts_on(set, chain), part)
    return
  }

  prove scope.sketches == scopes.kept_on(set, start, watch)
  view = scopes.view_on(set, chain, watch)
  part = fact.parts.first_where(other => scopes.has_crowd(view, other)) else return
  scopes.chain_is_read(set, chain, last, watch)
  scopes.mention_is_resolved(view, set, watch, parts_on(set, chain), next.place, part)
}

// This holds whatever else the trail watches.
proof fn trail_resolves(
  set: ClaimSet,
  chain: [Size],
  last: Int,
  home: Int,
  fact: Fact,
  watch: Watch,
  is_wanted: fn(Fact) -> Bool,
) {
  require can_follow(set, chain, fact, watch, is_wanted)
  require is_on_way(set, chain, last, home, fact), watches_parts(watch, set, fact)
  claim trail_on(set, chain, fact, watch, is_wanted).is_resolved(fact)
    == do_parts_resolve(parts_on(set, chain), fact)

  all = parts_on(set, chain)
  parts.chain_is_sound(set, chain, last)
  trail_reads_chain(set, chain, last, home, fact, watch, is_wanted)
  scope = trail_on(set, chain, fact, watch, is_wanted).scope else {
    part = fact.parts.first_where(other => parts.is_crowded(all, other)) else return
    parts.crowd_does_not_resolve(set, all, part)
    return
  }

  parts_are_live(set, home, home, fact, watch)
  scopes.chain_is_read(set, chain, last, watch)
  prove every part in fact.parts {
    scopes.is_resolved(scope.sketches, part) == (meaning(all, part) is not none)
  } by {
    scopes.mention_is_resolved(scope.sketches, set, watch, all, set.claims[home].place, part)
  }
}

proof fn fact_is_judged(
  set: ClaimSet,
  chain: [Size],
  last: Int,
  all: [Part],
  fact: Fact,
  watch: Watch,
  other: Fact,
) {
  require set.is_chain_to(chain, last), set.claims[last].facts.has(other)
  require parts.are_sound(set, all), parts.leads_to(parts_on(set, chain), all, set.claims[last].end)
  require do_parts_resolve(all, fact)
  require watch.is_complete(set), watches_fact(watch, set, fact, other)
  require every part in fact.parts { scopes.is_live(watch, part, set.claims[last].place) }
  claim concerns(scopes.view_on(set, chain, watch), fact, other)
    == have_same_parts(all, fact, other)

  if other.parts.size != fact.parts.size { return }
  prove every part in other.parts { set.claims[last].mentions.has(part) }
  prove every at, part in other.parts {
    scopes.is_meant(scopes.view_on(set, chain, watch), part, fact.parts[at])
      == parts.are_same_part(all, fact.parts[at], part)
  } by {
    scopes.same_part_is_recognized(set, chain, last, all, watch, part, fact.parts[at])
  }
}

// `chain` is the start of a chain whose parts are `all`.
proof fn trail_finds_facts(
  set: ClaimSet,
  chain: [Size],
  last: Int,
  home: Int,
  all: [Part],
  fact: Fact,
  watch: Watch,
  is_wanted: fn(Fact) -> Bool,
) {
  require can_follow(set, chain, fact, watch, is_wanted)
  require is_on_way(set, chain, last, home, fact), do_parts_resolve(all, fact)
  require parts.are_sound(set, all), parts.leads_to(parts_on(set, chain), all, set.claims[last].end)
  require watches_parts(watch, set, fact), watches_topic(watch, set, fact, is_wanted)
  claim trail_on(set, chain, fact, watch, is_wanted).search
    .describes(set, fact, leading_to(set.facts_on(chain), all, fact), is_wanted)

  next = set.claims[last]
  start = chain[..chain.size - 1]
  before = trail_on(set, start, fact, watch, is_wanted)
  if chain.size > 1 {
    parts.parent_leads_on(set, chain, last, all)
    trail_finds_facts(set, start, chain[chain.size - 2], home, all, fact, watch, is_wanted)
  }

  trail_goes_on(set, chain, last, home, all, fact, watch, is_wanted)
  parts_are_live(set, last, home, fact, watch)
  view = scopes.view_on(set, chain, watch)
  prove every other in next.facts {
    if matters(fact, other, is_wanted) {
      concerns(view, fact, other) == have_same_parts(all, fact, other)
    }
  } by {
    fact_is_judged(set, chain, last, all, fact, watch, other)
  }

  facts_are_in_order(set, chain, last)
  search_reads_facts(
    before.search,
    view,
    set,
    next,
    next.facts.size,
    all,
    fact,
    set.facts_on(start),
    is_wanted,
  )
}

// A trail doesn't give up on a chain where the fact's parts turn out to resolve.
proof fn trail_goes_on(
  set: ClaimSet,
  chain: [Size],
  last: Int,
  home: Int,
  all: [Part],
  fact: Fact,
  watch: Watch,
  is_wanted: fn(Fact) -> Bool,
) {
  require can_follow(set, chain, fact, watch, is_wanted)
  require is_on_way(set, chain, last, home, fact), watches_parts(watch, set, fact)
  require parts.are_sound(set, all), parts_on(set, chain).is_prefix_of(all)
  require do_parts_resolve(all, fact)

  spec next = set.claims[last]
  spec before = trail_on(set, chain[..chain.size - 1], fact, watch, is_wanted)
  spec view = scopes.view_on(set, chain, watch)
  claim trail_on(set, chain, fact, watch, is_wanted).search
    == before.search.after_claim(view, set, next, next.facts.size, fact, is_wanted)

  trail_reads_chain(set, chain, last, home, fact, watch, is_wanted)
  if fact.parts.first_where(other => parts.is_crowded(parts_on(set, chain), other)) is some(part) {
    parts.crowd_stays(parts_on(set, chain), all, part)
    parts.crowd_does_not_resolve(set, all, part)
    return
  }

  start = chain[..chain.size - 1]
  if chain.size > 1 {
    trail_reads_chain(set, start, chain[chain.size - 2], home, fact, watch, is_wanted)
  }
}

proof fn unresolved_has_no_history(set: ClaimSet, chain: [Size], fact: Fact) {
  require not do_parts_resolve(parts_on(set, chain), fact)
  claim history(set, chain, fact).size == 0
}

proof fn trail_is_right(
  set: ClaimSet,
  chain: [Size],
  last: Int,
  home: Int,
  fact: Fact,
  watch: Watch,
  is_wanted: fn(Fact) -> Bool,
) {
  require can_follow(set, chain, fact, watch, is_wanted)
  require is_on_way(set, chain, last, home, fact)
  require watches_parts(watch, set, fact), watches_topic(watch, set, fact, is_wanted)
  claim trail_on(set, chain, fact, watch, is_wanted).has_match(fact)
    == is_matched(set, chain, fact, is_wanted)
  claim trail_on(set, chain, fact, watch, is_wanted).is_ambiguous(fact)
    == properties.is_ambiguous(history(set, chain, fact), fact)

  all = parts_on(set, chain)
  match_is_in_history(set, chain, fact, is_wanted)
  trail_resolves(set, chain, last, home, fact, watch, is_wanted)
  if do_parts_resolve(all, fact) {
    parts.chain_is_sound(set, chain, last)
    trail_finds_facts(set, chain, last, home, all, fact, watch, is_wanted)
    search = trail_on(set, chain, fact, watch, is_wanted).search
    search_is_right(search, set, fact, history(set, chain, fact), is_wanted)
  } else {
    unresolved_has_no_history(set, chain, fact)
  }
}

// Whether some part could suit each of the two facts' mentions in turn.
spec fn could_share_parts(set: ClaimSet, fact: Fact, other: Fact) -> Bool {
  other.parts.size == fact.parts.size
    and every at, part in other.parts { watches.could_share(set, part, fact.parts[at]) }
}

spec fn could_match(set: ClaimSet, fact: Fact, is_wanted: fn(Fact) -> Bool) -> Bool {
  any next in set.claims {
    any other in next.facts { is_wanted(other) and could_share_parts(set, fact, other) }
  }
}

proof fn history_could_match(
  set: ClaimSet,
  chain: [Size],
  last: Int,
  fact: Fact,
  is_wanted: fn(Fact) -> Bool,
) {
  require set.is_chain_to(chain, last), not could_match(set, fact, is_wanted)
  claim every other in history(set, chain, fact) { not is_wanted(other) }

  all = parts_on(set, chain)
  other = history(set, chain, fact).first_where(seen => is_wanted(seen)) else return
  parts.chain_is_sound(set, chain, last)
  prove have_same_parts(all, fact, other) and set.facts_on(chain).has(other)
  prove every at, part in other.parts { watches.could_share(set, part, fact.parts[at]) } by {
    watches.same_part_is_shared(set, all, part, fact.parts[at])
  }

  prove could_share_parts(set, fact, other)
}

proof fn ambiguity_needs_longer_name(earlier: [Fact], fact: Fact) {
  require every other in earlier { not has_longer_property(other, fact) }
  claim if fact.statement is :measures(now) {
    every name in properties.known_after(earlier) { name == now.property or not now.names(name) }
  }

  if earlier.size > 0 {
    ambiguity_needs_longer_name(earlier[..earlier.size - 1], fact)
  }
}
