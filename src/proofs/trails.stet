// Proves that a Trail matches just the facts that are about the same parts and property.
part of trails

// As much of a candidate's name as a track remembers.
spec fn kept_name(target: Mention, names: [Name], part: Mention) -> [Text] {
  if any name in names { has_ending(part.name, name) } { part.name } else { target.name }
}

// Whether `names` has each longer name that `other` uses for one of the fact's parts.
spec fn covers_fact(names: [Name], fact: Fact, other: Fact) -> Bool {
  every part in other.parts {
    names.has(part.name) or every target in fact.parts { not is_longer_name(part, target) }
  }
}

spec fn covers_claim(names: [Name], fact: Fact, next: Claim, is_wanted: fn(Fact) -> Bool) -> Bool {
  every other in next.facts {
    not matters(fact, other, is_wanted) or covers_fact(names, fact, other)
  }
}

spec fn Track.noting(self, names: [Name], mention: Mention) -> Track {
  if @target.points_to(mention) {
    if @candidates is not :zero { return Track { ..self, candidates: :several } }
    kept = kept_name(@target, names, mention)
    return Track { ..self, candidates: :one(Frozen.of(copy kept), mention.role == :invention) }
  }

  if not mention.role.introduces { return self }
  name = if @candidates is :one(found, _) { found.value } else { @target.name }
  Track { ..self, shared_words: max(@shared_words, common_words(name, mention.name)) }
}

spec fn Track.noting_all(self, names: [Name], mentions: [Mention]) -> Track {
  claim result.target == @target

  last = mentions.last() else return self
  @noting_all(names, mentions[..mentions.size - 1]).noting(names, last)
}

spec fn new_track(target: Mention) -> Track { Track { target: Frozen.of(target) } }

proof fn noting_in_turn(track: Track, names: [Name], first: [Mention], second: [Mention]) {
  claim track.noting_all(names, first).noting_all(names, second)
    == track.noting_all(names, first + second)

  if second.size > 0 {
    noting_in_turn(track, names, first, second[..second.size - 1])
  }
}

// What's true of the mentions on any chain.
spec fn are_in_order(all: [Mention]) -> Bool {
  every at, mention in all {
    mention.name.size > 0
      and (at == 0 or mention.role != :invention)
      and every before in 0..at { all[before].place < mention.place }
  }
}

proof fn chain_is_in_order(set: ClaimSet, chain: [Size], last: Int) {
  require set.is_chain_to(chain, last)
  claim are_in_order(set.mentions_on(chain))
  claim every mention in set.mentions_on(chain) { mention.place <= set.claims[last].end }

  if chain.size > 1 {
    chain_is_in_order(set, chain[..chain.size - 1], chain[chain.size - 2])
  }
}

// A track has one candidate just when its target resolves.
proof fn candidates_are_counted(target: Mention, names: List<Name>, seen: [Mention]) {
  spec candidates = new_track(target).noting_all(names, seen).candidates
  claim (candidates is :zero) == every other in seen { not target.points_to(other) }
  claim (candidates is :one(_, _)) == any index in 0..seen.size { target.resolves_to(seen, index) }

  if seen.size > 0 { candidates_are_counted(target, names, seen[..seen.size - 1]) }
}

// After `count` mentions, a track knows whether its part has turned up.
proof fn part_is_found(target: Mention, names: List<Name>, all: [Mention], index: Int, count: Int) {
  require target.resolves_to(all, index), 0 <= count <= all.size

  spec candidates = new_track(target).noting_all(names, all[..count]).candidates
  claim if index < count {
    candidates is :one(name, is_invention)
      and name.value == kept_name(target, names, all[index])
      and is_invention == (all[index].role == :invention)
  } else {
    candidates is :zero
  }

  if count > 0 { part_is_found(target, names, all, index, count - 1) }
}

// It also knows which endings of its part's name another part has.
proof fn rivals_are_known(
  target: Mention,
  names: List<Name>,
  all: [Mention],
  index: Int,
  count: Int,
  ending: [Text],
) {
  require are_in_order(all), target.resolves_to(all, index), 0 <= count <= all.size
  require not target.role.introduces or all.has(target)
  require ending.size > 0, has_ending(kept_name(target, names, all[index]), ending)
  claim (new_track(target).noting_all(names, all[..count]).shared_words >= ending.size)
    == any at in 0..count {
      at != index and all[at].role.introduces and has_ending(all[at].name, ending)
    }

  if count > 0 {
    rivals_are_known(target, names, all, index, count - 1, ending)
    part_is_found(target, names, all, index, count - 1)

    // A rival that comes before the part was compared with the target's name, which is as good.
    rival = all[count - 1]
    if count - 1 < index and rival.role.introduces and target.role == :reference {
      prove common_words(target.name, rival.name) == common_words(all[index].name, rival.name)
    }
  }
}

proof fn count_before(mentions: [Mention], position: Int) {
  require are_in_order(mentions), 0 <= position < mentions.size
  claim mentions.count(other => other.place < mentions[position].place) == position
}

// The test in `is_meant`, for a reference, once the track has been brought up to it.
spec fn Track.accepts(self, mention: Mention) -> Bool {
  @candidates is :one(name, is_invention)
    and has_ending(name, mention.name)
    and if mention.role == :preamble { is_invention } else { mention.name.size > @shared_words }
}

proof fn reference_is_judged(
  target: Mention,
  names: List<Name>,
  all: [Mention],
  index: Int,
  at: Int,
) {
  require are_in_order(all), target.resolves_to(all, index), 0 <= at < all.size
  require not target.role.introduces or all.has(target)
  require not all[at].role.introduces
  require names.has(all[at].name) or not is_longer_name(all[at], target)
  claim new_track(target).noting_all(names, all[..at]).accepts(all[at])
    == all[at].resolves_to(all, index)
  claim if all[at].resolves_to(all, index) {
    has_ending(all[at].name, target.name) or has_ending(target.name, all[at].name)
  }

  part_is_found(target, names, all, index, at)
  if has_ending(all[index].name, all[at].name) {
    rivals_are_known(target, names, all, index, at, all[at].name)
  }
}

// What `is_meant` works out.
spec fn Track.means(self, names: [Name], next: Claim, mention: Mention) -> Bool {
  if mention.role.introduces { return @target.points_to(mention) }
  earlier = next.mentions[..next.mentions.count(other => other.place < mention.place)]
  (has_ending(mention.name, @target.name) or has_ending(@target.name, mention.name))
    and @noting_all(names, earlier).accepts(mention)
}

// `seen` has the mentions before the claim `next`, and `all` has those of the whole chain.
proof fn mention_is_judged(
  target: Mention,
  names: List<Name>,
  all: [Mention],
  index: Int,
  seen: [Mention],
  next: Claim,
  mention: Mention,
) {
  require are_in_order(all), (seen + next.mentions).is_prefix_of(all)
  require not target.role.introduces or all.has(target)
  require target.resolves_to(all, index), next.mentions.has(mention)
  require names.has(mention.name) or not is_longer_name(mention, target)
  claim new_track(target).noting_all(names, seen).means(names, next, mention)
    == are_same_part(all, target, mention)

  position = next.mentions.find(mention) else return
  at = seen.size + position
  if not mention.role.introduces {
    count_before(next.mentions, position)
    noting_in_turn(new_track(target), names, seen, next.mentions[..position])
    reference_is_judged(target, names, all, index, at)
  }
}

spec fn Trail.has_read(self, fact: Fact, names: List<Name>, seen: [Mention]) -> Bool {
  @tracks.size == fact.parts.size
    and every at, target in fact.parts { @tracks[at] == new_track(target).noting_all(names, seen) }
}

// What `is_about` works out.
spec fn Trail.concerns(self, names: [Name], next: Claim, other: Fact) -> Bool {
  other.parts.size == @tracks.size
    and every at, track in @tracks { track.means(names, next, other.parts[at]) }
}

spec fn does_resolve(target: Mention, all: [Mention]) -> Bool {
  any index in 0..all.size { target.resolves_to(all, index) }
}

// A part that the fact itself introduces has to be on the chain.
spec fn can_follow(fact: Fact, all: [Mention]) -> Bool {
  every target in fact.parts { not target.role.introduces or all.has(target) }
}

proof fn fact_is_judged(
  trail: Trail,
  fact: Fact,
  names: List<Name>,
  all: [Mention],
  seen: [Mention],
  next: Claim,
  other: Fact,
) {
  require are_in_order(all), (seen + next.mentions).is_prefix_of(all), can_follow(fact, all)
  require trail.has_read(fact, names, seen),
    every target in fact.parts { does_resolve(target, all) }
  require every part in other.parts { next.mentions.has(part) }, covers_fact(names, fact, other)
  claim trail.concerns(names, next, other) == have_same_parts(all, fact, other)

  if other.parts.size != fact.parts.size { return }
  prove every at, target in fact.parts {
    trail.tracks[at].means(names, next, other.parts[at])
      == are_same_part(all, target, other.parts[at])
  } by {
    prove every index in 0..all.size {
      if target.resolves_to(all, index) {
        trail.tracks[at].means(names, next, other.parts[at])
          == are_same_part(all, target, other.parts[at])
      }
    } by {
      mention_is_judged(target, names, all, index, seen, next, other.parts[at])
    }
  }
}

proof fn claim_is_judged(
  trail: Trail,
  fact: Fact,
  names: List<Name>,
  all: [Mention],
  seen: [Mention],
  next: Claim,
  is_wanted: fn(Fact) -> Bool,
) {
  require are_in_order(all), (seen + next.mentions).is_prefix_of(all), can_follow(fact, all)
  require trail.has_read(fact, names, seen),
    every target in fact.parts { does_resolve(target, all) }
  require next.is_well_formed(), covers_claim(names, fact, next, is_wanted)
  claim every other in next.facts {
    if matters(fact, other, is_wanted) {
      trail.concerns(names, next, other) == have_same_parts(all, fact, other)
    }
  }

  prove every other in next.facts {
    if matters(fact, other, is_wanted) {
      trail.concerns(names, next, other) == have_same_parts(all, fact, other)
    }
  } by {
    prove covers_fact(names, fact, other)
    fact_is_judged(trail, fact, names, all, seen, next, other)
  }
}

spec fn trail_on(
  set: ClaimSet,
  chain: [Size],
  fact: Fact,
  names: List<Name>,
  is_wanted: fn(Fact) -> Bool,
) -> Trail {
  set.state_after(
    chain,
    Trail(fact),
    (trail, next) => trail.after(set, next, fact, names, is_wanted),
  )
}

proof fn trail_reads_chain(
  set: ClaimSet,
  chain: [Size],
  fact: Fact,
  names: List<Name>,
  is_wanted: fn(Fact) -> Bool,
) {
  require every at in chain { at < set.claims.size }
  claim trail_on(set, chain, fact, names, is_wanted).has_read(fact, names, set.mentions_on(chain))

  last = chain.last() else return
  start = chain[..chain.size - 1]
  trail_reads_chain(set, start, fact, names, is_wanted)
  prove every target in fact.parts {
    new_track(target)
        .noting_all(names, set.mentions_on(start))
        .noting_all(names, set.claims[last].mentions)
      == new_track(target).noting_all(names, set.mentions_on(chain))
  }
}

// `chain` is the start of a chain whose mentions are `all`.
proof fn trail_finds_facts(
  set: ClaimSet,
  chain: [Size],
  all: [Mention],
  fact: Fact,
  names: List<Name>,
  is_wanted: fn(Fact) -> Bool,
) {
  require every at in chain { at < set.claims.size }
  require are_in_order(all), set.mentions_on(chain).is_prefix_of(all), can_follow(fact, all)
  require every target in fact.parts { does_resolve(target, all) }
  require every next in set.claims { covers_claim(names, fact, next, is_wanted) }
  require are_facts_in_order(set.facts_on(chain))
  claim trail_on(set, chain, fact, names, is_wanted).search
    .describes(set, fact, leading_to(set.facts_on(chain), all, fact), is_wanted)

  last = chain.last() else return
  start = chain[..chain.size - 1]
  trail_finds_facts(set, start, all, fact, names, is_wanted)
  trail_reads_chain(set, start, fact, names, is_wanted)
  trail = trail_on(set, start, fact, names, is_wanted)
  claim_is_judged(trail, fact, names, all, set.mentions_on(start), set.claims[last], is_wanted)
  search_reads_facts(
    trail,
    set,
    set.claims[last],
    set.claims[last].facts.size,
    all,
    fact,
    names,
    set.facts_on(start),
    is_wanted,
  )
}

// This holds whatever names the trail knows.
proof fn trail_resolves(
  set: ClaimSet,
  chain: [Size],
  last: Int,
  fact: Fact,
  names: List<Name>,
  is_wanted: fn(Fact) -> Bool,
) {
  require set.is_chain_to(chain, last)
  claim trail_on(set, chain, fact, names, is_wanted).is_resolved()
    == every target in fact.parts { does_resolve(target, set.mentions_on(chain)) }

  all = set.mentions_on(chain)
  trail = trail_on(set, chain, fact, names, is_wanted)
  chains.chain_is_in_set(set, chain, last)
  trail_reads_chain(set, chain, fact, names, is_wanted)
  prove every at, target in fact.parts {
    (trail.tracks[at].candidates is :one(_, _)) == does_resolve(target, all)
  } by {
    candidates_are_counted(target, names, all)
  }
}

proof fn trail_is_right(
  set: ClaimSet,
  chain: [Size],
  last: Int,
  fact: Fact,
  names: List<Name>,
  is_wanted: fn(Fact) -> Bool,
) {
  require set.is_chain_to(chain, last), can_follow(fact, set.mentions_on(chain))
  require every next in set.claims { covers_claim(names, fact, next, is_wanted) }
  claim trail_on(set, chain, fact, names, is_wanted).has_match()
    == is_matched(set, chain, fact, is_wanted)
  claim trail_on(set, chain, fact, names, is_wanted).is_ambiguous()
    == properties.is_ambiguous(history(set, chain, fact), fact)

  all = set.mentions_on(chain)
  chains.chain_is_in_set(set, chain, last)
  chain_is_in_order(set, chain, last)
  facts_are_in_order(set, chain, last)
  match_is_in_history(set, chain, fact, is_wanted)
  trail_resolves(set, chain, last, fact, names, is_wanted)
  if every target in fact.parts { does_resolve(target, all) } {
    trail_finds_facts(set, chain, all, fact, names, is_wanted)
    search = trail_on(set, chain, fact, names, is_wanted).search
    search_is_right(search, set, fact, history(set, chain, fact), is_wanted)
  } else {
    prove every other in set.facts_on(chain) { not have_same_parts(all, fact, other) }
    prove history(set, chain, fact).size == 0
  }
}

proof fn own_fact_can_be_followed(set: ClaimSet, chain: [Size], last: Int, fact: Fact) {
  require set.is_chain_to(chain, last), set.claims[last].facts.has(fact)
  claim can_follow(fact, set.mentions_on(chain))
}
