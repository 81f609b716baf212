// The harms that must never happen, each stated without the checks' own rules. Each is
// about any findings that cover the claim `last`, as those of `check` are proved to.
part of checker

// If nothing is reported, each "the" means one part, which the claim has or inherits.
pub proof fn clean_references_resolve(
  set: ClaimSet,
  found: [Finding],
  chain: [Size],
  last: Size,
  mention: Mention,
) {
  require is_covered(set, last, found)
  require set.is_chain_to(chain, last), set.claims[last].mentions.has(mention)
  require not mention.role.introduces
  claim if found.is_empty() { meaning(parts_on(set, chain), mention) is not none }

  if not found.is_empty() { return }
  prove references.is_covered(set, last, mention, found)
  if mention.owner is some(owner) { clean_references_resolve(set, found, chain, last, owner) }
}

// If nothing is reported, then for "the tip of the shaft", the shaft owns just one earlier tip on
// this chain.
pub proof fn owned_part_is_its_owners(
  set: ClaimSet,
  found: [Finding],
  chain: [Size],
  last: Size,
  mention: Mention,
) {
  require is_covered(set, last, found), found.is_empty()
  require set.is_chain_to(chain, last), set.claims[last].mentions.has(mention)
  require mention.role == :reference

  spec all = parts_on(set, chain)
  claim if mention.owner is some(written) {
    meaning(all, written) is some(owner)
      and all.count(part => {
        part.is_owned_by(owner)
          and part.mention.place < mention.start
          and has_ending(part.mention.name, mention.name)
      }) == 1
  }

  clean_references_resolve(set, found, chain, last, mention)
  parts.chain_is_sound(set, chain, last)
  prove every part in all { part.mention.role.introduces }
}

// Parts of two owners are never taken for one, so they share no limits, whatever their names.
pub proof fn owners_keep_parts_apart(all: [Part], left: Fact, right: Fact) {
  require left.parts.size > 0, have_same_parts(all, left, right)
  require not left.parts[0].role.introduces, not right.parts[0].role.introduces
  claim if left.parts[0].owner is some(first) and right.parts[0].owner is some(second) {
    parts.are_same_part(all, first, second)
  }
}

// Whether the words alone show that a range is meant for an earlier one's property. It's "the" with
// that name or its end, or else both have "a" and the same name.
spec fn restates(now: Measurement, before: Measurement) -> Bool {
  if now.is_definite { return has_ending(before.property, now.property) }
  not before.is_definite and now.property == before.property
}

// Whether there's a finding at the range, or if its property is ambiguous on this chain, at that.
spec fn is_reported(set: ClaimSet, chain: [Size], fact: Fact, found: [Finding]) -> Bool {
  :measures(now) = fact.statement else return false
  place = if ambiguous_properties.has_fault(set, chain, fact) { now.place } else { fact.place }
  any finding in found { finding.place == place }
}

proof fn restated_range_is_compared(set: ClaimSet, chain: [Size], fact: Fact, other: Fact) {
  require set.facts_on(chain).has(other), other.place < fact.place
  require have_same_parts(parts_on(set, chain), fact, other)
  require not ambiguous_properties.has_fault(set, chain, fact)
  claim if fact.statement is :measures(now)
      and other.statement is :measures(before)
      and restates(now, before) {
    trails.have_same_topic(set, chain, fact, other)
  }

  :measures(now) = fact.statement else return
  :measures(before) = other.statement else return
  if not restates(now, before) { return }
  history = trails.history(set, chain, fact)
  at = history.find(other) else return
  known = properties.known_after(history[..at])
  properties.properties_are_kept(history, at + 1)
  prove properties.known_after(history[..at + 1]) == properties.known_with(known, before)
  prove every name in known { not before.names(name) or now.names(name) }
  meant = known.first_where(name => before.names(name)) else before.property
  prove properties.known_after(history).has(meant) and now.names(meant)
  prove properties.is_compared(history, at, fact)
}

// A range never silently allows a value that an inherited range of that property kept out.
pub proof fn wider_range_is_reported(
  set: ClaimSet,
  found: [Finding],
  chain: [Size],
  last: Size,
  ancestor: Size,
  fact: Fact,
  inherited: Fact,
  value: i128,
) {
  require is_covered(set, last, found)
  require set.is_chain_to(chain, last), set.claims[last].facts.has(fact)
  require chain.has(ancestor), ancestor < last, set.claims[ancestor].facts.has(inherited)
  require have_same_parts(parts_on(set, chain), fact, inherited)
  require fact.statement is :measures(now)
    and inherited.statement is :measures(before)
    and (restates(now, before) or trails.have_same_topic(set, chain, fact, inherited))
    and now.range.interval.has(value)
    and not before.range.interval.has(value)
  claim is_reported(set, chain, fact, found)

  if ambiguous_properties.has_fault(set, chain, fact) {
    prove ambiguous_properties.is_covered(set, last, fact, found)
    return
  }

  restated_range_is_compared(set, chain, fact, inherited)
  prove limits.is_covered(set, last, fact, found)
  kind = limits.clash(fact.statement, inherited.statement, true) else return
  prove limits.has_clash(set, chain, last, fact, kind)
}

// Two ranges that no value meets are reported, whether they're in one claim or two.
pub proof fn disjoint_ranges_are_reported(
  set: ClaimSet,
  found: [Finding],
  chain: [Size],
  last: Size,
  at: Size,
  fact: Fact,
  earlier: Fact,
) {
  require is_covered(set, last, found)
  require set.is_chain_to(chain, last), set.claims[last].facts.has(fact)
  require chain.has(at), at <= last, set.claims[at].facts.has(earlier), earlier.place < fact.place
  require have_same_parts(parts_on(set, chain), fact, earlier)
  require fact.statement is :measures(now)
    and earlier.statement is :measures(before)
    and (restates(now, before) or trails.have_same_topic(set, chain, fact, earlier))
    and not now.range.interval.meets(before.range.interval)
  claim is_reported(set, chain, fact, found)

  if ambiguous_properties.has_fault(set, chain, fact) { return }

  restated_range_is_compared(set, chain, fact, earlier)
  prove limits.is_covered(set, last, fact, found)
  kind = limits.clash(fact.statement, earlier.statement, at != last) else return
  prove limits.has_clash(set, chain, last, fact, kind)
}
