// The harms that must never happen, each stated without the checks' own rules. Each is
// about any findings that cover the claim `last`, as those of `check` are proved to.
part of checker

// If nothing is reported, each "the" means one part, which the claim has or inherits.
pub proof fn clean_references_resolve(
  set: ClaimSet,
  found: [Finding],
  chain: [Size],
  last: Size,
  mention: Mention,
) {
  require is_covered(set, last, found)
  require set.is_chain_to(chain, last), set.claims[last].mentions.has(mention)
  claim if found.is_empty() {
    set.mentions_on(chain).count(part => mention.names(part)) == 1
  }

  fitting_counts_the_chain(set, chain, mention)
  prove references.is_covered(set, last, mention, found)
}

proof fn fitting_counts_the_chain(set: ClaimSet, chain: [Size], mention: Mention) {
  claim references.fitting(set, chain, mention)
    == set.mentions_on(chain).count(part => mention.names(part))

  if chain.size > 0 {
    fitting_counts_the_chain(set, chain[..chain.size - 1], mention)
  }
}

// A range never silently allows a value that an inherited range of that property kept out.
pub proof fn wider_range_is_reported(
  set: ClaimSet,
  found: [Finding],
  chain: [Size],
  last: Size,
  ancestor: Size,
  fact: Fact,
  inherited: Fact,
  value: i128,
) {
  require is_covered(set, last, found)
  require set.is_chain_to(chain, last), set.claims[last].facts.has(fact)
  require chain.has(ancestor), ancestor < last, set.claims[ancestor].facts.has(inherited)
  require have_same_parts(set.mentions_on(chain), fact, inherited)
  require fact.statement is :measures(now)
    and inherited.statement is :measures(before)
    and now.property == before.property
    and now.range.interval.has(value)
    and not before.range.interval.has(value)
  claim any finding in found { finding.place == fact.place }

  kind = limits.clash(fact.statement, inherited.statement, true) else return
  prove limits.has_clash(set, chain, last, fact, kind)
}

// Two ranges that no value meets are reported, whether they're in one claim or two.
pub proof fn disjoint_ranges_are_reported(
  set: ClaimSet,
  found: [Finding],
  chain: [Size],
  last: Size,
  at: Size,
  fact: Fact,
  earlier: Fact,
) {
  require is_covered(set, last, found)
  require set.is_chain_to(chain, last), set.claims[last].facts.has(fact)
  require chain.has(at), at <= last, set.claims[at].facts.has(earlier), earlier.place < fact.place
  require have_same_parts(set.mentions_on(chain), fact, earlier)
  require fact.statement is :measures(now)
    and earlier.statement is :measures(before)
    and now.property == before.property
    and not now.range.interval.meets(before.range.interval)
  claim any finding in found { finding.place == fact.place }

  kind = limits.clash(fact.statement, earlier.statement, at != last) else return
  prove limits.has_clash(set, chain, last, fact, kind)
}
