// Proves that a Search, given the facts about the right parts, finds just the wanted ones that have
// the right property.
part of trails

spec fn are_facts_in_order(facts: [Fact]) -> Bool {
  every at, fact in facts {
    every before in 0..at { facts[before].place < fact.place }
  }
}

proof fn facts_are_in_order(set: ClaimSet, chain: [Size], last: Int) {
  require set.is_chain_to(chain, last)
  claim are_facts_in_order(set.facts_on(chain))
  claim every fact in set.facts_on(chain) { fact.place <= set.claims[last].end }

  if chain.size > 1 {
    facts_are_in_order(set, chain[..chain.size - 1], chain[chain.size - 2])
  }
}

// The search, after the first `count` facts of the next claim.
spec fn Search.after_claim(
  self,
  view: [Sketch],
  set: ClaimSet,
  next: Claim,
  count: Int,
  fact: Fact,
  is_wanted: fn(Fact) -> Bool,
) -> Search {
  if count <= 0 or count > next.facts.size { return self }
  search = @after_claim(view, set, next, count - 1, fact, is_wanted)
  other = next.facts[count - 1]
  if matters(fact, other, is_wanted) and concerns(view, fact, other) {
    search.after(set, fact, other, is_wanted)
  } else {
    search
  }
}

// Whether a wanted range was for a property that the target names.
spec fn has_wanted_range(
  earlier: [Fact],
  target: Measurement,
  is_wanted: fn(Fact) -> Bool,
) -> Bool {
  last = earlier.last() else return false
  before = earlier[..earlier.size - 1]
  has_wanted_range(before, target, is_wanted)
    or (is_wanted(last) and is_on_target(before, last, target))
}

spec fn is_on_target(before: [Fact], other: Fact, target: Measurement) -> Bool {
  other.statement is :measures(next)
    and properties.is_for_candidate(target, properties.known_after(before), next)
}

proof fn wanted_range_is_somewhere(
  earlier: [Fact],
  target: Measurement,
  is_wanted: fn(Fact) -> Bool,
) {
  claim has_wanted_range(earlier, target, is_wanted) == any at, other in earlier {
    is_wanted(other) and is_on_target(earlier[..at], other, target)
  }

  if earlier.size > 0 {
    wanted_range_is_somewhere(earlier[..earlier.size - 1], target, is_wanted)
  }
}

// What a search knows, once it has read the earlier facts about the parts.
spec fn Search.describes(
  self,
  set: ClaimSet,
  fact: Fact,
  earlier: [Fact],
  is_wanted: fn(Fact) -> Bool,
) -> Bool {
  opaque
  :measures(target) = fact.statement
    else return not @focus.is_ambiguous() and @is_found == any other in earlier { is_wanted(other) }

  known = properties.known_after(earlier)
  @focus.describes(target, known)
    and (@focus.is_ambiguous() or @is_found == has_wanted_range(earlier, target, is_wanted))
    and (earlier.size == 0
      or @focus.remembers(
        target,
        known,
        name => is_named_between(set, earlier[earlier.size - 1], fact, target, name),
      ))
}

proof fn search_reads_fact(
  search: Search,
  set: ClaimSet,
  fact: Fact,
  earlier: [Fact],
  other: Fact,
  is_wanted: fn(Fact) -> Bool,
) {
  require search.describes(set, fact, earlier, is_wanted)
  require other.place < fact.place, any next in set.claims { next.facts.has(other) }
  require every seen in earlier { seen.place < other.place }
  claim if matters(fact, other, is_wanted) {
    search.after(set, fact, other, is_wanted).describes(set, fact, earlier + [other], is_wanted)
  } else {
    search.describes(set, fact, earlier + [other], is_wanted)
  }

  :measures(target) = fact.statement else return
  known = properties.known_after(earlier)
  focus = search.focus
  if earlier.last() is some(previous) {
    prove every name in known {
      is_named_between(set, previous, fact, target, name)
        or not (is_named_between(set, other, fact, target, name)
          or (other.statement is :measures(next)
            and next.names(name)
            and not properties.is_short_for(next, target)))
    }
  }

  prove has_wanted_range(earlier + [other], target, is_wanted)
    == (has_wanted_range(earlier, target, is_wanted)
      or (is_wanted(other) and is_on_target(earlier, other, target)))
  :measures(next) = other.statement else return
  if matters(fact, other, is_wanted) {
    properties.focus_reads_range(
      focus,
      target,
      known,
      next,
      name => is_named_between(set, other, fact, target, name),
    )
    if not focus.is_ambiguous() { properties.range_is_judged(focus, target, known, next) }
  } else {
    properties.focus_skips_range(focus, target, known, next)
  }
}

// `seen` has the facts on the chain before the claim `next`.
proof fn search_reads_facts(
  search: Search,
  view: [Sketch],
  set: ClaimSet,
  next: Claim,
  count: Int,
  all: [Part],
  fact: Fact,
  seen: [Fact],
  is_wanted: fn(Fact) -> Bool,
) {
  require set.claims.has(next), 0 <= count <= next.facts.size, are_facts_in_order(seen + next.facts)
  require search.describes(set, fact, leading_to(seen, all, fact), is_wanted)
  require every other in next.facts {
    if matters(fact, other, is_wanted) {
      concerns(view, fact, other) == have_same_parts(all, fact, other)
    }
  }

  claim search.after_claim(view, set, next, count, fact, is_wanted)
    .describes(set, fact, leading_to(seen + next.facts[..count], all, fact), is_wanted)

  if count == 0 { return }
  search_reads_facts(search, view, set, next, count - 1, all, fact, seen, is_wanted)
  other = next.facts[count - 1]
  before = seen + next.facts[..count - 1]
  earlier = leading_to(before, all, fact)
  if other.place < fact.place and have_same_parts(all, fact, other) {
    search_reads_fact(
      search.after_claim(view, set, next, count - 1, fact, is_wanted),
      set,
      fact,
      earlier,
      other,
      is_wanted,
    )
  }
}

spec fn has_compared(earlier: [Fact], fact: Fact, is_wanted: fn(Fact) -> Bool) -> Bool {
  any at, other in earlier {
    is_wanted(other) and properties.is_compared(earlier, at, fact)
  }
}

proof fn search_is_right(
  search: Search,
  set: ClaimSet,
  fact: Fact,
  earlier: [Fact],
  is_wanted: fn(Fact) -> Bool,
) {
  require search.describes(set, fact, earlier, is_wanted)
  claim search.focus.is_ambiguous() == properties.is_ambiguous(earlier, fact)
  claim (search.is_found and not search.focus.is_ambiguous())
    == has_compared(earlier, fact, is_wanted)

  :measures(target) = fact.statement else return
  if search.focus.is_ambiguous() { return }
  wanted_range_is_somewhere(earlier, target, is_wanted)
  prove every at, other in earlier {
    properties.is_compared(earlier, at, fact) == is_on_target(earlier[..at], other, target)
  } by {
    properties.candidate_is_compared(earlier, at, fact, target)
  }
}

proof fn match_is_in_history(
  set: ClaimSet,
  chain: [Size],
  fact: Fact,
  is_wanted: fn(Fact) -> Bool,
) {
  claim is_matched(set, chain, fact, is_wanted)
    == has_compared(history(set, chain, fact), fact, is_wanted)
}
