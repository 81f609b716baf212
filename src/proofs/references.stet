// Proves that the scope at the end of a chain shows just the fault that a reference has there.
part of references

spec fn lookup_on(set: ClaimSet, chain: [Size], watch: Watch, mention: Mention) -> Lookup {
  set.state_after(chain, Lookup {}, (lookup, next) => lookup.after(watch, next, mention))
    else Lookup {}
}

spec fn can_follow(set: ClaimSet, chain: [Size], watch: Watch, mention: Mention) -> Bool {
  set.state_after(chain, Lookup {}, (lookup, next) => lookup.after(watch, next, mention))
    is not none
}

proof fn scope_reads_chain(
  set: ClaimSet,
  chain: [Size],
  last: Int,
  watch: Watch,
  mention: Mention,
) {
  require set.is_chain_to(chain, last), set.claims[last].place <= mention.start
  require watch.is_complete(set), watches.is_watched(watch.mentions, mention)
  require not mention.role.introduces, can_follow(set, chain, watch, mention)

  spec state = lookup_on(set, chain, watch, mention).scope
  claim scopes.is_state_of(state, set, chain, watch, mention.start, mention.owner)

  start = chain[..chain.size - 1]
  if chain.size > 1 {
    scope_reads_chain(set, start, chain[chain.size - 2], watch, mention)
  }

  before = lookup_on(set, start, watch, mention).scope
  scopes.advance_is_right(state, before, set, chain, last, watch, mention.start, mention.owner)
}

proof fn fault_is_right(set: ClaimSet, chain: [Size], last: Int, watch: Watch, mention: Mention) {
  require set.is_chain_to(chain, last), set.claims[last].mentions.has(mention)
  require watch.is_complete(set), watches.is_watched(watch.mentions, mention)
  require not mention.role.introduces, can_follow(set, chain, watch, mention)
  claim every kind: Kind {
    (lookup_on(set, chain, watch, mention).fault(mention) == kind)
      == has_fault(set, chain, mention, kind)
  }

  all = parts_on(set, chain)
  from = set.claims[last].place
  scope_reads_chain(set, chain, last, watch, mention)
  parts.chain_is_sound(set, chain, last)
  scope = lookup_on(set, chain, watch, mention).scope else {
    if mention.owner is some(owner) { parts.crowd_does_not_resolve(set, all, owner) }
    return
  }

  scopes.chain_is_read(set, chain, last, watch)
  parts.fitting_is_suiting(set, all, mention)
  scopes.mention_is_resolved(scope.sketches, set, watch, all, from, mention)
  if mention.owner is some(owner) {
    scopes.mention_is_resolved(scope.sketches, set, watch, all, from, owner)
  }
}
