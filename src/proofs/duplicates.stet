// Proves that each duplicate is found, either by its own owner or by an earlier part's that doesn't
// resolve.
part of duplicates

spec fn lacks_owner(all: [Part], mention: Mention) -> Bool {
  any part in all { part.mention == mention and part.owner is none }
}

spec fn Orphan.is_right_at(self, set: ClaimSet, last: Int) -> Bool {
  if last < 0 or last >= @chains.size { return false }
  if @chains[last] is some(chain) {
    return set.is_chain_to(chain, last) and lacks_owner(parts_on(set, chain), @part)
  }

  every chain: Chain {
    not set.is_chain_to(chain, last) or not lacks_owner(parts_on(set, chain), @part)
  }
}

spec fn Orphan.is_right(self, set: ClaimSet) -> Bool {
  every last in 0..set.claims.size { @is_right_at(set, last) }
}

// Whether the part is among the orphans, if it's given an owner and its name comes again.
spec fn is_listed(orphans: [Orphan], set: ClaimSet, part: Mention) -> Bool {
  part.owner is none
    or (any orphan in orphans { orphan.part == part })
    or every next in set.claims {
      every later in next.mentions { not is_namesake(part, later) }
    }
}

spec fn are_orphans(orphans: [Orphan], set: ClaimSet) -> Bool {
  opaque
  (every orphan in orphans { orphan.is_right(set) }) and every source in set.claims {
    every part in source.mentions { is_listed(orphans, set, part) }
  }
}

spec fn custody_on(set: ClaimSet, chain: [Size], watch: Watch, owner: Mention) -> Custody {
  set.state_after(chain, Custody {}, (custody, next) => custody.after(watch, next, owner))
    else Custody {}
}

spec fn can_follow_custody(set: ClaimSet, chain: [Size], watch: Watch, owner: Mention) -> Bool {
  set.state_after(chain, Custody {}, (custody, next) => custody.after(watch, next, owner))
    is not none
}

// What `Custody.after` works out.
spec fn Custody.comes_after(
  self,
  before: Custody,
  watch: Watch,
  next: Claim,
  owner: Mention,
) -> Bool {
  if next.place > owner.start { return @is_orphan == before.is_orphan }
  if next.end < owner.start {
    return not @is_orphan
      and scopes.is_advance(@scope, before.scope, watch, next, owner.start, Frozen.of(owner))
  }

  scope = before.scope else return @is_orphan
  view = scopes.reading(scope.sketches, watch, next.mentions)
  @is_orphan == (scopes.has_crowd(view, owner) or not scopes.is_resolved(view, owner))
}

// Whether the claim `home` introduces the part, and gives it this owner.
spec fn is_given(set: ClaimSet, home: Int, part: Mention, owner: Mention) -> Bool {
  0 <= home < set.claims.size
    and set.claims[home].mentions.has(part)
    and part.role.introduces
    and part.owner is some(given)
    and given.value == owner
}

proof fn owner_is_at_home(set: ClaimSet, home: Int, part: Mention, owner: Mention) {
  require is_given(set, home, part, owner)
  claim set.claims[home].place <= owner.start <= part.place <= set.claims[home].end
}

proof fn custody_keeps_scope(
  set: ClaimSet,
  chain: [Size],
  last: Int,
  watch: Watch,
  owner: Mention,
) {
  require set.is_chain_to(chain, last), set.claims[last].end < owner.start
  require watch.is_complete(set), is_watched(watch.mentions, owner)
  require can_follow_custody(set, chain, watch, owner)

  spec custody = custody_on(set, chain, watch, owner)
  claim not custody.is_orphan
  claim scopes.is_state_of(custody.scope, set, chain, watch, owner.start, Frozen.of(owner))

  start = chain[..chain.size - 1]
  before = custody_on(set, start, watch, owner)
  if chain.size > 1 {
    custody_keeps_scope(set, start, chain[chain.size - 2], watch, owner)
  }

  scopes.advance_is_right(
    custody.scope,
    before.scope,
    set,
    chain,
    last,
    watch,
    owner.start,
    Frozen.of(owner),
  )
}

proof fn custody_is_decided(
  set: ClaimSet,
  chain: [Size],
  home: Int,
  watch: Watch,
  part: Mention,
  owner: Mention,
) {
  require set.is_chain_to(chain, home), is_given(set, home, part, owner)
  require watch.is_complete(set), is_watched(watch.mentions, owner)
  require can_follow_custody(set, chain, watch, owner)
  claim custody_on(set, chain, watch, owner).is_orphan
    == (meaning(parts_on(set, chain), owner) is none)

  all = parts_on(set, chain)
  next = set.claims[home]
  start = chain[..chain.size - 1]
  before = custody_on(set, start, watch, owner)
  owner_is_at_home(set, home, part, owner)
  parts.chain_is_sound(set, chain, home)
  if chain.size > 1 {
    custody_keeps_scope(set, start, chain[chain.size - 2], watch, owner)
  }

  prove custody_on(set, chain, watch, owner).comes_after(before, watch, next, owner)
  if before.scope is some(scope) {
    scopes.chain_is_read(set, chain, home, watch)
    scopes.mention_is_resolved(
      scopes.view_on(set, chain, watch),
      set,
      watch,
      all,
      next.place,
      owner,
    )
  } else {
    parts.parts_are_added(parts_on(set, start), next.mentions)
    parts.crowd_stays(parts_on(set, start), all, owner)
  }

  if parts.is_crowded(all, owner) { parts.crowd_does_not_resolve(set, all, owner) }
}

proof fn custody_is_right(
  set: ClaimSet,
  chain: [Size],
  last: Int,
  home: Int,
  watch: Watch,
  part: Mention,
  owner: Mention,
) {
  require set.is_chain_to(chain, last), is_given(set, home, part, owner)
  require watch.is_complete(set), is_watched(watch.mentions, owner)
  require can_follow_custody(set, chain, watch, owner)
  claim custody_on(set, chain, watch, owner).is_orphan == lacks_owner(parts_on(set, chain), part)

  all = parts_on(set, chain)
  next = set.claims[last]
  start = chain[..chain.size - 1]
  owner_is_at_home(set, home, part, owner)
  parts.parts_are_added(parts_on(set, start), next.mentions)
  if last < home {
    parts.chain_is_sound(set, chain, last)
    custody_keeps_scope(set, chain, last, watch, owner)
  } else if last == home {
    custody_is_decided(set, chain, home, watch, part, owner)
    parts.owners_are_as_given(set, chain, last)
  } else {
    if chain.size > 1 {
      custody_is_right(set, start, chain[chain.size - 2], home, watch, part, owner)
    }

    before = custody_on(set, start, watch, owner)
    prove custody_on(set, chain, watch, owner).comes_after(before, watch, next, owner)
    prove not next.mentions.has(part)
    prove lacks_owner(all, part) == lacks_owner(parts_on(set, start), part)
  }
}

spec fn has_namesake(all: [Part], part: Mention) -> Bool {
  any other in all { is_namesake(other.mention, part) }
}

spec fn is_twin(other: Part, part: Mention, owner: Mention) -> Bool {
  is_namesake(other.mention, part)
    and (other.mention.owner is none or (other.owner is some(given) and suits(owner, given)))
}

spec fn seems_twin(view: [Sketch], other: Mention, part: Mention, owner: Mention) -> Bool {
  is_namesake(other, part)
    and (other.owner is not some(given) or scopes.is_meant(view, given, owner))
}

spec fn is_invention_named(other: Mention, owner: Mention) -> Bool {
  other.role == :invention and owner.owner is none and owner.points_to(other)
}

// What `Rivalry.after` works out.
spec fn Rivalry.comes_after(
  self,
  before: Rivalry,
  watch: Watch,
  next: Claim,
  part: Mention,
  owner: Mention,
) -> Bool {
  scopes.is_advance(@scope, before.scope, watch, next, owner.start, Frozen.of(owner))
    and @has_namesake
      == (before.has_namesake or any other in next.mentions { is_namesake(other, part) })
    and (@scope is none
      or (before.scope is some(scope)
        and @has_twin
          == (before.has_twin or any other in next.mentions {
            seems_twin(scopes.reading(scope.sketches, watch, next.mentions), other, part, owner)
          })
        and @is_owner_invention
          == (before.is_owner_invention
            or any other in next.mentions { is_invention_named(other, owner) })))
}

spec fn rivalry_on(
  set: ClaimSet,
  chain: [Size],
  watch: Watch,
  part: Mention,
  owner: Mention,
) -> Rivalry {
  set.state_after(chain, Rivalry {}, (state, next) => state.after(watch, next, part, owner))
    else Rivalry {}
}

spec fn can_follow_rivalry(
  set: ClaimSet,
  chain: [Size],
  watch: Watch,
  part: Mention,
  owner: Mention,
) -> Bool {
  set.state_after(chain, Rivalry {}, (state, next) => state.after(watch, next, part, owner))
    is not none
}

// Whether the watch has each owner among these mentions that could make a twin.
spec fn watches_twins(
  watch: Watch,
  set: ClaimSet,
  others: [Mention],
  part: Mention,
  owner: Mention,
) -> Bool {
  every other in others {
    not is_namesake(other, part)
      or other.owner is not some(given)
      or watch.has_if_shared(set, given, owner)
  }
}

spec fn watches_owners(watch: Watch, set: ClaimSet, part: Mention, owner: Mention) -> Bool {
  watch.is_complete(set)
    and is_watched(watch.mentions, owner)
    and every source in set.claims { watches_twins(watch, set, source.mentions, part, owner) }
}

proof fn twin_is_recognized(
  set: ClaimSet,
  chain: [Size],
  last: Int,
  watch: Watch,
  part: Mention,
  owner: Mention,
  other: Part,
) {
  require set.is_chain_to(chain, last), set.claims[last].place <= owner.start
  require watches_owners(watch, set, part, owner)
  require parts_on(set, chain).has(other), set.claims[last].mentions.has(other.mention)
  claim seems_twin(scopes.view_on(set, chain, watch), other.mention, part, owner)
    == is_twin(other, part, owner)

  all = parts_on(set, chain)
  next = set.claims[last]
  given = other.mention.owner else return
  if not is_namesake(other.mention, part) { return }
  prove watch.has_if_shared(set, given, owner) and next.mentions.has(given.value)
  parts.owners_are_as_given(set, chain, last)
  prove parts.is_owned_as_given(all, other)
  scopes.chain_is_read(set, chain, last, watch)
  scopes.mention_is_judged(scopes.view_on(set, chain, watch), set, watch, all, next, given, owner)
}

proof fn twins_are_recognized(
  set: ClaimSet,
  chain: [Size],
  last: Int,
  watch: Watch,
  part: Mention,
  owner: Mention,
) {
  require set.is_chain_to(chain, last), set.claims[last].place <= owner.start
  require watches_owners(watch, set, part, owner)
  claim (any other in parts_on(set, chain) { is_twin(other, part, owner) })
    == ((any other in parts_on(set, chain[..chain.size - 1]) { is_twin(other, part, owner) })
      or any other in set.claims[last].mentions {
        seems_twin(scopes.view_on(set, chain, watch), other, part, owner)
      })

  parts.parts_are_added(parts_on(set, chain[..chain.size - 1]), set.claims[last].mentions)
  prove every other in parts_on(set, chain) {
    if set.claims[last].mentions.has(other.mention) {
      seems_twin(scopes.view_on(set, chain, watch), other.mention, part, owner)
        == is_twin(other, part, owner)
    }
  } by {
    twin_is_recognized(set, chain, last, watch, part, owner, other)
  }
}

proof fn names_are_added(set: ClaimSet, chain: [Size], last: Int, part: Mention, owner: Mention) {
  require set.is_chain_to(chain, last)

  spec known = parts_on(set, chain[..chain.size - 1])
  claim has_namesake(parts_on(set, chain), part)
    == (has_namesake(known, part)
      or any other in set.claims[last].mentions { is_namesake(other, part) })
  claim (any other in parts_on(set, chain) { is_invention_named(other.mention, owner) })
    == ((any other in known { is_invention_named(other.mention, owner) })
      or any other in set.claims[last].mentions { is_invention_named(other, owner) })

  parts.parts_are_added(known, set.claims[last].mentions)
}

spec fn Rivalry.describes(self, all: [Part], part: Mention, owner: Mention) -> Bool {
  @has_namesake == has_namesake(all, part)
    and (@scope is none
      or (@has_twin == (any other in all { is_twin(other, part, owner) })
        and @is_owner_invention == any other in all { is_invention_named(other.mention, owner) }))
}

proof fn rivalry_reads_chain(
  set: ClaimSet,
  chain: [Size],
  last: Int,
  watch: Watch,
  part: Mention,
  owner: Mention,
) {
  require set.is_chain_to(chain, last), set.claims[last].place <= owner.start
  require watches_owners(watch, set, part, owner),
    can_follow_rivalry(set, chain, watch, part, owner)

  spec rivalry = rivalry_on(set, chain, watch, part, owner)
  claim scopes.is_state_of(rivalry.scope, set, chain, watch, owner.start, Frozen.of(owner))
  claim rivalry.describes(parts_on(set, chain), part, owner)

  start = chain[..chain.size - 1]
  before = rivalry_on(set, start, watch, part, owner)
  if chain.size > 1 {
    rivalry_reads_chain(set, start, chain[chain.size - 2], watch, part, owner)
  }

  scopes.advance_is_right(
    rivalry.scope,
    before.scope,
    set,
    chain,
    last,
    watch,
    owner.start,
    Frozen.of(owner),
  )
  names_are_added(set, chain, last, part, owner)
  twins_are_recognized(set, chain, last, watch, part, owner)
}

// Whether an earlier part of that name was given an owner that doesn't resolve.
spec fn follows_orphan(all: [Part], part: Mention) -> Bool {
  any other in all {
    is_namesake(other.mention, part) and other.mention.owner is not none and other.owner is none
  }
}

// Whether a finding of `is_found` is right, apart from a duplicate that follows an orphan.
spec fn is_judged(set: ClaimSet, chain: [Size], part: Mention, is_found: Bool) -> Bool {
  has_fault(set, chain, part) == (is_found or follows_orphan(parts_on(set, chain), part))
}

// A part is a duplicate only of a namesake, and always of one if either has no owner.
proof fn fault_is_known(set: ClaimSet, chain: [Size], last: Int, part: Mention) {
  require set.is_chain_to(chain, last), set.claims[last].mentions.has(part)

  spec all = parts_on(set, chain)
  claim if has_fault(set, chain, part) { has_namesake(all, part) }
  claim if part.role.introduces {
    meaning(all, part) is some(later)
      and all.has(later)
      and later.mention == part
      and has_fault(set, chain, part) == any earlier in all { duplicates(later, earlier) }
  }

  claim every other in all {
    if is_namesake(other.mention, part) and (other.owner is none or part.owner is none) {
      has_fault(set, chain, part)
    }
  }

  parts.chain_is_sound(set, chain, last)
  parts.parts_are_added(parts_on(set, chain[..chain.size - 1]), set.claims[last].mentions)
  prove every other in all { other.is_faithful() and other.mention.role.introduces }
  if part.role.introduces { parts.introduction_resolves(set, all, part) }
}

// The rule for a part whose owner resolves.
proof fn owned_part_is_judged(
  set: ClaimSet,
  all: [Part],
  later: Part,
  owner: Mention,
  meant: Part,
) {
  require parts.are_sound(set, all),
    all.has(later),
    meaning(all, owner) == meant,
    later.is_owned_by(meant)

  spec part = later.mention
  spec is_invention = any other in all { is_invention_named(other.mention, owner) }
  claim (any earlier in all { duplicates(later, earlier) })
    == (follows_orphan(all, part)
      or (has_namesake(all, part)
        and (is_invention or any other in all { is_twin(other, part, owner) })))

  parts.fitting_is_suiting(set, all, owner)
  prove meant.is_faithful() and meant.is_from(set) and suits(owner, meant)
  prove if meant.mention.role == :invention { meant.mention.owner is none and meant.owner is none }
}

proof fn rivalry_is_right(
  set: ClaimSet,
  chain: [Size],
  last: Int,
  watch: Watch,
  part: Mention,
  owner: Mention,
) {
  require set.is_chain_to(chain, last), is_given(set, last, part, owner)
  require watches_owners(watch, set, part, owner),
    can_follow_rivalry(set, chain, watch, part, owner)
  claim is_judged(set, chain, part, rivalry_on(set, chain, watch, part, owner).is_duplicate(owner))

  all = parts_on(set, chain)
  rivalry = rivalry_on(set, chain, watch, part, owner)
  rivalry_reads_chain(set, chain, last, watch, part, owner)
  parts.chain_is_sound(set, chain, last)
  if rivalry.scope is some(scope) {
    scopes.chain_is_read(set, chain, last, watch)
    scopes.mention_is_resolved(scope.sketches, set, watch, all, set.claims[last].place, owner)
  } else {
    parts.crowd_does_not_resolve(set, all, owner)
  }

  fault_is_known(set, chain, last, part)
  later = meaning(all, part) else return
  parts.owners_are_as_given(set, chain, last)
  if meaning(all, owner) is some(meant) { owned_part_is_judged(set, all, later, owner, meant) }
}

proof fn namesake_is_found(set: ClaimSet, chain: [Size], last: Int, part: Mention) {
  require set.is_chain_to(chain, last)
  claim set.state_after(chain, false, (is_found, next) => is_found or has_namesake_in(next, part))
    == has_namesake(parts_on(set, chain), part)

  if chain.size > 1 {
    namesake_is_found(set, chain[..chain.size - 1], chain[chain.size - 2], part)
  }

  names_are_added(set, chain, last, part, part)
}

// Whether the orphans have a chain of the claim `last` for a namesake of the part.
spec fn has_orphan(orphans: [Orphan], last: Int, part: Mention) -> Bool {
  any orphan in orphans {
    is_namesake(orphan.part, part) and orphan.chains.get(last) is some(some(_))
  }
}

proof fn orphan_is_listed(
  set: ClaimSet,
  chain: [Size],
  last: Int,
  orphans: List<Orphan>,
  part: Mention,
) {
  require set.is_chain_to(chain, last), set.claims[last].mentions.has(part)
  require are_orphans(orphans, set), follows_orphan(parts_on(set, chain), part)
  claim has_orphan(orphans, last, part)

  all = parts_on(set, chain)
  parts.chain_is_sound(set, chain, last)
  other = all.first_where(seen => {
    is_namesake(seen.mention, part) and seen.mention.owner is not none and seen.owner is none
  }) else return

  prove other.is_from(set) and is_listed(orphans, set, other.mention)
  orphan = orphans.first_where(listed => listed.part == other.mention) else return
  prove orphan.is_right_at(set, last) and lacks_owner(all, orphan.part)
}

proof fn namesake_is_in_text(set: ClaimSet, chain: [Size], last: Int, part: Mention) {
  require set.is_chain_to(chain, last), set.claims[last].mentions.has(part)
  require has_fault(set, chain, part)
  claim any next in set.claims { has_namesake_in(next, part) }

  parts.chain_is_sound(set, chain, last)
  other = parts_on(set, chain).first_where(seen => is_namesake(seen.mention, part)) else return
  prove other.is_from(set)
}

// Whether `found` is a chain on which the part is a duplicate, or else any such chain has an
// orphan.
spec fn is_rival_chain(found: Chain?, set: ClaimSet, last: Int, part: Mention) -> Bool {
  if found is some(chain) {
    return set.is_chain_to(chain, last) and has_fault(set, chain, part)
  }

  every chain: Chain {
    if set.is_chain_to(chain, last) and has_fault(set, chain, part) {
      follows_orphan(parts_on(set, chain), part)
    }
  }
}

proof fn orphans_are_duplicated(set: ClaimSet, last: Size, orphans: List<Orphan>, part: Mention) {
  require last < set.claims.size, set.claims[last].mentions.has(part), are_orphans(orphans, set)
  claim every orphan in orphans {
    last < orphan.chains.size
      and if is_namesake(orphan.part, part) and orphan.chains[last] is some(chain) {
        set.is_chain_to(chain, last) and has_fault(set, chain, part)
      }
  }

  claim every chain: Chain {
    if set.is_chain_to(chain, last) and follows_orphan(parts_on(set, chain), part) {
      has_orphan(orphans, last, part)
    }
  } by {
    orphan_is_listed(set, chain, last, orphans, part)
  }

  prove every orphan in orphans {
    if is_namesake(orphan.part, part) and orphan.chains[last] is some(chain) {
      has_fault(set, chain, part)
    }
  } by {
    if orphan.chains[last] is some(example) { fault_is_known(set, example, last, part) }
  }
}
