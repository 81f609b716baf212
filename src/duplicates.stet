// Finds each name that's introduced again, on any chain, unless owners tell the two parts apart.
//
// Whether a part has an owner depends on the chain, since the owner that it's given may not resolve
// there. Three searches cover the ways in which owners can fail to tell a part from an earlier one
// of the same name, its namesake:
// - The part is given no owner, so any namesake will do (`find_namesake_chain`).
// - It's given one, but that doesn't resolve or is the invention, or a namesake has the same owner
//   or is given none (`find_rival_chain`, whose state on each chain is a Rivalry).
// - A namesake is an Orphan, whose own owner doesn't resolve (`find_orphans`, whose state is a
//   Custody). That doesn't depend on the later part, so it's worked out once for the whole set.
//
// `find_chain` runs one of the first two, adds what the third found, and picks one chain to show.
part proofs/duplicates

import ./chains { Chain, ClaimSet }
import ./claims { Claim, Mention }
import ./findings { Finding, has_finding }
import ./parts { Part, meaning, parts_on, suits }
import ./scopes { Scope, Sketch }
import ./watches { Target, Watch, is_watched }

// The rule for when a part is a duplicate of another. The claims use this, and no code does.
pub spec fn duplicates(later: Part, earlier: Part) -> Bool {
  are_told_apart = later.owner is some(second)
    and earlier.owner is some(first)
    and first != second
    and second.mention.role != :invention
  earlier.mention.place < later.mention.place
    and earlier.mention.name == later.mention.name
    and not are_told_apart
}

// Whether the part that the mention introduces is a duplicate of one on this chain.
pub spec fn has_fault(set: ClaimSet, chain: [Size], mention: Mention) -> Bool {
  any later in parts_on(set, chain) {
    later.mention == mention and any earlier in parts_on(set, chain) { duplicates(later, earlier) }
  }
}

// Whether the mention is in `found`, if it's a duplicate on a chain of the claim `last`.
pub spec fn is_covered(set: ClaimSet, last: Int, mention: Mention, found: [Finding]) -> Bool {
  has_finding(found, :duplicate, mention.place) or every chain: Chain {
    not set.is_chain_to(chain, last) or not has_fault(set, chain, mention)
  }
}

// Whether the finding names a chain of the claim `last`, on which a part there is a duplicate.
pub spec fn is_real(set: ClaimSet, last: Int, finding: Finding) -> Bool {
  0 <= last < set.claims.size
    and finding.kind == :duplicate
    and set.is_chain_to(finding.chain, last)
    and any mention in set.claims[last].mentions {
      mention.place == finding.place and has_fault(set, finding.chain, mention)
    }
}

fn is_namesake(earlier: Mention, later: Mention) -> Bool {
  earlier.role.introduces
    and later.role.introduces
    and earlier.place < later.place
    and earlier.name == later.name
}

fn has_namesake_in(next: Claim, part: Mention) -> Bool {
  next.mentions.any(other => is_namesake(other, part))
}

// For each claim, `chains` has one on which the part's owner doesn't resolve, if there is one.
data Orphan { part: Mention, chains: List<Chain?> }

// Whether a part's owner resolves on a chain. The scope is none once the owner is known to resolve
// or not.
data Custody { scope: Scope? = Scope(), is_orphan: Bool = false }

fn Custody.after(self, watch: Watch, next: Claim, owner: Mention) -> Custody? {
  claim if result is some(custody) { custody.comes_after(self, watch, next, owner) }

  if next.place > owner.start { return Custody { scope: none, is_orphan: @is_orphan } }
  scope = scopes.advance(@scope, watch, next, owner, Frozen.of(owner))
  if next.end < owner.start { return Custody { scope } }
  Custody { scope: none, is_orphan: not (scope is some(here) and here.resolves(owner)) }
}

fn find_orphan(set: ClaimSet, home: Size, part: Mention, owner: Mention) -> Orphan {
  proved require is_given(set, home, part, owner)
  claim result.part == part and result.is_right(set)

  var watch = Watch()
  watch.add(set, owner)
  table = set.follow_ancestry(
    set.claims.size - 1,
    List.filled_by(set.claims.size, at => Size(at)),
    Custody {},
    (custody, next) => custody.after(watch, next, owner),
  )
  prove every last in 0..set.claims.size {
    every chain: Chain {
      if set.is_chain_to(chain, last) {
        custody_on(set, chain, watch, owner).is_orphan == lacks_owner(parts_on(set, chain), part)
      }
    }
  } by {
    custody_is_right(set, chain, last, home, watch, part, owner)
  }

  chains = table.map(outcomes => outcomes.first_where(outcome => outcome.state.is_orphan)?.chain)
  Orphan { part, chains }
}

// Each part is followed on its own. Together, every combination of their owners would be a state.
fn find_orphans(set: ClaimSet) -> List<Orphan> {
  claim are_orphans(result, set)

  var orphans = List<Orphan>()
  for home, source in set.claims {
    for part in source.mentions {
      owner = part.owner else continue
      if set.claims.any(next => next.mentions.any(later => is_namesake(part, later))) {
        orphans.push(find_orphan(set, home, part, owner))
      }
    }
  }

  orphans
}

// What a chain has said so far of the parts with a later one's name. A twin is one that has the
// same owner, or is given none.
data Rivalry {
  scope: Scope? = Scope(),
  has_namesake: Bool = false,
  has_twin: Bool = false,
  is_owner_invention: Bool = false,
}

fn Rivalry.after(self, watch: Watch, next: Claim, part: Mention, owner: Mention) -> Rivalry? {
  claim if result is some(rivalry) { rivalry.comes_after(self, watch, next, part, owner) }

  has_namesake = @has_namesake or has_namesake_in(next, part)
  var scope = @scope else return Rivalry { scope: none, has_namesake }
  scope.read(watch, next)
  if scope.is_crowded(owner) { return Rivalry { scope: none, has_namesake } }
  Rivalry {
    scope: if next.end < owner.start { scope.after(next.end) } else { scope },
    has_namesake,
    has_twin: @has_twin or next.mentions.any(other => {
      is_namesake(other, part) and (other.owner is not some(given) or scope.means(given, owner))
    }),
    is_owner_invention: @is_owner_invention or next.mentions.any(other => {
      other.role == :invention and owner.owner is none and owner.could_mean(other)
    }),
  }
}

fn Rivalry.is_duplicate(self, owner: Mention) -> Bool {
  is_owned = @scope is some(scope) and scope.resolves(owner) and not @is_owner_invention
  @has_namesake and (@has_twin or not is_owned)
}

fn watch_owners(set: ClaimSet, part: Mention, owner: Mention) -> Watch {
  claim watches_owners(result, set, part, owner)

  var watch = Watch()
  watch.add(set, owner)
  target = Target(set, owner)
  for source in reverse set.claims {
    spec before = watch
    for count, other in source.mentions {
      invariant watch.is_complete(set) and watch.extends(before)
      invariant watches_twins(watch, set, source.mentions[..count], part, owner)

      if is_namesake(other, part) and other.owner is some(given) {
        watch.add_if_shared(set, given, target)
      }
    }
  }

  watch
}

fn find_namesake_chain(set: ClaimSet, last: Size, part: Mention) -> Chain? {
  proved require last < set.claims.size
    and set.claims[last].mentions.has(part)
    and part.owner is none
  claim is_rival_chain(result, set, last, part)

  outcomes = set.follow(last, false, (is_found, next) => is_found or has_namesake_in(next, part))
  prove every chain: Chain {
    if set.is_chain_to(chain, last) {
      set.state_after(chain, false, (is_found, next) => is_found or has_namesake_in(next, part))
        == has_fault(set, chain, part)
    }
  } by {
    namesake_is_found(set, chain, last, part)
    fault_is_known(set, chain, last, part)
  }

  outcomes.first_where(outcome => outcome.state)?.chain
}

fn find_rival_chain(set: ClaimSet, last: Size, part: Mention, owner: Mention) -> Chain? {
  proved require is_given(set, last, part, owner)
  claim is_rival_chain(result, set, last, part)

  watch = watch_owners(set, part, owner)
  outcomes = set.follow(last, Rivalry {}, (state, next) => state.after(watch, next, part, owner))
  prove every chain: Chain {
    if set.is_chain_to(chain, last) {
      is_judged(set, chain, part, rivalry_on(set, chain, watch, part, owner).is_duplicate(owner))
    }
  } by {
    rivalry_is_right(set, chain, last, watch, part, owner)
  }

  outcomes.first_where(outcome => outcome.state.is_duplicate(owner))?.chain
}

// Returns a chain of the claim `last` on which the part is a duplicate.
fn find_chain(set: ClaimSet, orphans: List<Orphan>, last: Size, part: Mention) -> Chain? {
  proved require last < set.claims.size and set.claims[last].mentions.has(part)
  proved require are_orphans(orphans, set)
  claim if result is some(chain) { set.is_chain_to(chain, last) and has_fault(set, chain, part) }
  claim every chain: Chain {
    if result is none and set.is_chain_to(chain, last) { not has_fault(set, chain, part) }
  }

  if not set.claims.any(next => has_namesake_in(next, part)) {
    prove every chain: Chain {
      if set.is_chain_to(chain, last) { not has_fault(set, chain, part) }
    } by {
      if has_fault(set, chain, part) { namesake_is_in_text(set, chain, last, part) }
    }

    return none
  }

  var found = orphans.filter_map(orphan => {
    if is_namesake(orphan.part, part) { copy orphan.chains[last] } else { none }
  })

  proof orphans_are_duplicated(set, last, orphans, part)

  rival = if part.owner is some(owner) {
    find_rival_chain(set, last, part, owner)
  } else {
    find_namesake_chain(set, last, part)
  }

  if rival is some(chain) { found.push(chain) }

  // Every check shows the chain with the earliest parents.
  found.min_by(chain => chain.reversed())
}

pub fn check(set: ClaimSet) -> List<Finding> {
  claim every at, source in set.claims {
    every mention in source.mentions { is_covered(set, at, mention, result) }
  }

  claim every finding in result {
    any at in 0..set.claims.size { is_real(set, at, finding) }
  }

  orphans = find_orphans(set)
  var found = List<Finding>()
  for last in 0..set.claims.size { found.append(check_claim(set, orphans, last)) }

  found
}

fn check_claim(set: ClaimSet, orphans: List<Orphan>, last: Size) -> List<Finding> {
  proved require last < set.claims.size and are_orphans(orphans, set)
  claim every mention in set.claims[last].mentions { is_covered(set, last, mention, result) }
  claim every finding in result { is_real(set, last, finding) }

  var found = List<Finding>()
  for part in set.claims[last].mentions {
    chain = find_chain(set, orphans, last, part) else continue
    message = why_duplicate(set, chain, part)
    found.push(Finding { kind: :duplicate, place: part.place, chain, message })
  }

  found
}

fn why_duplicate(set: ClaimSet, chain: [Size], mention: Mention) -> Text {
  all = parts.gather(set, chain)
  part = parts.resolve(all, mention) else panic("the chain ends at the part's claim")
  is_owned = part.owner is some(owner) and owner.mention.role != :invention
  earlier = all.first_where(other => {
    is_namesake(other.mention, mention)
      and (not is_owned or other.owner is none or other.owner == part.owner)
  }) else panic("the chain was chosen for having a duplicate")

  "\"{mention.name.join(" ")}\" is introduced again, after {earlier.citation(set)}"
}
