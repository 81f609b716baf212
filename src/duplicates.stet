// Finds each name that's introduced again, on any chain, unless owners tell the two parts apart.
import ./chains { Chain, ClaimSet }
import ./claims { Claim, Mention }
import ./findings { Finding, has_finding }
import ./parts { Part, parts_on }
import ./scopes { Scope }
import ./watches { Target, Watch }

// The rule for when a part is a duplicate of another. The claims use this, and no code does.
pub spec fn duplicates(later: Part, earlier: Part) -> Bool {
  are_told_apart = later.owner is some(second)
    and earlier.owner is some(first)
    and first != second
    and second.mention.role != :invention
  earlier.mention.place < later.mention.place
    and earlier.mention.name == later.mention.name
    and not are_told_apart
}

// Whether the part that the mention introduces is a duplicate of one on this chain.
pub spec fn has_fault(set: ClaimSet, chain: [Size], mention: Mention) -> Bool {
  any later in parts_on(set, chain) {
    later.mention == mention and any earlier in parts_on(set, chain) { duplicates(later, earlier) }
  }
}

// Whether the mention is in `found`, if it's a duplicate on a chain of the claim `last`.
pub spec fn is_covered(set: ClaimSet, last: Int, mention: Mention, found: [Finding]) -> Bool {
  has_finding(found, :duplicate, mention.place) or every chain: Chain {
    not set.is_chain_to(chain, last) or not has_fault(set, chain, mention)
  }
}

// Whether the finding names a chain of the claim `last`, on which a part there is a duplicate.
pub spec fn is_real(set: ClaimSet, last: Int, finding: Finding) -> Bool {
  0 <= last < set.claims.size
    and finding.kind == :duplicate
    and set.is_chain_to(finding.chain, last)
    and any mention in set.claims[last].mentions {
      mention.place == finding.place and has_fault(set, finding.chain, mention)
    }
}

fn is_namesake(earlier: Mention, later: Mention) -> Bool {
  earlier.role.introduces
    and later.role.introduces
    and earlier.place < later.place
    and earlier.name == later.name
}

// A part whose owner may not resolve. For each claim, `chains` has one on which it doesn't, if any.
data Orphan { part: Mention, chains: List<Chain?> }

// The scope is none once the owner is known to resolve or not.
data Custody { scope: Scope? = Scope(), is_orphan: Bool = false }

fn Custody.after(self, watch: Watch, next: Claim, owner: Mention) -> Custody {
  if next.place > owner.start { return Custody { scope: none, is_orphan: @is_orphan } }
  scope = scopes.advance(@scope, watch, next, owner, Frozen.of(owner))
  if next.end < owner.start { return Custody { scope } }
  Custody { scope: none, is_orphan: not (scope is some(here) and here.resolves(owner)) }
}

fn find_orphan(set: ClaimSet, part: Mention, owner: Mention) -> Orphan {
  var watch = Watch()
  watch.add(set, owner)
  table = set.follow_ancestry(
    set.claims.size - 1,
    List.filled_by(set.claims.size, at => Size(at)),
    Custody {},
    (custody, next) => custody.after(watch, next, owner),
  )
  chains = table.map(outcomes => outcomes.first_where(outcome => outcome.state.is_orphan)?.chain)
  Orphan { part, chains }
}

// Each part is followed on its own. Together, every combination of their owners would be a state.
fn find_orphans(set: ClaimSet) -> List<Orphan> {
  var orphans = List<Orphan>()
  for source in set.claims {
    for part in source.mentions {
      owner = part.owner else continue
      if not owner.role.introduces
          and set.claims.any(next => next.mentions.any(later => is_namesake(part, later))) {
        orphans.push(find_orphan(set, part, owner))
      }
    }
  }

  orphans
}

// What a chain has said so far of the parts with a later one's name. A twin is one that has the
// same owner, or is given none.
data Rivalry {
  scope: Scope? = Scope(),
  has_namesake: Bool = false,
  has_twin: Bool = false,
  is_owner_invention: Bool = false,
}

fn Rivalry.after(self, watch: Watch, next: Claim, part: Mention, owner: Mention) -> Rivalry {
  has_namesake = @has_namesake or next.mentions.any(other => is_namesake(other, part))
  var scope = @scope else return Rivalry { scope: none, has_namesake }
  scope.read(watch, next)
  if scope.is_crowded(owner) { return Rivalry { scope: none, has_namesake } }
  Rivalry {
    scope: if next.end < owner.start { scope.after(next.end) } else { scope },
    has_namesake,
    has_twin: @has_twin or next.mentions.any(other => {
      is_namesake(other, part) and (other.owner is not some(given) or scope.means(given, owner))
    }),
    is_owner_invention: @is_owner_invention or next.mentions.any(other => {
      other.role == :invention and owner.owner is none and owner.could_mean(other)
    }),
  }
}

fn Rivalry.is_duplicate(self, owner: Mention) -> Bool {
  is_owned = @scope is some(scope) and scope.resolves(owner) and not @is_owner_invention
  @has_namesake and (@has_twin or not is_owned)
}

fn watch_owners(set: ClaimSet, part: Mention, owner: Mention) -> Watch {
  var watch = Watch()
  watch.add(set, owner)
  target = Target(set, owner)
  for source in reverse set.claims {
    for other in source.mentions {
      given = other.owner else continue
      if is_namesake(other, part) and not given.role.introduces and target.could_be(given) {
        watch.add(set, given)
      }
    }
  }

  watch
}

// Returns a chain on which the part is a duplicate, unless that's only for being after an orphan.
fn find_rival_chain(set: ClaimSet, last: Size, part: Mention) -> Chain? {
  owner = part.owner else {
    outcomes = set.follow(
      last,
      false,
      (is_found, next) => is_found or next.mentions.any(other => is_namesake(other, part)),
    )
    return outcomes.first_where(outcome => outcome.state)?.chain
  }

  watch = watch_owners(set, part, owner)
  outcomes = set.follow(last, Rivalry {}, (state, next) => state.after(watch, next, part, owner))
  outcomes.first_where(outcome => outcome.state.is_duplicate(owner))?.chain
}

fn find_chain(set: ClaimSet, orphans: [Orphan], last: Size, part: Mention) -> Chain? {
  if not set.claims.any(next => next.mentions.any(other => is_namesake(other, part))) {
    return none
  }

  var found = List<Chain>()
  if find_rival_chain(set, last, part) is some(chain) { found.push(chain) }
  for orphan in orphans {
    if is_namesake(orphan.part, part) and orphan.chains[last] is some(chain) { found.push(chain) }
  }

  // Every check shows the chain with the earliest parents.
  found.min_by(chain => chain.reversed())
}

pub fn check(set: ClaimSet) -> List<Finding> {
  claim every at, source in set.claims {
    every mention in source.mentions { is_covered(set, at, mention, result) }
  }

  claim every finding in result {
    any at in 0..set.claims.size { is_real(set, at, finding) }
  }

  orphans = find_orphans(set)
  var found = List<Finding>()
  for last, source in set.claims {
    for part in source.mentions {
      chain = find_chain(set, orphans, last, part) else continue
      message = why_duplicate(set, chain, part)
      found.push(Finding { kind: :duplicate, place: part.place, chain, message })
    }
  }

  found
}

fn why_duplicate(set: ClaimSet, chain: [Size], mention: Mention) -> Text {
  all = parts.gather(set, chain)
  part = parts.resolve(all, mention) else panic("the chain ends at the part's claim")
  is_owned = part.owner is some(owner) and owner.mention.role != :invention
  earlier = all.first_where(other => {
    is_namesake(other.mention, mention)
      and (not is_owned or other.owner is none or other.owner == part.owner)
  }) else panic("the chain was chosen for having a duplicate")

  "\"{mention.name.join(" ")}\" is introduced again, after {earlier.citation(set)}"
}
