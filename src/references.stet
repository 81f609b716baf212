// Checks that each reference means exactly one part, on every chain of its claim.
part proofs/references

import ./chains { Chain, ClaimSet }
import ./claims { Claim, Mention, introduces }
import ./findings { Finding, Kind, has_finding }
import ./parts { fitting, meaning, parts_on }
import ./scopes { Scope }
import ./watches { Watch }

// A chain on which a mention fits no part, and one on which it fits more than one.
data Faults { missing: Chain?, ambiguous: Chain? }

// Whether the mention has this kind of fault on this chain. If its owner doesn't resolve, only the
// owner has one.
pub spec fn has_fault(set: ClaimSet, chain: [Size], mention: Mention, kind: Kind) -> Bool {
  all = parts_on(set, chain)
  if mention.role.introduces { return false }
  if mention.owner is some(owner) and meaning(all, owner) is none { return false }
  match kind {
    :missing => fitting(all, mention).size == 0
    :ambiguous => fitting(all, mention).size >= 2
    else => false
  }
}

// Whether each fault that the mention has, on any chain of the claim `last`, is in `found`.
pub spec fn is_covered(set: ClaimSet, last: Int, mention: Mention, found: [Finding]) -> Bool {
  every chain: Chain {
    every kind: Kind {
      if set.is_chain_to(chain, last) and has_fault(set, chain, mention, kind) {
        has_finding(found, kind, mention.place)
      }
    }
  }
}

// Whether the finding names a chain of the claim `last`, on which a mention there has the fault.
pub spec fn is_real(set: ClaimSet, last: Int, finding: Finding) -> Bool {
  0 <= last < set.claims.size
    and set.is_chain_to(finding.chain, last)
    and any mention in set.claims[last].mentions {
      mention.place == finding.place and has_fault(set, finding.chain, mention, finding.kind)
    }
}

fn find_faults(set: ClaimSet, last: Size, mention: Mention) -> Faults {
  proved require last < set.claims.size and set.claims[last].mentions.has(mention)
  proved require not mention.role.introduces

  // A reference that passes has no fault, on any chain.
  claim every chain: Chain {
    if set.is_chain_to(chain, last) {
      (result.missing is not none or not has_fault(set, chain, mention, :missing))
        and (result.ambiguous is not none or not has_fault(set, chain, mention, :ambiguous))
    }
  }

  // Nobody is sent to look for a fault that isn't there.
  claim if result.missing is some(chain) {
    set.is_chain_to(chain, last) and has_fault(set, chain, mention, :missing)
  }

  claim if result.ambiguous is some(chain) {
    set.is_chain_to(chain, last) and has_fault(set, chain, mention, :ambiguous)
  }

  var watch = Watch()
  watch.add(set, mention)
  outcomes = set.follow(last, Lookup {}, (lookup, next) => lookup.after(watch, next, mention))
  prove every chain: Chain {
    if set.is_chain_to(chain, last) {
      every kind: Kind {
        (lookup_on(set, chain, watch, mention).fault(mention) == kind)
          == has_fault(set, chain, mention, kind)
      }
    }
  } by {
    fault_is_right(set, chain, last, watch, mention)
  }

  Faults {
    missing: outcomes.first_where(outcome => outcome.state.fault(mention) == :missing)?.chain,
    ambiguous: outcomes.first_where(outcome => outcome.state.fault(mention) == :ambiguous)?.chain,
  }
}

// The scope is none once the reference's owner is sure not to resolve.
data Lookup { scope: Scope? = Scope() }

fn Lookup.after(self, watch: Watch, next: Claim, mention: Mention) -> Lookup? {
  Lookup { scope: scopes.advance(@scope, watch, next, mention, mention.owner) }
}

fn Lookup.fault(self, mention: Mention) -> Kind? {
  scope = try @scope
  if mention.owner is some(owner) and not scope.resolves(owner) { return none }
  match scope.count(mention) {
    0 => :missing
    1 => none
    else => :ambiguous
  }
}

pub fn check(set: ClaimSet, last: Size) -> List<Finding> {
  require last < set.claims.size
  claim every mention in set.claims[last].mentions { is_covered(set, last, mention, result) }
  claim every finding in result { is_real(set, last, finding) }

  var found = List<Finding>()
  for done, mention in set.claims[last].mentions {
    invariant every earlier in set.claims[last].mentions[..done] {
      is_covered(set, last, earlier, found)
    }

    if mention.role.introduces { continue }
    place = mention.place
    faults = find_faults(set, last, mention)
    if faults.missing is some(chain) {
      found.push(Finding {
        kind: :missing,
        place,
        chain,
        message: why_missing(set, chain, mention),
      })
    }

    if faults.ambiguous is some(chain) {
      message = why_ambiguous(set, chain, mention)
      found.push(Finding { kind: :ambiguous, place, chain, message })
    }
  }

  found
}

fn why_missing(set: ClaimSet, chain: [Size], mention: Mention) -> Text {
  name = mention.wording()
  if mention.role == :preamble {
    root = set.claims[chain[0]]
    return "claim {root.number} is for the {root.mentions[0].name.join(" ")}, not \"the {name}\""
  }

  last = chain[chain.size - 1]
  hint = if mention.owner is not none {
    ""
  } else if introduces(set.claims[last].mentions, mention.name) {
    " until later in this claim"
  } else if set.claims.first_where(other => introduces(other.mentions, mention.name))
      is some(other) {
    "; claim {other.number} has one, but isn't inherited"
  } else {
    ""
  }

  "\"the {name}\" has no introduction{hint}"
}

fn why_ambiguous(set: ClaimSet, chain: [Size], mention: Mention) -> Text {
  candidates = parts.find(parts.gather(set, chain), mention).map(part => part.citation(set))
  "\"the {mention.wording()}\" could be {candidates.join(" or ")}"
}
