// Checks that each mention means exactly one part, on every chain of its claim.
import ./chains { Chain, ClaimSet }
import ./claims { Claim, Mention, introduces }
import ./findings { Finding, Kind, has_finding }
import ./parts

// A chain on which a mention fits no part, and one on which it fits more than one.
data Faults { missing: Chain?, ambiguous: Chain? }

// How many parts the mention fits on this chain. No other claim is looked at.
pub spec fn fitting(set: ClaimSet, chain: [Size], mention: Mention) -> Int {
  claim result >= 0

  last = chain.last() else return 0
  own = if last < set.claims.size {
    set.claims[last].mentions.count(other => mention.names(other))
  } else {
    0
  }

  fitting(set, chain[..chain.size - 1], mention) + own
}

// Whether the mention has this kind of fault on this chain.
pub spec fn has_fault(set: ClaimSet, chain: [Size], mention: Mention, kind: Kind) -> Bool {
  match kind {
    :missing => fitting(set, chain, mention) == 0
    :ambiguous => fitting(set, chain, mention) >= 2 and not mention.role.introduces
    :duplicate => fitting(set, chain, mention) >= 2 and mention.role.introduces
    else => false
  }
}

// Whether each fault that the mention has, on any chain of the claim `last`, is in `found`.
pub spec fn is_covered(set: ClaimSet, last: Int, mention: Mention, found: [Finding]) -> Bool {
  every chain: Chain {
    every kind: Kind {
      if set.is_chain_to(chain, last) and has_fault(set, chain, mention, kind) {
        has_finding(found, kind, mention.place)
      }
    }
  }
}

// Whether the finding names a chain of the claim `last`, on which a mention there has the fault.
pub spec fn is_real(set: ClaimSet, last: Int, finding: Finding) -> Bool {
  0 <= last < set.claims.size
    and set.is_chain_to(finding.chain, last)
    and any mention in set.claims[last].mentions {
      mention.place == finding.place and has_fault(set, finding.chain, mention, finding.kind)
    }
}

// Counting stops at two, so that the chains merge into three states at most.
type Tally = Int where 0 <= it <= 2

fn tally(mention: Mention, count: Tally, next: Claim) -> Tally {
  min(count + next.mentions.count(other => mention.fits(other)), 2)
}

proof fn tally_counts(set: ClaimSet, mention: Mention, chain: [Size], last: Int) {
  require set.is_chain_to(chain, last)
  claim set.state_after(chain, Tally(0), (count, next) => tally(mention, count, next))
    == min(fitting(set, chain, mention), 2)

  if chain.size > 1 {
    tally_counts(set, mention, chain[..chain.size - 1], chain[chain.size - 2])
  }
}

fn find_faults(set: ClaimSet, last: Size, mention: Mention) -> Faults {
  require last < set.claims.size

  // A mention that passes fits exactly one part, on every chain.
  claim every chain: Chain {
    if set.is_chain_to(chain, last) {
      (result.missing is not none or fitting(set, chain, mention) >= 1)
        and (result.ambiguous is not none or fitting(set, chain, mention) <= 1)
    }
  }

  // Nobody is sent to look for a fault that isn't there.
  claim if result.missing is some(chain) {
    set.is_chain_to(chain, last) and fitting(set, chain, mention) == 0
  }

  claim if result.ambiguous is some(chain) {
    set.is_chain_to(chain, last) and fitting(set, chain, mention) >= 2
  }

  outcomes = set.follow(last, Tally(0), (count, next) => tally(mention, count, next))
  prove every chain: Chain {
    if set.is_chain_to(chain, last) {
      set.state_after(chain, Tally(0), (count, next) => tally(mention, count, next))
        == min(fitting(set, chain, mention), 2)
    }
  } by {
    tally_counts(set, mention, chain, last)
  }

  Faults {
    missing: outcomes.first_where(outcome => outcome.state == 0)?.chain,
    ambiguous: outcomes.first_where(outcome => outcome.state == 2)?.chain,
  }
}

pub fn check(set: ClaimSet, last: Size) -> List<Finding> {
  require last < set.claims.size
  claim every mention in set.claims[last].mentions { is_covered(set, last, mention, result) }
  claim every finding in result { is_real(set, last, finding) }

  var found = List<Finding>()
  for done, mention in set.claims[last].mentions {
    invariant every earlier in set.claims[last].mentions[..done] {
      is_covered(set, last, earlier, found)
    }

    place = mention.place
    faults = find_faults(set, last, mention)
    if faults.missing is some(chain) {
      found.push(Finding {
        kind: :missing,
        place,
        chain,
        message: why_missing(set, chain, mention),
      })
    }

    if faults.ambiguous is some(chain) {
      kind: Kind = if mention.role.introduces { :duplicate } else { :ambiguous }
      found.push(Finding { kind, place, chain, message: why_ambiguous(set, chain, mention) })
    }
  }

  found
}

fn why_missing(set: ClaimSet, chain: [Size], mention: Mention) -> Text {
  name = mention.name.join(" ")
  if mention.role == :preamble {
    root = set.claims[chain[0]]
    return "claim {root.number} is for the {root.mentions[0].name.join(" ")}, not \"the {name}\""
  }

  last = chain[chain.size - 1]
  hint = if introduces(set.claims[last].mentions, mention.name) {
    " until later in this claim"
  } else if set.claims.first_where(other => introduces(other.mentions, mention.name))
      is some(other) {
    "; claim {other.number} has one, but isn't inherited"
  } else {
    ""
  }

  "\"the {name}\" has no introduction{hint}"
}

fn why_ambiguous(set: ClaimSet, chain: [Size], mention: Mention) -> Text {
  candidates = parts.gather(set, chain)
    .filter(part => mention.fits(part.mention))
    .map(part => part.citation(set))
  name = mention.name.join(" ")
  if mention.role.introduces {
    return "\"{name}\" is introduced again, after {candidates[0]}"
  }

  "\"the {name}\" could be {candidates.join(" or ")}"
}
