// Finds each "the" before a property that could mean several of its part's, on any chain.
// references.stet finds the ambiguous parts.
import ./chains { Chain, ClaimSet }
import ./claims { Fact, Measurement }
import ./findings { Finding, has_finding }
import ./properties { Property }
import ./trails

pub spec fn has_fault(set: ClaimSet, chain: [Size], fact: Fact) -> Bool {
  properties.is_ambiguous(trails.history(set, chain, fact), fact)
}

// Whether the fact's property is in `found`, if it's ambiguous on a chain of the claim `last`.
pub spec fn is_covered(set: ClaimSet, last: Int, fact: Fact, found: [Finding]) -> Bool {
  :measures(measurement) = fact.statement else return true
  has_finding(found, :ambiguous, measurement.place) or every chain: Chain {
    not set.is_chain_to(chain, last) or not has_fault(set, chain, fact)
  }
}

// Whether the finding names a chain of the claim `last`, on which a property there is ambiguous.
pub spec fn is_real(set: ClaimSet, last: Int, finding: Finding) -> Bool {
  0 <= last < set.claims.size
    and finding.kind == :ambiguous
    and set.is_chain_to(finding.chain, last)
    and any fact in set.claims[last].facts {
      fact.statement is :measures(measurement)
        and measurement.place == finding.place
        and has_fault(set, finding.chain, fact)
    }
}

pub fn check(set: ClaimSet, last: Size) -> List<Finding> {
  require last < set.claims.size
  claim every fact in set.claims[last].facts { is_covered(set, last, fact, result) }
  claim every finding in result { is_real(set, last, finding) }

  var found = List<Finding>()
  for done, fact in set.claims[last].facts {
    invariant every earlier in set.claims[last].facts[..done] {
      is_covered(set, last, earlier, found)
    }

    :measures(measurement) = fact.statement else continue
    chain = trails.find_ambiguous_chain(set, last, fact) else continue
    message = why_ambiguous(trails.facts_before(set, chain, fact), measurement)
    found.push(Finding { kind: :ambiguous, place: measurement.place, chain, message })
  }

  found
}

fn why_ambiguous(earlier: [(Fact, Int)], measurement: Measurement) -> Text {
  var known = List<Property>()
  for (fact, number) in earlier {
    if fact.statement is :measures(other) { _ = properties.resolve(edit known, other, number) }
  }

  candidates = known
    .filter(property => measurement.fits(property.name))
    .map(property => "the {property.name.join(" ")} of claim {property.number}")
  "\"the {measurement.property.join(" ")}\" could be {candidates.join(" or ")}"
}
