// Runs every check on every claim.
//
// There can be too many chains to list, so a check asks one question at a time, such as what one
// reference means. `ClaimSet.follow` carries a small state for that question along the chains, and
// merges those that reach a claim in the same state. Three types keep the state small:
// - A Watch (watches.stet) is the mentions that the question depends on. It's chosen first, from
//   the whole text, and is the same on every chain.
// - A Scope (scopes.stet) is what one chain has introduced so far, as far as the watched mentions
//   can tell. It says whether they resolve. The checks of references and duplicates use it
//   directly.
// - A Trail (trails.stet) is a Scope, and what the chain has said so far about one fact's parts and
//   property. The checks of limits, repeats and ambiguous properties use that.
//
// parts.stet lists all the parts of a single chain. The rules are stated in those terms, and
// proofs/ shows that the small states give the same answers.
part proofs/checker

import ./ambiguous_properties
import ./chains { ClaimSet }
import ./claims { Fact, Measurement, Mention, has_ending }
import ./duplicates
import ./findings { Finding }
import ./limits
import ./parts { Part, have_same_parts, meaning, parts_on }
import ./properties
import ./references
import ./repeats
import ./trails

// Whether each fault in the claim `at` is in `found`.
spec fn is_covered(set: ClaimSet, at: Int, found: [Finding]) -> Bool {
  0 <= at < set.claims.size
    and (every mention in set.claims[at].mentions {
      references.is_covered(set, at, mention, found)
    })
    and (every mention in set.claims[at].mentions {
      duplicates.is_covered(set, at, mention, found)
    })
    and (every fact in set.claims[at].facts { limits.is_covered(set, at, fact, found) })
    and (every fact in set.claims[at].facts {
      ambiguous_properties.is_covered(set, at, fact, found)
    })
    and every parent in set.parents[at] { repeats.is_covered(set, at, parent, found) }
}

spec fn is_real(set: ClaimSet, finding: Finding) -> Bool {
  any at in 0..set.claims.size {
    references.is_real(set, at, finding)
      or duplicates.is_real(set, at, finding)
      or ambiguous_properties.is_real(set, at, finding)
      or limits.is_real(set, at, finding)
      or repeats.is_real(set, at, finding)
  }
}

// Returns the findings in the order of the text.
pub fn check(set: ClaimSet) -> List<Finding> {
  // Each reference that doesn't fit exactly one part is reported, and so is each duplicate, each
  // property that fits several and each limit that clashes with an earlier one, whichever chain
  // it's on, and each claim that adds nothing to a parent.
  claim every at in 0..set.claims.size { is_covered(set, at, result) }

  // Nobody is sent to look for a fault that isn't there.
  claim every finding in result { is_real(set, finding) }

  var found = duplicates.check(set)
  for at in 0..set.claims.size {
    invariant every done in 0..at { is_covered(set, done, found) }

    found.append(references.check(set, at))
    found.append(ambiguous_properties.check(set, at))
    found.append(limits.check(set, at))
    found.append(repeats.check(set, at))
  }

  found.sort_by(finding => finding.place)
  found
}
