// Runs every check on every claim.
import ./chains { ClaimSet }
import ./findings { Finding }
import ./limits
import ./references
import ./repeats

// Returns the findings in the order of the text.
pub fn check(set: ClaimSet) -> List<Finding> {
  // Each mention that doesn't fit exactly one part, on any chain, is reported.
  claim every at, checked in set.claims {
    every mention in checked.mentions { references.is_covered(set, at, mention, result) }
  }

  // Nobody is sent to look for a fault that isn't there.
  claim every finding in result {
    if finding.kind is :missing | :ambiguous | :duplicate {
      any at in 0..set.claims.size { references.is_real(set, at, finding) }
    }
  }

  var found = List<Finding>()
  for at in 0..set.claims.size {
    invariant every done in 0..at {
      every mention in set.claims[done].mentions {
        references.is_covered(set, done, mention, found)
      }
    }

    invariant every finding in found {
      if finding.kind is :missing | :ambiguous | :duplicate {
        any done in 0..set.claims.size { references.is_real(set, done, finding) }
      }
    }

    found.append(references.check(set, at))
    found.append(limits.check(set, at))
    found.append(repeats.check(set, at))
  }

  found.sort_by(finding => finding.place)
  found
}
