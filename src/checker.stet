// Runs every check on every claim.
import ./chains { ClaimSet }
import ./findings { Finding }
import ./limits
import ./references
import ./repeats

// Returns the findings in the order of the text.
pub fn check(set: ClaimSet) -> List<Finding> {
  var found = List<Finding>()
  for at in 0..set.claims.size {
    found.append(references.check(set, at))
    found.append(limits.check(set, at))
    found.append(repeats.check(set, at))
  }

  found.sort_by(finding => finding.place)
  found
}
