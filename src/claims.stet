// What a set of claims says, once it's been parsed.
import ./chains { Dependencies }
import ./tokens { Place }

// The words of a name, in lower case and with no article.
pub type Name = List<Text>

pub table Role | introduces: Bool {
  invention    | true   // "A bicycle", which opens an independent claim
  introduction | true   // "a wheel"
  preamble     | false  // "The bicycle", which opens a dependent claim
  reference    | false  // "the wheel"
}

// One place where a claim names a part.
pub data Mention { role: Role, name: Name, place: Place }

pub data Claim { number: Int, place: Place, mentions: List<Mention> }

pub type ClaimSet { pub readonly claims: List<Claim>, pub readonly dependencies: Dependencies }
  claim @claims.size == @dependencies.parents.size

pub fn ClaimSet.new() -> ClaimSet { ClaimSet { claims: [], dependencies: Dependencies() } }

// `parents` holds positions in `claims`, and not claim numbers.
pub fn ClaimSet.add(edit self, take added: Claim, take parents: List<Size>) {
  @dependencies.add(parents)
  @claims.push(added)
}
