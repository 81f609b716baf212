// What the checks report.
import ./chains { Chain, ClaimSet }
import ./tokens { Place }

pub type Kind = missing | ambiguous | duplicate | contradictory | broader | incomparable | redundant

// `chain` is one chain that has the fault, and ends at the claim that's at fault. If the fault
// needs no example, it's just that claim.
pub data Finding { kind: Kind, place: Place, chain: Chain, message: Text }

pub spec fn has_finding(found: [Finding], kind: Kind, place: Place) -> Bool {
  any finding in found { finding.kind == kind and finding.place == place }
}

pub fn Finding.line(self, set: ClaimSet) -> Text {
  number = set.claims[@chain[@chain.size - 1]].number
  example = if @chain.size > 1 { " [chain {chain_text(set, @chain)}]" } else { "" }
  "{@place.line}:{@place.column}: claim {number}: {@kind.name}: {@message}{example}"
}

pub fn chain_text(set: ClaimSet, chain: [Size]) -> Text {
  chain.map(at => "{set.claims[at].number}").join(" > ")
}
