// Checks each range and material against the earlier ones for the same part, on every chain.
import ./chains { Chain, ClaimSet }
import ./claims { Fact, Statement }
import ./findings { Finding, Kind, has_finding }
import ./materials
import ./quantities { Range }
import ./tokens { Place }
import ./trails

const conflicts = [Kind.contradictory, Kind.broader, Kind.incomparable]

// The rule for what's wrong with a limit, given an earlier one on the same part and property. The
// claims use this, and the code uses `conflict`.
pub spec fn clash(statement: Statement, earlier: Statement, is_inherited: Bool) -> Kind? {
  if statement is :made_of(choices) and earlier is :made_of(allowed) {
    if not materials.can_both_be_met(choices, allowed) { return :contradictory }
    if any choice in choices { not materials.allows(allowed, choice) } { return :broader }
  }

  if statement is :measures(now) and earlier is :measures(before) {
    if now.range.dimension != before.range.dimension { return :incomparable }
    if not now.range.interval.meets(before.range.interval) { return :contradictory }
    if is_inherited and now.range.interval.reaches_outside(before.range.interval) {
      return :broader
    }
  }

  none
}

pub spec fn allows_no_value(fact: Fact) -> Bool {
  fact.statement is :measures(measurement)
    and every point: i128 { not measurement.range.interval.has(point) }
}

// Whether a fact in the claim `last` clashes in this way with an earlier one on this chain.
pub spec fn has_clash(set: ClaimSet, chain: [Size], last: Int, fact: Fact, kind: Kind) -> Bool {
  any at in chain {
    at < set.claims.size and any other in set.claims[at].facts {
      (at != last or other.place < fact.place)
        and clash(fact.statement, other.statement, at != last) == kind
        and trails.have_same_topic(set, chain, fact, other)
    }
  }
}

// Whether each fault that the fact has, on any chain of the claim `last`, is in `found`.
pub spec fn is_covered(set: ClaimSet, last: Int, fact: Fact, found: [Finding]) -> Bool {
  if allows_no_value(fact) { return has_finding(found, :contradictory, fact.place) }
  every chain: Chain {
    every kind: Kind {
      if set.is_chain_to(chain, last) and has_clash(set, chain, last, fact, kind) {
        has_finding(found, kind, fact.place)
      }
    }
  }
}

// Whether the finding is of a fault that the fact has, on the chain that it names if it needs one.
pub spec fn is_about(set: ClaimSet, last: Int, fact: Fact, finding: Finding) -> Bool {
  finding.place == fact.place
    and if allows_no_value(fact) {
      finding.kind == :contradictory and finding.chain.size == 1 and finding.chain[0] == last
    } else {
      set.is_chain_to(finding.chain, last)
        and has_clash(set, finding.chain, last, fact, finding.kind)
    }
}

pub spec fn is_real(set: ClaimSet, last: Int, finding: Finding) -> Bool {
  0 <= last < set.claims.size
    and any fact in set.claims[last].facts { is_about(set, last, fact, finding) }
}

// Two ranges in one claim may each give one end, so only an inherited range has to contain this
// one.
fn range_conflict(range: Range, earlier: Range, is_inherited: Bool) -> Kind? {
  // A range that passes lets in no value that the inherited one kept out.
  claim if is_inherited and result is none {
    range.dimension == earlier.dimension and every point: i128 {
      if range.interval.has(point) { earlier.interval.has(point) }
    }
  }

  claim if range.dimension == earlier.dimension {
    (result == :contradictory) == every point: i128 {
      not (range.interval.has(point) and earlier.interval.has(point))
    }
  }

  claim if result == :broader {
    any point: i128 {
      range.interval.has(point) and not earlier.interval.has(point)
    }
  }

  if range.dimension != earlier.dimension { return :incomparable }
  if range.interval.intersection(earlier.interval).is_empty() { return :contradictory }
  if is_inherited and not range.interval.is_within(earlier.interval) { :broader } else { none }
}

fn conflict(statement: Statement, earlier: Statement, is_inherited: Bool) -> Kind? {
  claim result == clash(statement, earlier, is_inherited)

  match statement {
    :measures(measurement) => {
      :measures(before) = earlier else return none
      range_conflict(measurement.range, before.range, is_inherited)
    }
    :made_of(choices) => {
      :made_of(allowed) = earlier else return none
      if not materials.overlap(choices, allowed) { return :contradictory }
      if materials.are_within(choices, allowed) { none } else { :broader }
    }
    :feature(_) => none
  }
}

pub fn check(set: ClaimSet, last: Size) -> List<Finding> {
  require last < set.claims.size
  claim every fact in set.claims[last].facts { is_covered(set, last, fact, result) }
  claim every finding in result { is_real(set, last, finding) }

  var found = List<Finding>()
  for fact in set.claims[last].facts { found.append(check_fact(set, last, fact)) }
  found
}

fn check_fact(set: ClaimSet, last: Size, fact: Fact) -> List<Finding> {
  proved require last < set.claims.size and set.claims[last].facts.has(fact)
  claim is_covered(set, last, fact, result)
  claim every finding in result { is_about(set, last, fact, finding) }

  if fact.statement is :feature(_) { return [] }
  if fact.statement is :measures(measurement) and measurement.range.interval.is_empty() {
    message = "{topic(fact)}, {fact.wording}, allows no value"
    return [Finding { kind: :contradictory, place: fact.place, chain: [last], message }]
  }

  conflicts.filter_map(kind => find_conflict(set, last, fact, kind))
}

fn find_conflict(set: ClaimSet, last: Size, fact: Fact, kind: Kind) -> Finding? {
  proved require last < set.claims.size and set.claims[last].facts.has(fact)
  claim if result is some(finding) {
    finding.kind == kind
      and finding.place == fact.place
      and set.is_chain_to(finding.chain, last)
      and has_clash(set, finding.chain, last, fact, kind)
  }

  claim every chain: Chain {
    if result is none and set.is_chain_to(chain, last) {
      not has_clash(set, chain, last, fact, kind)
    }
  }

  start = set.claims[last].place

  // On any chain, a fact is inherited just when it comes before this claim.
  prove every chain: Chain {
    if set.is_chain_to(chain, last) {
      trails.is_matched(set, chain, fact, other => conflicts_as(kind, fact, other, start))
        == has_clash(set, chain, last, fact, kind)
    }
  } by {
    places_tell_what_is_inherited(set, chain, last, fact, kind)
  }

  chain = try trails.find_chain(set, last, fact, other => conflicts_as(kind, fact, other, start))
  (earlier, number) =
    trails.match_on(set, chain, fact, other => conflicts_as(kind, fact, other, start))
  verb = match kind {
    :broader => "reaches outside"
    :incomparable => "can't be compared with"
    else => "contradicts"
  }

  message = "{topic(fact)}, {fact.wording}, {verb} \"{earlier.wording}\" in claim {number}"
  Finding { kind, place: fact.place, chain, message }
}

// `start` is where the claim that states `fact` begins.
fn conflicts_as(kind: Kind, fact: Fact, other: Fact, start: Place) -> Bool {
  other.place < fact.place
    and conflict(fact.statement, other.statement, other.place < start) == kind
}

proof fn places_tell_what_is_inherited(
  set: ClaimSet,
  chain: [Size],
  last: Int,
  fact: Fact,
  kind: Kind,
) {
  require set.is_chain_to(chain, last), set.claims[last].facts.has(fact)
  claim every at in chain {
    at < set.claims.size and every other in set.claims[at].facts {
      conflicts_as(kind, fact, other, set.claims[last].place)
        == ((at != last or other.place < fact.place)
          and clash(fact.statement, other.statement, at != last) == kind)
    }
  }

  chains.chain_is_in_set(set, chain, last)
}

fn topic(fact: Fact) -> Text {
  aspect = fact.statement.aspect() else panic("only limits are reported")
  "the {aspect} of the {fact.parts[0].wording()}"
}
