// Checks each range and material against the earlier ones for the same part, on every chain.
import ./chains { ClaimSet }
import ./claims { Fact, Statement }
import ./findings { Finding, Kind }
import ./materials
import ./quantities { Range }
import ./tokens { Place }
import ./trails

const conflicts = [Kind.contradictory, Kind.broader, Kind.incomparable]

// Two ranges in one claim may each give one end, so only an inherited range has to contain this
// one.
fn range_conflict(range: Range, earlier: Range, is_inherited: Bool) -> Kind? {
  // A range that passes lets in no value that the inherited one kept out.
  claim if is_inherited and result is none {
    range.dimension == earlier.dimension and every point: i128 {
      if range.interval.has(point) { earlier.interval.has(point) }
    }
  }

  claim if range.dimension == earlier.dimension {
    (result == :contradictory) == every point: i128 {
      not (range.interval.has(point) and earlier.interval.has(point))
    }
  }

  claim if result == :broader {
    any point: i128 {
      range.interval.has(point) and not earlier.interval.has(point)
    }
  }

  if range.dimension != earlier.dimension { return :incomparable }
  if range.interval.intersection(earlier.interval).is_empty() { return :contradictory }
  if is_inherited and not range.interval.is_within(earlier.interval) { :broader } else { none }
}

fn conflict(statement: Statement, earlier: Statement, is_inherited: Bool) -> Kind? {
  match statement {
    :measures(measurement) => {
      :measures(before) = earlier else return none
      if not measurement.has_property_of(before) { return none }
      range_conflict(measurement.range, before.range, is_inherited)
    }
    :made_of(choices) => {
      :made_of(allowed) = earlier else return none
      if not materials.overlap(choices, allowed) { return :contradictory }
      if materials.are_within(choices, allowed) { none } else { :broader }
    }
    :feature(_) => none
  }
}

pub fn check(set: ClaimSet, last: Size) -> List<Finding> {
  claim every finding in result { finding.kind is :contradictory | :broader | :incomparable }

  var found = List<Finding>()
  for fact in set.claims[last].facts {
    if fact.statement is :measures(measurement) and measurement.range.interval.is_empty() {
      message = "{topic(fact)}, {fact.wording}, allows no value"
      found.push(Finding { kind: :contradictory, place: fact.place, chain: [last], message })
    } else if fact.statement is not :feature(_) {
      found.append(conflicts.filter_map(kind => find_conflict(set, last, fact, kind)))
    }
  }

  found
}

fn find_conflict(set: ClaimSet, last: Size, fact: Fact, kind: Kind) -> Finding? {
  proved require last < set.claims.size and set.claims[last].facts.has(fact)

  start = set.claims[last].place
  chain = try trails.find_chain(set, last, fact, other => conflicts_as(kind, fact, other, start))
  (earlier, number) =
    trails.match_on(set, chain, fact, other => conflicts_as(kind, fact, other, start))
  verb = match kind {
    :broader => "reaches outside"
    :incomparable => "can't be compared with"
    else => "contradicts"
  }

  message = "{topic(fact)}, {fact.wording}, {verb} \"{earlier.wording}\" in claim {number}"
  Finding { kind, place: fact.place, chain, message }
}

// `start` is where the claim that states `fact` begins.
fn conflicts_as(kind: Kind, fact: Fact, other: Fact, start: Place) -> Bool {
  other.place < fact.place
    and conflict(fact.statement, other.statement, other.place < start) == kind
}

fn topic(fact: Fact) -> Text {
  aspect = fact.statement.aspect() else panic("only limits are reported")
  "the {aspect} of the {fact.parts[0].name.join(" ")}"
}
