// Finds dependent claims that add nothing to one of their parents.
import ./chains { ClaimSet }
import ./claims { Fact, Measurement, Statement }
import ./findings { Finding }
import ./materials
import ./quantities { Range }
import ./trails { Trail }

// A range's two ends may have been set by different claims, so each is looked for separately.
fn demands(statement: Statement) -> List<Statement> {
  :measures(measurement) = statement else return [statement]
  if measurement.range.interval.is_empty() { return [statement] }
  (lower, upper) = measurement.range.interval.ends()
  [lower, upper].map(interval => Statement.measures(Measurement {
    ..measurement,
    range: Range { ..measurement.range, interval },
  }))
}

fn implies(earlier: Statement, demand: Statement) -> Bool {
  match demand {
    :measures(wanted) => earlier is :measures(given)
      and (wanted.property == given.property
        or (wanted.is_definite and wanted.has_property_of(given)))
      and given.range.dimension == wanted.range.dimension
      and given.range.interval.is_within(wanted.range.interval)
    :made_of(allowed) => earlier is :made_of(choices) and materials.are_within(choices, allowed)
    :feature(_) => earlier == demand
  }
}

// Drops each parent that has a chain on which nothing inherited implies the demand.
fn retain_implying(
  edit parents: List<Size>,
  set: ClaimSet,
  last: Size,
  fact: Fact,
  demand: Statement,
) {
  table = set.follow_ancestry(
    last,
    Trail(fact),
    (trail, next) => trail.after(next, other => implies(other.statement, demand)),
  )
  parents.retain(parent => table[parent].all(outcome => outcome.state.has_match()))
}

pub fn check(set: ClaimSet, last: Size) -> List<Finding> {
  claim every finding in result { finding.kind == :redundant }

  child = set.claims[last]
  if child.mentions.any(mention => mention.role.introduces) { return [] }

  var repeated = set.parents[last]
  for fact in child.facts {
    for demand in demands(fact.statement) {
      retain_implying(edit repeated, set, last, fact, demand)
      if repeated.is_empty() { return [] }
    }
  }

  repeated.map(parent => Finding {
    kind: :redundant,
    place: child.place,
    chain: [last],
    message: "it adds nothing to claim {set.claims[parent].number}",
  })
}
