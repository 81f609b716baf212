// Finds dependent claims that add nothing to one of their parents.
import ./chains { Chain, ClaimSet }
import ./claims { Fact, Statement }
import ./findings { Finding }
import ./intervals { Interval }
import ./materials
import ./trails

// A range's two ends may have been set by different claims, so each is looked for separately. Any
// other statement is the same at both.
pub type End = lower | upper

// Whether each value that's given is on the right side of this end of the wanted ones.
pub spec fn keeps_end(given: Interval, wanted: Interval, end: End) -> Bool {
  every point: i128 {
    not given.has(point) or any inside: i128 {
      wanted.has(inside) and if end == :lower { inside <= point } else { point <= inside }
    }
  }
}

// The rule for when an earlier statement about the same parts and property already says this. The
// claims use this, and the code uses `implies`.
pub spec fn settles(earlier: Statement, statement: Statement, end: End) -> Bool {
  match statement {
    :measures(wanted) => earlier is :measures(given)
      and given.range.dimension == wanted.range.dimension
      and keeps_end(given.range.interval, wanted.range.interval, end)
    :made_of(allowed) => earlier is :made_of(choices)
      and every choice in choices { materials.allows(allowed, choice) }
    :feature(words) => earlier is :feature(same) and same == words
  }
}

// Whether each chain of the claim `parent` already says this.
pub spec fn is_inherited(set: ClaimSet, parent: Int, fact: Fact, end: End) -> Bool {
  every chain: Chain {
    not set.is_chain_to(chain, parent)
      or trails.is_matched(set, chain, fact, other => settles(other.statement, fact.statement, end))
  }
}

// Whether the claim `last` brings no new part, and says only what it inherits from this parent.
pub spec fn adds_nothing(set: ClaimSet, last: Int, parent: Int) -> Bool {
  0 <= last < set.claims.size
    and (every mention in set.claims[last].mentions { not mention.role.introduces })
    and every fact in set.claims[last].facts {
      is_inherited(set, parent, fact, :lower) and is_inherited(set, parent, fact, :upper)
    }
}

// Whether the finding says that the claim `last` adds nothing to this parent.
pub spec fn is_about(set: ClaimSet, last: Int, parent: Int, finding: Finding) -> Bool {
  0 <= parent < last < set.claims.size
    and finding.kind == :redundant
    and finding.place == set.claims[last].place
    and finding.chain.size == 1
    and finding.chain[0] == last
    and finding.message == "it adds nothing to claim {set.claims[parent].number}"
}

pub spec fn is_covered(set: ClaimSet, last: Int, parent: Int, found: [Finding]) -> Bool {
  not adds_nothing(set, last, parent)
    or any finding in found { is_about(set, last, parent, finding) }
}

pub spec fn is_real(set: ClaimSet, last: Int, finding: Finding) -> Bool {
  0 <= last < set.claims.size and any parent in set.parents[last] {
    is_about(set, last, parent, finding) and adds_nothing(set, last, parent)
  }
}

// A range that's called a repeat lets through every value that the inherited ones do.
pub proof fn repeat_rules_nothing_out(wanted: Interval, first: Interval, second: Interval) {
  require keeps_end(first, wanted, :lower), keeps_end(second, wanted, :upper)
  claim every point: i128 {
    if first.has(point) and second.has(point) { wanted.has(point) }
  }
}

fn is_within_end(given: Interval, wanted: Interval, end: End) -> Bool {
  claim result == keeps_end(given, wanted, end)

  if wanted.is_empty() { return given.is_empty() }
  (lower, upper) = wanted.ends()
  given.is_within(if end == :lower { lower } else { upper })
}

fn implies(earlier: Statement, statement: Statement, end: End) -> Bool {
  claim result == settles(earlier, statement, end)

  match statement {
    :measures(wanted) => earlier is :measures(given)
      and given.range.dimension == wanted.range.dimension
      and is_within_end(given.range.interval, wanted.range.interval, end)
    :made_of(allowed) => earlier is :made_of(choices) and materials.are_within(choices, allowed)
    :feature(_) => earlier == statement
  }
}

// Drops each parent that has a chain on which nothing inherited implies this end of the fact.
fn retain_implying(edit parents: List<Size>, set: ClaimSet, last: Size, fact: Fact, end: End) {
  proved require last < set.claims.size
    and every parent in parents { set.parents[last].has(parent) }
  proved require set.claims[last].facts.has(fact)
  claim every parent: Size {
    parents.has(parent) == ((old parents).has(parent) and is_inherited(set, parent, fact, end))
  }

  parents = trails.always_matched(
    set,
    last,
    parents,
    fact,
    other => implies(other.statement, fact.statement, end),
  )
}

fn repeated_parents(set: ClaimSet, last: Size) -> List<Size> {
  require last < set.claims.size
  claim every parent: Size {
    result.has(parent) == (set.parents[last].has(parent) and adds_nothing(set, last, parent))
  }

  child = set.claims[last]
  if child.mentions.any(mention => mention.role.introduces) { return [] }

  var repeated = set.parents[last]
  for done, fact in child.facts {
    invariant every parent: Size {
      repeated.has(parent)
        == (set.parents[last].has(parent) and every earlier in child.facts[..done] {
          is_inherited(set, parent, earlier, :lower) and is_inherited(set, parent, earlier, :upper)
        })
    }

    retain_implying(edit repeated, set, last, fact, :lower)
    if fact.statement is :measures(_) and not repeated.is_empty() {
      retain_implying(edit repeated, set, last, fact, :upper)
    }

    if repeated.is_empty() { return [] }
  }

  repeated
}

pub fn check(set: ClaimSet, last: Size) -> List<Finding> {
  require last < set.claims.size
  claim every parent in set.parents[last] { is_covered(set, last, parent, result) }
  claim every finding in result { is_real(set, last, finding) }

  repeated_parents(set, last).map(parent => Finding {
    kind: :redundant,
    place: set.claims[last].place,
    chain: [last],
    message: "it adds nothing to claim {set.claims[parent].number}",
  })
}
