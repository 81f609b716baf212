// Proves that a Focus knows enough of a part's properties to tell which ranges are for the
// target's.
part of properties

spec fn is_only_candidate(target: Measurement, known: [Name], name: Name) -> Bool {
  known.has(name) and every other in known { target.names(other) == (other == name) }
}

spec fn Focus.has_candidates(self, target: Measurement, known: [Name]) -> Bool {
  match @candidates {
    :zero => every name in known { not target.names(name) }
    :one(name) => is_only_candidate(target, known, name.value)
    :nameless => any name in known { is_only_candidate(target, known, name) }
    :several => names_several(target, known)
  }
}

spec fn Focus.has_rivals(self, target: Measurement, known: [Name]) -> Bool {
  (every name in known {
    target.names(name) or common_words(target.property, name) <= @shared_words
  })
    and (@shared_words == 0 or any name in known {
      not target.names(name) and common_words(target.property, name) == @shared_words
    })
}

pub spec fn Focus.describes(self, target: Measurement, known: [Name]) -> Bool {
  @has_candidates(target, known) and (@candidates is :several or @has_rivals(target, known))
}

// Whether the focus still has its candidate's name, if that's needed.
pub spec fn Focus.remembers(
  self,
  target: Measurement,
  known: [Name],
  is_needed: fn(Name) -> Bool,
) -> Bool {
  @candidates is not :nameless
    or every name in known { not (target.names(name) and is_needed(name)) }
}

pub spec fn Focus.can_read(self, target: Measurement, known: [Name], next: Measurement) -> Bool {
  @describes(target, known)
    and (is_short_for(next, target) or @remembers(target, known, name => next.names(name)))
}

// Whether `next` is for a property that the target names.
pub spec fn is_for_candidate(target: Measurement, known: [Name], next: Measurement) -> Bool {
  any name in known_with(known, next) { target.names(name) and is_for(next, known, name) }
}

// Two endings of one name are both endings of the longer.
proof fn ending_is_shared(target: Measurement, next: Measurement, name: Name) {
  claim if has_ending(target.property, next.property) {
    has_ending(name, next.property) == (common_words(target.property, name) >= next.property.size)
  }

  claim if has_ending(name, target.property) and has_ending(name, next.property) {
    if next.property.size <= target.property.size {
      has_ending(target.property, next.property)
    } else {
      has_ending(next.property, target.property)
    }
  }

  claim if has_ending(next.property, target.property) and has_ending(name, next.property) {
    has_ending(name, target.property)
  }

  claim if has_ending(target.property, next.property) and has_ending(name, target.property) {
    has_ending(name, next.property)
  }
}

// A range that fits a candidate fits a rival too, just when it's no longer than the shared words.
proof fn rivals_are_known(
  focus: Focus,
  target: Measurement,
  known: [Name],
  next: Measurement,
  candidate: Name,
) {
  require focus.has_rivals(target, known), target.names(candidate), next.names(candidate)
  claim (next.is_definite and next.property.size <= focus.shared_words)
    == any name in known { next.names(name) and not target.names(name) }

  ending_is_shared(target, next, candidate)
  prove every name in known {
    target.names(name)
      or next.names(name)
        == (next.is_definite and next.property.size <= common_words(target.property, name))
  } by {
    ending_is_shared(target, next, name)
  }
}

proof fn candidate_is_recognized(
  focus: Focus,
  target: Measurement,
  known: [Name],
  next: Measurement,
) {
  require focus.can_read(target, known, next), not focus.is_ambiguous()
  claim focus.fits_candidate(target, next)
    == any name in known { target.names(name) and next.names(name) }

  prove every name in known {
    if is_short_for(next, target) and target.names(name) { next.names(name) }
  } by {
    ending_is_shared(target, next, name)
  }
}

pub proof fn range_is_judged(focus: Focus, target: Measurement, known: [Name], next: Measurement) {
  require focus.can_read(target, known, next), not focus.is_ambiguous()
  claim focus.is_meant(target, next) == is_for_candidate(target, known, next)

  candidate_is_recognized(focus, target, known, next)
  if known.first_where(name => target.names(name) and next.names(name)) is some(candidate) {
    rivals_are_known(focus, target, known, next, candidate)
    prove focus.is_meant(target, next) == is_for(next, known, candidate)
  } else if target.names(next.property) {
    rivals_are_known(focus, target, known, next, next.property)
    prove focus.is_meant(target, next) == is_for(next, known, next.property)
  }
}

proof fn ending_shares_no_more(left: Name, right: Name, ending: Name) {
  require has_ending(right, ending)
  claim common_words(left, ending) <= common_words(left, right)
}

pub proof fn focus_reads_range(
  focus: Focus,
  target: Measurement,
  known: [Name],
  next: Measurement,
  is_needed: fn(Name) -> Bool,
) {
  require focus.can_read(target, known, next)

  spec after = focus.after(target, next, is_needed)
  claim after.describes(target, known_with(known, next))
  claim if focus.remembers(target, known, is_needed) {
    after.remembers(target, known_with(known, next), is_needed)
  }

  if focus.is_ambiguous() { return }
  candidate_is_recognized(focus, target, known, next)
  if focus.fits_candidate(target, next) { return }
  if target.names(next.property) { rivals_are_known(focus, target, known, next, next.property) }
  if known.first_where(name => next.names(name)) is some(rival) {
    ending_shares_no_more(target.property, rival, next.property)
    prove after == focus
  } else {
    prove known_with(known, next) == known + [next.property]
    prove after.has_candidates(target, known + [next.property])
  }
}

// A range whose last word differs from the target's can be skipped.
pub proof fn focus_skips_range(
  focus: Focus,
  target: Measurement,
  known: [Name],
  next: Measurement,
) {
  require focus.describes(target, known), common_words(target.property, next.property) == 0
  claim focus.describes(target, known_with(known, next))
  claim not target.names(next.property) and not is_for_candidate(target, known, next)

  prove every name in known_with(known, next) { not (target.names(name) and next.names(name)) } by {
    ending_is_shared(target, next, name)
  }
}

pub proof fn focus_is_ambiguous(focus: Focus, target: Measurement, known: [Name]) {
  require focus.describes(target, known)
  claim focus.is_ambiguous() == names_several(target, known)
}

pub proof fn properties_are_kept(facts: [Fact], count: Int) {
  require 0 <= count <= facts.size
  claim every name in known_after(facts[..count]) { known_after(facts).has(name) }

  if count < facts.size { properties_are_kept(facts[..facts.size - 1], count) }
}

// Unless a range is ambiguous, it's compared with each that was for one of its candidates.
pub proof fn candidate_is_compared(earlier: [Fact], at: Int, fact: Fact, target: Measurement) {
  require 0 <= at < earlier.size, fact.statement == :measures(target)
  require not names_several(target, known_after(earlier))
  claim is_compared(earlier, at, fact)
    == (earlier[at].statement is :measures(next)
      and is_for_candidate(target, known_after(earlier[..at]), next))

  :measures(next) = earlier[at].statement else return
  properties_are_kept(earlier, at + 1)
  prove known_after(earlier[..at + 1]) == known_with(known_after(earlier[..at]), next)
}
