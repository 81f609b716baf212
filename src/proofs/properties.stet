// Proves that a Focus knows enough of a part's properties to tell which ranges are for the
// target's.
part of properties

spec fn is_only_candidate(target: Measurement, known: [Name], name: Name) -> Bool {
  known.has(name) and every other in known { target.names(other) == (other == name) }
}

spec fn Focus.has_candidates(self, target: Measurement, known: [Name]) -> Bool {
  match @candidates {
    :zero => every name in known { not target.names(name) }
    :one(name) => is_only_candidate(target, known, name.value)
    :nameless => any name in known { is_only_candidate(target, known, name) }
    :several => names_several(target, known)
  }
}

spec fn Focus.has_rivals(self, target: Measurement, known: [Name]) -> Bool {
  (every name in known {
    target.names(name) or common_words(target.property, name) <= @shared_words
  })
    and (@shared_words == 0 or any name in known {
      not target.names(name) and common_words(target.property, name) == @shared_words
    })
}

pub spec fn Focus.describes(self, target: Measurement, known: [Name]) -> Bool {
  @has_candidates(target, known) and (@candidates is :several or @has_rivals(target, known))
}

// Whether the focus still has its candidate's name, if that's needed.
pub spec fn Focus.remembers(
  self,
  target: Measurement,
  known: [Name],
  is_needed: fn(Name) -> Bool,
) -> Bool {
  @candidates is not :nameless
    or every name in known { not (target.names(name) and is_needed(name)) }
}

pub spec fn Focus.can_read(self, target: Measurement, known: [Name], next: Measurement) -> Bool {
  @describes(target, known)
    and (is_short_for(next, target) or @remembers(target, known, name => next.names(name)))
}

// Whether `next` is for a property that the target names.
pub spec fn is_for_candidate(target: Measurement, known: [Name], next: Measurement) -> Bool {
  any name in known_with(known, next) { target.names(name) and is_for(next, known, name) }
}

proof fn candidate_is_recognized(
  focus: Focus,
  target: Measurement,
  known: [Name],
  next: Measurement,
) {
  require focus.can_read(target, known, next), not focus.is_ambiguous()
  claim focus.fits_candidate(target, next)
    == any name in known { target.names(name) and next.names(name) }
}

// A range that fits a candidate fits a rival too, just when it's no longer than the shared words.
pub proof fn range_is_judged(focus: Focus, target: Measurement, known: [Name], next: Measurement) {
  require focus.can_read(target, known, next), not focus.is_ambiguous()
  claim focus.is_meant(target, next) == is_for_candidate(target, known, next)
}

pub proof fn focus_reads_range(
  focus: Focus,
  target: Measurement,
  known: [Name],
  next: Measurement,
  is_needed: fn(Name) -> Bool,
) {
  require focus.can_read(target, known, next)

  spec after = focus.after(target, next, is_needed)
  claim after.describes(target, known_with(known, next))
  claim if focus.remembers(target, known, is_needed) {
    after.remembers(target, known_with(known, next), is_needed)
  }

  if focus.is_ambiguous() { return }
  candidate_is_recognized(focus, target, known, next)
  if focus.fits_candidate(target, next) { return }
}

// A range whose last word differs from the target's can be skipped.
pub proof fn focus_skips_range(
  focus: Focus,
  target: Measurement,
  known: [Name],
  next: Measurement,
) {
  require focus.describes(target, known), common_words(target.property, next.property) == 0
  claim focus.describes(target, known_with(known, next))
  claim not target.names(next.property) and not is_for_candidate(target, known, next)
}

pub proof fn properties_are_kept(facts: [Fact], count: Int) {
  require 0 <= count <= facts.size
  claim every name in known_after(facts[..count]) { known_after(facts).has(name) }

  if count < facts.size { properties_are_kept(facts[..facts.size - 1], count) }
}

// Unless a range is ambiguous, it's compared with each that was for one of its candidates.
pub proof fn candidate_is_compared(earlier: [Fact], at: Int, fact: Fact, target: Measurement) {
  require 0 <= at < earlier.size, fact.statement == :measures(target)
  require not names_several(target, known_after(earlier))
  claim is_compared(earlier, at, fact)
    == (earlier[at].statement is :measures(next)
      and is_for_candidate(target, known_after(earlier[..at]), next))
}
