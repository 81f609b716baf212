// Works out which property each range is for, from the earlier facts about its part on one chain.
part proofs/properties

import ./claims { Fact, Measurement, Name, common_words, has_ending, shared_ending }

// A range that names none of its part's properties starts one of its own.
pub spec fn known_with(known: [Name], next: Measurement) -> [Name] {
  if any name in known { next.names(name) } { known } else { known + [next.property] }
}

// The properties that a part has, after these facts about it.
pub spec fn known_after(facts: [Fact]) -> [Name] {
  last = facts.last() else return []
  known = known_after(facts[..facts.size - 1])
  if last.statement is :measures(next) { known_with(known, next) } else { known }
}

pub spec fn names_several(next: Measurement, known: [Name]) -> Bool {
  any first in known {
    any second in known { first != second and next.names(first) and next.names(second) }
  }
}

// Whether a part's next range is for the property with this full name, which may be a new one.
pub spec fn is_for(next: Measurement, known: [Name], name: Name) -> Bool {
  (name == next.property or (known.has(name) and next.names(name)))
    and every other in known { other == name or not next.names(other) }
}

// Whether a fact that follows those in `earlier` could be about more than one property.
pub spec fn is_ambiguous(earlier: [Fact], fact: Fact) -> Bool {
  fact.statement is :measures(now) and names_several(now, known_after(earlier))
}

// Whether it's compared with the one at `at`. Only a range has a property that must agree.
pub spec fn is_compared(earlier: [Fact], at: Int, fact: Fact) -> Bool {
  :measures(now) = fact.statement else return true
  0 <= at < earlier.size
    and earlier[at].statement is :measures(before)
    and any name in known_after(earlier) {
      is_for(now, known_after(earlier), name) and is_for(before, known_after(earlier[..at]), name)
    }
}

// The properties so far that a range could be for. `nameless` is one whose name is no longer
// needed.
type Candidates = zero | one(Frozen<Name>) | nameless | several

// Follows the property that one range, the target, is for. It keeps no other property's name, so
// that chains merge. `shared_words` is the longest ending that any of those shares with the target.
pub type Focus { candidates: Candidates = :zero, shared_words: Size = 0 }

pub fn Focus.new() -> Focus { Focus {} }

pub fn Focus.is_ambiguous(self) -> Bool { @candidates is :several }

// Whether `next` fits all that the target does, as "the diameter" does for "the outer diameter".
pub fn is_short_for(next: Measurement, target: Measurement) -> Bool {
  next.is_definite and next.fits(target.property)
}

fn Focus.fits_candidate(self, target: Measurement, next: Measurement) -> Bool {
  match @candidates {
    :one(name) => next.fits(name)
    :nameless => is_short_for(next, target)
    :zero | :several => false
  }
}

// Whether the part's next range is for the target's property, if the target turns out to have one.
pub fn Focus.is_meant(self, target: Measurement, next: Measurement) -> Bool {
  if next.is_definite and next.property.size <= @shared_words { return false }
  target.fits(next.property) or @fits_candidate(target, next)
}

// Reads the part's next range. `is_needed` says whether a later range fits a name, and isn't short
// for the target. If none does, chains with an inner and with an outer diameter can merge.
pub fn Focus.after(
  take self,
  target: Measurement,
  next: Measurement,
  is_needed: fn(Name) -> Bool,
) -> Focus {
  if @candidates is :several { return self }
  if @fits_candidate(target, next) {
    is_done = @candidates is :one(name) and not is_short_for(next, target) and not is_needed(name)
    return if is_done { Focus { ..self, candidates: :nameless } } else { self }
  }

  if not @is_meant(target, next) {
    shared_words = max(@shared_words, shared_ending(target.property, next.property))
    return Focus { ..self, shared_words }
  }

  if @candidates is not :zero { return Focus { candidates: :several } }
  Focus {
    ..self,
    candidates: if is_needed(next.property) { :one(Frozen.of(next.property)) } else { :nameless },
  }
}

// A property, and the number of the claim that first named it.
pub data Property { name: Name, number: Int }

// Returns those of a part's properties that its next range could be for, after adding a new one to
// `known` if there are none.
pub fn resolve(edit known: List<Property>, next: Measurement, number: Int) -> List<Property> {
  if not known.any(property => next.fits(property.name)) {
    known.push(Property { name: next.property, number })
  }

  known.filter(property => next.fits(property.name))
}
