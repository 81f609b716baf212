// Resolves a Watch's mentions along one chain (see the top of checker.stet).
//
// A scope keeps of each part only which of those mentions it suits, and forgets a mention once it
// has passed it. So chains merge unless a mention that's still to come can tell them apart.
part proofs/scopes

import ./chains { ClaimSet }
import ./claims { Claim, Mention }
import ./parts { Part, are_sound, count_suiting, meaning, new_part, parts_after, parts_on, suits }
import ./tokens { Place }
import ./watches { Watch, covers, is_watched, stands_for }

// A part suits a mention if it has the name, and its owner suits any owner that's written. Only a
// part of the latest claim has a place.
pub type Sketch { place: Place?, suits: List<Frozen<Mention>> }

pub type Scope { pub readonly sketches: List<Sketch> }

pub fn Scope.new() -> Scope { Scope { sketches: [] } }

fn Sketch.is_for(self, mention: Mention) -> Bool {
  claim result == @answers(mention)

  is_later = @place is some(place) and place >= mention.start and not mention.role.introduces
  not is_later and @suits.any(watched => stands_for(watched, mention))
}

// How many parts suit a watched mention. Any more than two may be counted as two.
pub fn Scope.count(self, mention: Mention) -> Size {
  claim result == tally(@sketches, mention)

  @sketches.count(sketch => sketch.is_for(mention))
}

pub fn Scope.resolves(self, mention: Mention) -> Bool {
  claim result == is_resolved(@sketches, mention)

  @count(mention) == 1
    and (mention.role.introduces or mention.owner is not some(owner) or @resolves(owner))
}

// Whether a watched mention can't resolve, whatever claims follow.
pub fn Scope.is_crowded(self, mention: Mention) -> Bool {
  claim result == has_crowd(@sketches, mention)

  @count(mention) >= 2
    or (not mention.role.introduces and mention.owner is some(owner) and @is_crowded(owner))
}

// Whether a mention in the latest claim means a part that suits the target, which is watched.
pub fn Scope.means(self, mention: Mention, target: Mention) -> Bool {
  claim result == is_meant(@sketches, mention, target)

  if mention.role.introduces {
    return @sketches.any(sketch => sketch.place == mention.place and sketch.is_for(target))
  }

  @sketches.any(sketch => sketch.is_for(mention) and sketch.is_for(target)) and @resolves(mention)
}

fn Scope.would_suit(self, part: Mention, watched: Mention) -> Bool {
  claim result == seems_to_suit(@sketches, part, watched)

  if not watched.could_mean(part) { return false }
  if watched.role.introduces { return true }
  written = watched.owner else return true
  part.owner is some(given) and @means(given, written)
}

// Adds the parts that the next claim introduces.
pub fn Scope.read(edit self, watch: Watch, next: Claim) {
  claim @sketches == reading(old @sketches, watch, next.mentions)

  for part in next.mentions {
    if not part.role.introduces { continue }
    suited = watch.mentions.filter(watched => @would_suit(part, watched))
    if not suited.is_empty() { @sketches.push(Sketch { place: part.place, suits: suited }) }
  }
}

// Keeps just what the mentions after `end` need.
pub fn Scope.after(self, end: Place) -> Scope {
  claim result.sketches == kept_after(@sketches, end)

  var kept = Scope()
  for sketch in @sketches {
    suited = sketch.suits.filter(watched => watched.start > end)
    if suited.any(watched => kept.count(watched) < 2) {
      kept.sketches.push(Sketch { place: none, suits: suited })
    }
  }

  kept
}

// Reads the next claim on the way to `target`. Returns none once `needed` can't resolve, so that
// all such chains merge.
pub fn advance(
  scope: Scope?,
  watch: Watch,
  next: Claim,
  target: Mention,
  needed: Frozen<Mention>?,
) -> Scope? {
  claim is_advance(result, scope, watch, next, target.start, needed)

  var here = try scope
  here.read(watch, next)
  if needed is some(mention) and here.is_crowded(mention) { return none }
  if next.end < target.start { here.after(next.end) } else { here }
}
