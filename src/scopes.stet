// Resolves the watched mentions along one chain.
//
// A scope keeps of each part only which of those mentions it suits, and forgets a mention once it
// has passed it. So chains merge unless a mention that's still to come can tell them apart.
import ./claims { Claim, Mention }
import ./tokens { Place }
import ./watches { Watch, stands_for }

// A part suits a mention if it has the name, and its owner suits any owner that's written. Only a
// part of the latest claim has a place.
data Sketch { place: Place?, suits: List<Frozen<Mention>> }

pub type Scope { sketches: List<Sketch> }

pub fn Scope.new() -> Scope { Scope { sketches: [] } }

fn Sketch.is_for(self, mention: Mention) -> Bool {
  is_later = @place is some(place) and place >= mention.start and not mention.role.introduces
  not is_later and @suits.any(watched => stands_for(watched, mention))
}

// How many parts suit a watched mention. Any more than two may be counted as two.
pub fn Scope.count(self, mention: Mention) -> Size {
  @sketches.count(sketch => sketch.is_for(mention))
}

pub fn Scope.does_owner_resolve(self, mention: Mention) -> Bool {
  mention.role.introduces or mention.owner is not some(owner) or @resolves(owner)
}

pub fn Scope.resolves(self, mention: Mention) -> Bool {
  @count(mention) == 1 and @does_owner_resolve(mention)
}

// Whether a watched mention can't resolve, whatever claims follow.
pub fn Scope.is_crowded(self, mention: Mention) -> Bool {
  @count(mention) >= 2
    or (not mention.role.introduces and mention.owner is some(owner) and @is_crowded(owner))
}

// Whether a mention in the latest claim means a part that suits the target, which is watched.
pub fn Scope.means(self, mention: Mention, target: Mention) -> Bool {
  if mention.role.introduces {
    return @sketches.any(sketch => sketch.place == mention.place and sketch.is_for(target))
  }

  @sketches.any(sketch => sketch.is_for(mention) and sketch.is_for(target)) and @resolves(mention)
}

fn Scope.would_suit(self, part: Mention, watched: Mention) -> Bool {
  if not watched.could_mean(part) { return false }
  if watched.role.introduces { return true }
  written = watched.owner else return true
  part.owner is some(given) and @means(given, written)
}

// Adds the parts that the next claim introduces.
pub fn Scope.read(edit self, watch: Watch, next: Claim) {
  for part in next.mentions {
    if not part.role.introduces { continue }
    suits = watch.mentions.filter(watched => @would_suit(part, watched))
    if not suits.is_empty() { @sketches.push(Sketch { place: part.place, suits }) }
  }
}

// Keeps just what the mentions after `end` need.
pub fn Scope.after(self, end: Place) -> Scope {
  var kept = Scope()
  for sketch in @sketches {
    suits = sketch.suits.filter(watched => watched.start > end)
    if suits.any(watched => kept.count(watched) < 2) {
      kept.sketches.push(Sketch { place: none, suits })
    }
  }

  kept
}

// Reads the next claim on the way to `target`. Returns none once `needed` can't resolve, so that
// all such chains merge.
pub fn advance(
  scope: Scope?,
  watch: Watch,
  next: Claim,
  target: Mention,
  needed: Frozen<Mention>?,
) -> Scope? {
  var here = try scope
  here.read(watch, next)
  if needed is some(mention) and here.is_crowded(mention) { return none }
  if next.end < target.start { here.after(next.end) } else { here }
}
