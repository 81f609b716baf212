// Chooses the mentions that a check has to follow, so that it can ignore every other part. A
// Scope resolves them on each chain. The top of checker.stet says how the pieces fit together.
part proofs/watches

import ./chains { ClaimSet }
import ./claims { Mention, ends_with }
import ./parts { Part, suits }

// Whether the words leave it open that two mentions are of one part.
pub fn could_coincide(left: Mention, right: Mention) -> Bool {
  claim result or every part: Part {
    not (part.is_faithful() and suits(left, part) and suits(right, part))
  }

  if left.role.introduces and right.role.introduces { return left.place == right.place }
  do_names_agree = if left.role.introduces {
    right.fits(left)
  } else if right.role.introduces {
    left.fits(right)
  } else {
    ends_with(left.name, right.name) or ends_with(right.name, left.name)
  }

  if not do_names_agree { return false }
  (some(first), some(second)) = (left.owner, right.owner) else return true
  could_coincide(first, second)
}

// A mention, and each introduction in the text that it could mean on some chain.
pub type Target { pub readonly mention: Mention, introductions: List<Mention> }

pub spec fn Target.is_complete(self, set: ClaimSet) -> Bool {
  every part: Part {
    if part.is_faithful() and part.is_from(set) and suits(@mention, part) {
      @introductions.has(part.mention)
    }
  }
}

// Whether some part of the text could suit both.
pub spec fn could_share(set: ClaimSet, left: Mention, right: Mention) -> Bool {
  opaque
  any part: Part {
    part.is_faithful() and part.is_from(set) and suits(left, part) and suits(right, part)
  }
}

pub fn Target.new(set: ClaimSet, mention: Mention) -> Target {
  claim result.mention == mention and result.is_complete(set)

  owner: Target? = if not mention.role.introduces and mention.owner is some(written) {
    Target(set, written)
  } else {
    none
  }

  var introductions = List<Mention>()
  for source in set.claims {
    for part in source.mentions {
      if part.role.introduces and mention.could_mean(part) and could_own(owner, part) {
        introductions.push(part)
      }
    }
  }

  Target { mention, introductions }
}

fn could_own(written: Target?, part: Mention) -> Bool {
  owner = written else return true
  part.owner is some(given) and owner.could_be(given)
}

// This is true if `other` means the target's part on any chain. It's false of "the red tip" and
// "the tip of the rod", if no rod has a red tip.
fn Target.could_be(self, other: Mention) -> Bool {
  claim every set: ClaimSet {
    if @is_complete(set) and could_share(set, other, @mention) { result }
  }

  could_coincide(other, @mention) and @introductions.any(part => could_coincide(other, part))
}

// Whether following the first mention is as good as following the second.
pub fn stands_for(watched: Mention, mention: Mention) -> Bool {
  claim result == covers(watched, mention)

  if watched.role != mention.role { return false }
  if mention.role.introduces { return watched == mention }
  if watched.start < mention.start or watched.name != mention.name { return false }
  match (watched.owner, mention.owner) {
    (some(first), some(second)) => stands_for(first, second)
    (none, none) => true
    else => false
  }
}

// The mentions to follow. With each comes all that it takes to tell which parts it fits.
pub type Watch { pub readonly mentions: List<Frozen<Mention>> }

pub fn Watch.new() -> Watch { Watch { mentions: [] } }

fn Watch.has(self, mention: Mention) -> Bool {
  @mentions.any(watched => stands_for(watched, mention))
}

// A later mention stands for earlier ones with the same words, so it pays to add it first.
pub fn Watch.add(edit self, set: ClaimSet, mention: Mention) {
  proved require @is_complete(set)
  claim @is_complete(set) and is_watched(@mentions, mention)
  claim @extends(old self)

  var done = @mentions.size
  @note(mention)
  while done < @mentions.size {
    invariant every at in 0..done { has_owners_of(@mentions, set, @mentions[at]) }

    next = copy @mentions[done]
    @note_owners(set, next)
    done += 1
  }
}

// Adds a reference, unless it can't mean the target's part.
pub fn Watch.add_if_shared(edit self, set: ClaimSet, mention: Mention, target: Target) {
  proved require @is_complete(set) and target.is_complete(set)
  claim @is_complete(set) and @extends(old self) and @has_if_shared(set, mention, target.mention)

  if not mention.role.introduces and target.could_be(mention) { @add(set, mention) }
}

fn Watch.note(edit self, mention: Mention) {
  claim is_watched(@mentions, mention) and @extends(old self)

  proof covers_itself(mention)
  if not @has(mention) { @mentions.push(Frozen.of(mention)) }
}

// Which parts "the tip of the rod" fits depends on "the rod", and on each owner that a tip is
// given.
fn Watch.note_owners(edit self, set: ClaimSet, mention: Mention) {
  claim has_owners_of(@mentions, set, mention) and @extends(old self)

  if mention.role.introduces { return }
  written = mention.owner else return
  @note(written)
  introductions = Target(set, mention).introductions
  for at, part in reverse introductions {
    invariant every done in introductions[at..] {
      done.owner is not some(given) or given.role.introduces or is_watched(@mentions, given)
    }

    if part.owner is some(given) and not given.role.introduces { @note(given) }
  }
}
