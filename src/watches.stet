// Chooses the mentions that a check has to follow, so that it can ignore every other part.
import ./chains { ClaimSet }
import ./claims { Mention, ends_with }

// Whether the words leave it open that two mentions are of one part.
pub fn could_coincide(left: Mention, right: Mention) -> Bool {
  if left.role.introduces and right.role.introduces { return left.place == right.place }
  do_names_agree = if left.role.introduces {
    right.fits(left)
  } else if right.role.introduces {
    left.fits(right)
  } else {
    ends_with(left.name, right.name) or ends_with(right.name, left.name)
  }

  if not do_names_agree { return false }
  (some(first), some(second)) = (left.owner, right.owner) else return true
  could_coincide(first, second)
}

// A mention, and each introduction in the text that it could mean on some chain.
pub type Target { mention: Mention, introductions: List<Mention> }

pub fn Target.new(set: ClaimSet, mention: Mention) -> Target {
  owner: Target? = if not mention.role.introduces and mention.owner is some(written) {
    Target(set, written)
  } else {
    none
  }

  var introductions = List<Mention>()
  for source in set.claims {
    for part in source.mentions {
      if part.role.introduces and mention.could_mean(part) and could_own(owner, part) {
        introductions.push(part)
      }
    }
  }

  Target { mention, introductions }
}

fn could_own(written: Target?, part: Mention) -> Bool {
  owner = written else return true
  part.owner is some(given) and owner.could_be(given)
}

// This is true if `other` means the target's part on any chain. It's false of "the red tip" and
// "the tip of the rod", if no rod has a red tip.
pub fn Target.could_be(self, other: Mention) -> Bool {
  could_coincide(other, @mention) and @introductions.any(part => could_coincide(other, part))
}

// Whether following the first mention is as good as following the second.
pub fn stands_for(watched: Mention, mention: Mention) -> Bool {
  if watched.role != mention.role { return false }
  if mention.role.introduces { return watched.place == mention.place }
  if watched.start < mention.start or watched.name != mention.name { return false }
  match (watched.owner, mention.owner) {
    (some(first), some(second)) => stands_for(first, second)
    (none, none) => true
    else => false
  }
}

// The mentions to follow. With each comes all that it takes to tell which parts it fits.
pub type Watch { pub readonly mentions: List<Frozen<Mention>> }

pub fn Watch.new() -> Watch { Watch { mentions: [] } }

pub fn Watch.has(self, mention: Mention) -> Bool {
  @mentions.any(watched => stands_for(watched, mention))
}

// A later mention stands for earlier ones with the same words, so it pays to add it first.
pub fn Watch.add(edit self, set: ClaimSet, mention: Mention) {
  var done = @mentions.size
  @note(mention)
  while done < @mentions.size {
    next = copy @mentions[done]
    @note_owners(set, next)
    done += 1
  }
}

fn Watch.note(edit self, mention: Mention) {
  if not @has(mention) { @mentions.push(Frozen.of(mention)) }
}

// Which parts "the tip of the rod" fits depends on "the rod", and on each owner that a tip is
// given.
fn Watch.note_owners(edit self, set: ClaimSet, mention: Mention) {
  if mention.role.introduces { return }
  written = mention.owner else return
  @note(written)
  for part in reverse Target(set, mention).introductions {
    if part.owner is some(given) and not given.role.introduces { @note(given) }
  }
}
