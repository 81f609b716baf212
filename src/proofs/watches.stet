// Proves that a watched mention can stand for others, and says when a watch is complete.
part of watches

// What `stands_for` works out.
pub spec fn covers(watched: Mention, mention: Mention) -> Bool {
  if watched.role != mention.role { return false }
  if mention.role.introduces { return watched == mention }
  if watched.start < mention.start or watched.name != mention.name { return false }
  first = watched.owner else return mention.owner is none
  mention.owner is some(second) and covers(first, second)
}

pub proof fn covers_itself(mention: Mention) {
  claim covers(mention, mention)

  if mention.owner is some(owner) { covers_itself(owner) }
}

pub proof fn covers_in_turn(first: Mention, second: Mention, third: Mention) {
  require covers(first, second), covers(second, third)
  claim covers(first, third)

  if not first.role.introduces
      and first.owner is some(one)
      and second.owner is some(two)
      and third.owner is some(three) {
    covers_in_turn(one, two, three)
  }
}

// The two differ only in which parts come before them.
pub proof fn cover_suits_alike(watched: Mention, mention: Mention, part: Part) {
  require covers(watched, mention), part.is_faithful()
  claim suits(mention, part)
    == (suits(watched, part) and (mention.role.introduces or part.mention.place < mention.start))

  if not mention.role.introduces
      and watched.owner is some(first)
      and mention.owner is some(second)
      and part.owner is some(owner) {
    cover_suits_alike(first, second, owner)
  }
}

pub spec fn is_watched(mentions: [Frozen<Mention>], mention: Mention) -> Bool {
  any watched in mentions { covers(watched, mention) }
}

// Whether the mention's written owner is watched, and so is that of each part that could suit it.
pub spec fn has_owners_of(mentions: [Frozen<Mention>], set: ClaimSet, mention: Mention) -> Bool {
  if mention.role.introduces or mention.owner is not some(written) { return true }
  is_watched(mentions, written) and every part: Part {
    if part.is_faithful() and part.is_from(set) and suits(mention, part) {
      part.mention.owner is some(given) and (given.role.introduces or is_watched(mentions, given))
    }
  }
}

pub spec fn Watch.is_complete(self, set: ClaimSet) -> Bool {
  every watched in @mentions { has_owners_of(@mentions, set, watched) }
}

// Whether it still watches all that an earlier one did.
pub spec fn Watch.extends(self, earlier: Watch) -> Bool {
  claim if result {
    every mention: Mention {
      if is_watched(earlier.mentions, mention) { is_watched(@mentions, mention) }
    }
  }

  earlier.mentions.is_prefix_of(@mentions)
}

// An introduction needn't be watched, since it only ever means its own part.
pub spec fn Watch.has_if_shared(self, set: ClaimSet, mention: Mention, target: Mention) -> Bool {
  mention.role.introduces or is_watched(@mentions, mention) or not could_share(set, mention, target)
}

pub proof fn owner_is_watched(watch: Watch, set: ClaimSet, mention: Mention) {
  require watch.is_complete(set), is_watched(watch.mentions, mention), not mention.role.introduces
  claim if mention.owner is some(owner) { is_watched(watch.mentions, owner) }

  owner = mention.owner else return
  watched = watch.mentions.first_where(other => covers(other, mention)) else return
  written = watched.owner else return
  cover = watch.mentions.first_where(other => covers(other, written)) else return
  covers_in_turn(cover, written, owner)
}

pub proof fn same_part_is_shared(set: ClaimSet, all: [Part], mention: Mention, target: Mention) {
  require parts.are_sound(set, all), parts.are_same_part(all, target, mention)
  claim could_share(set, mention, target)

  parts.fitting_is_suiting(set, all, mention)
  parts.fitting_is_suiting(set, all, target)
}
