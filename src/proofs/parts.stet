// Proves what's true of the parts on any chain, and that a mention can be resolved by counting the
// parts that suit it.
part of parts

// Like `fitting`, but a written owner only has to suit the part's owner, and needn't resolve. So it
// depends on no other part.
pub spec fn suits(mention: Mention, part: Part) -> Bool {
  if not mention.points_to(part.mention) { return false }
  if mention.role.introduces or mention.owner is not some(written) { return true }
  part.owner is some(owner) and suits(written, owner)
}

pub spec fn count_suiting(parts: [Part], mention: Mention) -> Int {
  parts.count(part => suits(mention, part))
}

// Whether each of its owners came earlier, and suits the words that made it one.
pub spec fn Part.is_faithful(self) -> Bool {
  if not @mention.role.introduces { return false }
  owner = @owner else return true
  @mention.owner is some(given)
    and suits(given, owner)
    and owner.mention.place < @mention.place
    and owner.is_faithful()
}

pub spec fn Part.is_from(self, set: ClaimSet) -> Bool {
  (any source in set.claims { source.mentions.has(@mention) })
    and (@owner is not some(owner) or owner.is_from(set))
}

pub spec fn are_sound(set: ClaimSet, parts: [Part]) -> Bool {
  every at, part in parts {
    part.is_faithful()
      and part.is_from(set)
      and (part.owner is not some(owner) or parts.has(owner.value))
      and every before in 0..at { parts[before].mention.place < part.mention.place }
  }
}

pub spec fn does_owner_resolve(parts: [Part], mention: Mention) -> Bool {
  mention.role.introduces or mention.owner is not some(owner) or meaning(parts, owner) is not none
}

pub proof fn fitting_is_suiting(set: ClaimSet, parts: [Part], mention: Mention) {
  require are_sound(set, parts)
  claim fitting(parts, mention).size
    == if does_owner_resolve(parts, mention) { count_suiting(parts, mention) } else { 0 }
  claim if meaning(parts, mention) is some(meant) {
    parts.has(meant) and every part in parts { suits(mention, part) == (part == meant) }
  }

  if not mention.role.introduces and mention.owner is some(written) {
    fitting_is_suiting(set, parts, written)
    owner = meaning(parts, written) else return
    prove every part in parts {
      suits(mention, part) == (mention.points_to(part.mention) and part.is_owned_by(owner))
    }
  }

  prove fitting(parts, mention) == parts.filter(part => suits(mention, part))
}

pub proof fn introduction_resolves(set: ClaimSet, parts: [Part], mention: Mention) {
  require are_sound(set, parts), mention.role.introduces
  claim every part in parts {
    (meaning(parts, mention) == part) == (part.mention == mention)
  }

  claim if meaning(parts, mention) is some(part) { parts.has(part) }

  fitting_is_suiting(set, parts, mention)
}

// Whether `all` adds to `seen` only parts that come after `end`.
pub spec fn leads_to(seen: [Part], all: [Part], end: Place) -> Bool {
  seen.is_prefix_of(all) and every part in all[seen.size..] { part.mention.place > end }
}

// An owner never changes, and nor does anything else that a mention means.
pub proof fn later_parts_are_ignored(seen: [Part], all: [Part], mention: Mention) {
  require seen.is_prefix_of(all), every part in all[seen.size..] { mention.precedes(part.mention) }
  claim fitting(all, mention) == fitting(seen, mention)

  prove all == seen + all[seen.size..]
  prove every part in all[seen.size..] { not mention.points_to(part.mention) }

  if not mention.role.introduces and mention.owner is some(written) {
    later_parts_are_ignored(seen, all, written)
  }
}

// Whether the mention or one of its written owners suits several parts.
pub spec fn is_crowded(parts: [Part], mention: Mention) -> Bool {
  count_suiting(parts, mention) >= 2
    or (not mention.role.introduces and mention.owner is some(owner) and is_crowded(parts, owner))
}

pub proof fn crowd_stays(seen: [Part], all: [Part], mention: Mention) {
  require seen.is_prefix_of(all), is_crowded(seen, mention)
  claim is_crowded(all, mention)

  if not mention.role.introduces and mention.owner is some(owner) and is_crowded(seen, owner) {
    crowd_stays(seen, all, owner)
  }
}

pub proof fn crowd_does_not_resolve(set: ClaimSet, parts: [Part], mention: Mention) {
  require are_sound(set, parts), is_crowded(parts, mention)
  claim meaning(parts, mention) is none

  fitting_is_suiting(set, parts, mention)
  if not mention.role.introduces and mention.owner is some(owner) and is_crowded(parts, owner) {
    crowd_does_not_resolve(set, parts, owner)
  }
}

// What the first mentions of a claim add.
pub proof fn parts_are_added(known: [Part], mentions: [Mention]) {
  spec all = parts_after(known, mentions)
  claim known.is_prefix_of(all)
  claim every at in known.size..all.size { mentions.has(all[at].mention) }
  claim every mention in mentions {
    not mention.role.introduces or any part in all { part.mention == mention }
  }

  if mentions.size > 0 { parts_are_added(known, mentions[..mentions.size - 1]) }
}

proof fn new_part_is_sound(set: ClaimSet, known: [Part], next: Claim, mention: Mention) {
  require are_sound(set, known), set.claims.has(next), next.mentions.has(mention)
  require mention.role.introduces, every part in known { part.mention.place < mention.place }
  claim are_sound(set, known + [new_part(known, mention)])

  if mention.owner is some(given) { fitting_is_suiting(set, known, given) }
}

pub proof fn claim_is_sound(set: ClaimSet, known: [Part], next: Claim, count: Int) {
  require are_sound(set, known), set.claims.has(next), 0 <= count <= next.mentions.size
  require every part in known { part.mention.place < next.place }

  spec all = parts_after(known, next.mentions[..count])
  claim are_sound(set, all)
  claim every part in all {
    part.mention.place <= next.end
      and every at in count..next.mentions.size { part.mention.place < next.mentions[at].place }
  }

  if count == 0 { return }
  claim_is_sound(set, known, next, count - 1)
  before = parts_after(known, next.mentions[..count - 1])
  mention = next.mentions[count - 1]
  if mention.role.introduces { new_part_is_sound(set, before, next, mention) }
}

pub proof fn chain_is_sound(set: ClaimSet, chain: [Size], last: Int) {
  require set.is_chain_to(chain, last)
  claim are_sound(set, parts_on(set, chain)), are_sound(set, parts_on(set, chain[..chain.size - 1]))
  claim every part in parts_on(set, chain) { part.mention.place <= set.claims[last].end }
  claim every part in parts_on(set, chain[..chain.size - 1]) {
    part.mention.place < set.claims[last].place
  }

  start = chain[..chain.size - 1]
  if chain.size > 1 { chain_is_sound(set, start, chain[chain.size - 2]) }
  claim_is_sound(set, parts_on(set, start), set.claims[last], set.claims[last].mentions.size)
}

// The parts of a parent's chain lead to those of its child's.
pub proof fn parent_leads_on(set: ClaimSet, chain: [Size], last: Int, all: [Part]) {
  require set.is_chain_to(chain, last), chain.size > 1
  require leads_to(parts_on(set, chain), all, set.claims[last].end)
  claim leads_to(parts_on(set, chain[..chain.size - 1]), all, set.claims[chain[chain.size - 2]].end)

  parts_are_added(parts_on(set, chain[..chain.size - 1]), set.claims[last].mentions)
}

spec fn are_made_in_turn(all: [Part]) -> Bool {
  every at, part in all { part == new_part(all[..at], part.mention) }
}

proof fn claim_is_made_in_turn(known: [Part], mentions: [Mention]) {
  require are_made_in_turn(known)
  claim are_made_in_turn(parts_after(known, mentions))

  if mentions.size > 0 { claim_is_made_in_turn(known, mentions[..mentions.size - 1]) }
}

proof fn chain_is_made_in_turn(set: ClaimSet, chain: [Size]) {
  claim are_made_in_turn(parts_on(set, chain))

  last = chain.last() else return
  chain_is_made_in_turn(set, chain[..chain.size - 1])
  if last < set.claims.size {
    claim_is_made_in_turn(parts_on(set, chain[..chain.size - 1]), set.claims[last].mentions)
  }
}

// Whether the part's owner is what the words for it mean, given all of a chain's parts.
pub spec fn is_owned_as_given(all: [Part], part: Part) -> Bool {
  if part.mention.owner is some(given) and meaning(all, given) is some(owner) {
    part.is_owned_by(owner)
  } else {
    part.owner is none
  }
}

proof fn owner_is_as_given(set: ClaimSet, all: [Part], at: Int) {
  require are_sound(set, all), 0 <= at < all.size, all[at] == new_part(all[..at], all[at].mention)
  claim is_owned_as_given(all, all[at])

  given = all[at].mention.owner else return
  later_parts_are_ignored(all[..at], all, given)
}

pub proof fn owners_are_as_given(set: ClaimSet, chain: [Size], last: Int) {
  require set.is_chain_to(chain, last)

  spec all = parts_on(set, chain)
  claim every part in all { is_owned_as_given(all, part) }

  chain_is_sound(set, chain, last)
  chain_is_made_in_turn(set, chain)
  prove every at in 0..all.size { is_owned_as_given(all, all[at]) } by {
    owner_is_as_given(set, all, at)
  }
}
