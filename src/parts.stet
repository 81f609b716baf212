// The parts on one chain, and which owns which.
part proofs/parts

import ./chains { ClaimSet }
import ./claims { Claim, Fact, Mention }
import ./tokens { Place }

// `mention` is its introduction. It has no owner if none is given, or if that doesn't resolve.
pub data Part { mention: Mention, owner: Frozen<Part>? }

// The rule for which parts a mention fits. The claims use this, and the code uses `find`.
pub spec fn fitting(parts: [Part], mention: Mention) -> [Part] {
  if mention.role.introduces or mention.owner is not some(written) {
    return parts.filter(part => mention.points_to(part.mention))
  }

  owners = fitting(parts, written)
  if owners.size != 1 { return [] }
  parts.filter(part => mention.points_to(part.mention) and part.is_owned_by(owners[0]))
}

pub spec fn Part.is_owned_by(self, other: Part) -> Bool {
  @owner is some(owner) and owner.value == other
}

pub spec fn meaning(parts: [Part], mention: Mention) -> Part? {
  found = fitting(parts, mention)
  if found.size == 1 { found[0] } else { none }
}

pub spec fn are_same_part(all: [Part], left: Mention, right: Mention) -> Bool {
  meaning(all, left) is not none and meaning(all, left) == meaning(all, right)
}

// Whether two facts are about the same parts, given all those on a chain.
pub spec fn have_same_parts(all: [Part], left: Fact, right: Fact) -> Bool {
  left.parts.size == right.parts.size
    and every at, part in left.parts { are_same_part(all, part, right.parts[at]) }
}

// The part that an introduction brings, after these.
pub spec fn new_part(known: [Part], mention: Mention) -> Part {
  if mention.owner is some(given) and meaning(known, given) is some(owner) {
    Part { mention, owner: Frozen.of(owner) }
  } else {
    Part { mention, owner: none }
  }
}

pub spec fn parts_after(known: [Part], mentions: [Mention]) -> [Part] {
  last = mentions.last() else return known
  before = parts_after(known, mentions[..mentions.size - 1])
  if last.role.introduces { before + [new_part(before, last)] } else { before }
}

// Every part that the claims of this chain introduce, and none from any other claim.
pub spec fn parts_on(set: ClaimSet, chain: [Size]) -> [Part] {
  last = chain.last() else return []
  known = parts_on(set, chain[..chain.size - 1])
  if last < set.claims.size { parts_after(known, set.claims[last].mentions) } else { known }
}

// Lists the parts that this chain introduces, in order.
pub fn gather(set: ClaimSet, chain: [Size]) -> List<Part> {
  var parts = List<Part>()
  for at in chain {
    for mention in set.claims[at].mentions {
      if not mention.role.introduces { continue }
      owner = if mention.owner is some(given) { resolve(parts, given) } else { none }
      parts.push(Part { mention, owner: owner.map(part => Frozen.of(part)) })
    }
  }

  parts
}

// Returns those of the parts that the mention could mean. It means none if its owner doesn't
// resolve.
pub fn find(parts: [Part], mention: Mention) -> List<Part> {
  named = within_reach(parts, mention).filter(part => mention.could_mean(part.mention))
  if mention.role.introduces { return named }
  written = mention.owner else return named
  owner = resolve(parts, written) else return []
  named.filter(part => part.owner?.mention.place == owner.mention.place)
}

// Most lists are the invention's or a new part's, so a long chain isn't searched for their owners.
fn within_reach(parts: [Part], mention: Mention) -> [Part] {
  match mention.role {
    :invention | :preamble => parts.first_items(1)
    :introduction => {
      parts[parts.partition_point(part => part.mention.place < mention.place)..].first_items(1)
    }
    :reference => parts
  }
}

pub fn resolve(parts: [Part], mention: Mention) -> Part? {
  [part] = find(parts, mention) else return none
  part
}

// Its name and those of all its owners, short of the invention, as in "tip of the drive rod".
pub fn Part.full_name(self) -> Text {
  name = @mention.name.join(" ")
  if @owner is some(owner) and owner.mention.role != :invention {
    "{name} of the {owner.full_name()}"
  } else {
    name
  }
}

// How a finding names an earlier part.
pub fn Part.citation(self, set: ClaimSet) -> Text {
  at = set.claims.partition_point(source => source.end < @mention.place)
  "the {@full_name()} of claim {set.claims[at].number}"
}
