// The parts on one chain, and which owns which.
import ./chains { ClaimSet }
import ./claims { Mention }

// `mention` is its introduction. It has no owner if none is given, or if that doesn't resolve.
pub data Part { mention: Mention, owner: Frozen<Part>? }

// Lists the parts that this chain introduces, in order.
pub fn gather(set: ClaimSet, chain: [Size]) -> List<Part> {
  var parts = List<Part>()
  for at in chain {
    for mention in set.claims[at].mentions {
      if not mention.role.introduces { continue }
      owner = if mention.owner is some(given) { resolve(parts, given) } else { none }
      parts.push(Part { mention, owner: owner.map(part => Frozen.of(part)) })
    }
  }

  parts
}

// Returns those of the parts that the mention could mean. It means none if its owner doesn't
// resolve.
pub fn find(parts: [Part], mention: Mention) -> List<Part> {
  named = parts.filter(part => mention.could_mean(part.mention))
  if mention.role.introduces { return named }
  written = mention.owner else return named
  owner = resolve(parts, written) else return []
  named.filter(part => part.owner?.mention.place == owner.mention.place)
}

pub fn resolve(parts: [Part], mention: Mention) -> Part? {
  [part] = find(parts, mention) else return none
  part
}

// Its name and those of all its owners, short of the invention, as in "tip of the drive rod".
pub fn Part.full_name(self) -> Text {
  name = @mention.name.join(" ")
  if @owner is some(owner) and owner.mention.role != :invention {
    "{name} of the {owner.full_name()}"
  } else {
    name
  }
}

// How a finding names an earlier part.
pub fn Part.citation(self, set: ClaimSet) -> Text {
  at = set.claims.partition_point(source => source.end < @mention.place)
  "the {@full_name()} of claim {set.claims[at].number}"
}
