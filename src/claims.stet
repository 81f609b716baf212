// What a set of claims says, once it's been parsed.
import ./materials { Material }
import ./quantities { Range }
import ./tokens { Place }

// The words of a name, in lower case and with no article.
pub type Name = List<Text>

pub table Role | introduces: Bool {
  invention    | true   // "A bicycle", which opens an independent claim
  introduction | true   // "a wheel"
  preamble     | false  // "The bicycle", which opens a dependent claim
  reference    | false  // "the wheel"
}

// One place where a claim names a part. In "a groove of the tip of the rod", each of the three is a
// mention whose `owner` is the next, and `start` is where the first one is. If no owner is written,
// an introduction's is the part whose list it's in.
pub data Mention {
  role: Role,
  name: Name,
  place: Place,
  start: Place,
  owner: Frozen<Mention>? = none,
}
  where if role.introduces {
    start == place
  } else {
    owner is not some(written) or (written.role == :reference and written.start == start)
  }

// Whether it's resolved before the other is, as an owner has to be.
pub fn Mention.precedes(self, other: Mention) -> Bool {
  if @role.introduces { @place < other.place } else { @start <= other.place }
}

// The words as they're written, with no first article, as in "tip of the rod".
pub fn Mention.wording(self) -> Text {
  name = @name.join(" ")
  if @owner is some(owner) and owner.start == @start {
    "{name} of the {owner.wording()}"
  } else {
    name
  }
}

// Whether `name` could be shortened to `ending`, as "front wheel" can to "wheel".
pub spec fn has_ending(name: [Text], ending: [Text]) -> Bool {
  ending.size <= name.size
    and every at, word in ending { name[name.size - ending.size + at] == word }
}

pub fn ends_with(name: [Text], ending: [Text]) -> Bool {
  claim result == has_ending(name, ending)

  ending.size <= name.size and name[name.size - ending.size..] == ending
}

// How many words two names end with in common.
pub spec fn common_words(left: [Text], right: [Text]) -> Int {
  claim 0 <= result <= min(left.size, right.size)
  claim every back in 0..result { left[left.size - 1 - back] == right[right.size - 1 - back] }
  claim result == min(left.size, right.size)
    or left[left.size - 1 - result] != right[right.size - 1 - result]

  if left.size == 0 or right.size == 0 or left[left.size - 1] != right[right.size - 1] { return 0 }
  1 + common_words(left[..left.size - 1], right[..right.size - 1])
}

pub fn shared_ending(left: [Text], right: [Text]) -> Size {
  claim result == common_words(left, right)

  shortest = min(left.size, right.size)
  for count in 0..shortest {
    if left[left.size - 1 - count] != right[right.size - 1 - count] { return count }
  }

  shortest
}

// Whether any of the mentions introduces a part whose name could be shortened to `ending`.
pub fn introduces(mentions: [Mention], ending: [Text]) -> Bool {
  mentions.any(mention => mention.role.introduces and ends_with(mention.name, ending))
}

// The rule for which parts a reference's own words name, whatever its owner. The claims use this,
// and the code uses `fits`.
pub spec fn Mention.names(self, part: Mention) -> Bool {
  is_part = part.role == :invention or (part.role == :introduction and @role != :preamble)
  is_part and part.place < @start and has_ending(part.name, @name)
}

pub fn Mention.fits(self, other: Mention) -> Bool {
  claim result == @names(other)

  other.role.introduces
    and other.place < @start
    and (@role != :preamble or other.role == :invention)
    and ends_with(other.name, @name)
}

// An introduction only ever means its own part, even if it repeats a name.
pub spec fn Mention.points_to(self, part: Mention) -> Bool {
  if @role == :invention or @role == :introduction { part == self } else { @names(part) }
}

pub fn Mention.could_mean(self, other: Mention) -> Bool {
  claim result == @points_to(other)

  if @role.introduces { other == self } else { @fits(other) }
}

// "A length of 5 mm", or if it's definite, "the length of the rod is 5 mm". `place` is where the
// property's article is.
pub data Measurement { property: Name, is_definite: Bool, place: Place, range: Range }
  where property.size > 0

// "The diameter" may be short for "an outer diameter", but "a diameter" is a property of its own.
// The claims use this, and the code uses `fits`.
pub spec fn Measurement.names(self, property: Name) -> Bool {
  if @is_definite { has_ending(property, @property) } else { property == @property }
}

pub fn Measurement.fits(self, property: Name) -> Bool {
  claim result == @names(property)

  (@is_definite or property.size == @property.size) and ends_with(property, @property)
}

pub type Statement =
  | measures(Measurement)
  | made_of(List<Material>)  // any one of them
  | feature(Name)            // any other wording, such as "hollow" or "coupled to"

// What a statement limits. A feature isn't a limit.
pub fn Statement.aspect(self) -> Text? {
  match self {
    :measures(measurement) => measurement.property.join(" ")
    :made_of(_) => "material"
    :feature(_) => none
  }
}

// Something that a claim says about the first of `parts`. Any others are a feature's objects.
pub data Fact { parts: List<Mention>, statement: Statement, place: Place, wording: Text }

// `place` is where its number is, and `end` is where its period is.
pub data Claim { number: Int, place: Place, end: Place, mentions: List<Mention>, facts: List<Fact> }

// The checks tell what comes earlier by its place, and their proofs rely on all of this.
pub fn Claim.is_well_formed(self) -> Bool {
  are_mentions_in_order = every at, mention in @mentions {
    mention.name.size > 0
      and @place <= mention.start <= mention.place <= @end
      and (mention.role != :invention or (at == 0 and mention.owner is none))
      and (mention.owner is not some(owner) or (@mentions.has(owner) and owner.precedes(mention)))
      and every before in 0..at { @mentions[before].place < mention.place }
  }

  are_facts_its_own = @facts.all(fact => {
    @place <= fact.place <= @end and fact.parts.all(part => @mentions.has(part))
  })

  are_facts_in_order = every at, fact in @facts {
    every before in 0..at { @facts[before].place < fact.place }
  }

  @place <= @end and are_mentions_in_order and are_facts_in_order and are_facts_its_own
}
