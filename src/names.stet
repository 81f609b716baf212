// Finds where the name of a part, a property or a material ends, and refuses one that may have
// taken in other words.
import ./forms
import ./reader { Reader }
import ./verbs
import ./words

// These start a range with what would otherwise be a free word.
const range_openings = ["equal to", "exactly", "up to"]

// The first word of each is often a noun, but not as often before this preposition.
const unclear_phrases = ["bearing against", "bound to", "fit into", "offset from", "set into"]

// These tell like parts apart. A contrast can also be a whole name, but an ordinal can't.
const ordinals = ["first", "second", "third", "fourth"]

const contrasts = [
  "front", "middle", "rear", "back", "top", "bottom", "upper",
  "lower", "left", "right", "inner", "outer", "proximal", "distal",
]

// Before "of the", these count parts and don't name one. So does a number, as in "a first one of".
const counts = ["ones", "other", "others", "plurality"]

// These only do before a plural. "A gear set of the drive" is a part.
const collectives = [
  "couple", "dozen", "group", "half", "majority", "minority", "multiplicity", "multitude", "number",
  "pair", "remainder", "rest", "series", "set", "subset",
]

// A name that ends with one of these may be a property's, even if no range has been given for it.
const dimensions = ["depth", "diameter", "height", "length", "thickness", "width"]

const extents = ["deep", "high", "long", "tall", "thick", "wide"]

// These units can also be parts, as in "four feet".
const units_or_parts = ["bar", "feet", "foot", "meter", "meters"]

// "Lengths", "length L" and "length well" would never be compared with "length".
pub fn is_plain_property(name: [Text]) -> Bool {
  last = name[name.size - 1]
  is_symbol = last.char_list().count(c => not c.is_digit()) == 1
  is_qualifier = forms.irregular_participles.has(last) or last is "set" | "well"
  not forms.is_plural(name) and (name.size == 1 or not (is_symbol or is_qualifier))
}

pub fn is_dimension(name: [Text]) -> Bool { dimensions.has(name[name.size - 1]) }

// Whether these names, with "of the" between them, are like "a second pair of the ports".
pub fn is_count(name: [Text], owner: [Text]) -> Bool {
  last = name[name.size - 1]
  counts.has(last)
    or words.number_words.has(last)
    or (collectives.has(last) and forms.is_plural(owner))
}

// A name runs up to a verb or to anything but a free word. It may start with a preposition, as
// "through hole" does.
pub fn name_size(input: Reader, ahead: Int = 0) -> Size {
  can_start = words.is_free(input, ahead)
    or (words.is_preposition(input, ahead) and words.is_free(input, ahead + 1))
  if not can_start { return 0 }
  var size = 1
  while words.is_free(input, ahead + size)
      and verbs.find_verb(input, ahead + size) is none
      and not (words.starts_having(input, ahead + size) or words.starts_has(input, ahead + size))
      and not input.sees_any(range_openings, ahead + size) {
    size += 1
  }

  size
}

// Reads the name of a part, a property or a material. `what` says which, for an error.
pub fn read_name(edit input: Reader, what: Str) -> List<Text> {
  size = name_size(input)
  if size == 0 { fail input.expected(what) }

  last = input.peek(size - 1).key
  if size > 1 and could_be_verb(input, size - 1) {
    fail input.error(
      "\"{last}\" could be a verb or a noun: put \"that is\" before a verb, or join a noun to the word before it with a hyphen"
    )
  }

  // "A length approximately" would be a property of its own, and never be compared with "a length".
  if size > 1 and forms.is_adverb(last) {
    input.advance(size - 1)
    fail input.error(
      "a name can't end with \"{last}\": drop it, or if it's a noun, join it on with a hyphen"
    )
  }

  if ends_with_amount(input, size) { fail input.error(words.amount_in_words) }

  if size == 1 and (ordinals.has(last) or shares_noun(input)) {
    fail input.error("give \"{last}\" a noun of its own, as in \"a first rod and a second rod\"")
  }

  input.eat_keys(size)
}

// Whether what seems to be a name's last word could be the first of a description.
fn could_be_verb(input: Reader, at: Int) -> Bool {
  word = input.peek(at).key
  if forms.has_suffix(word, "ing") {
    return words.is_preposition(input, at + 1) or input.sees_any(forms.relating_adjectives, at + 1)
  }

  // "A filter upstream and downstream of the pump" isn't a "filter upstream".
  if input.sees_any(forms.positions, at)
      and input.size_of([", and", "and"], at + 1) is some(joint) {
    return verbs.starts_position(input, at + 1 + joint)
  }

  (word.ends_with("ed") and forms.is_participle(word) and not word.has('-'))
    or input.sees_any(unclear_phrases, at)
}

// Whether words such as "front and a rear wheel" come next.
fn shares_noun(input: Reader) -> Bool {
  joint = input.size_of([", and", "and"], 1) else return false
  start = name_start(input, 1 + joint) else return false
  input.sees_any(contrasts) and input.sees_any(contrasts, start) and name_size(input, start) > 1
}

// Returns where a mention such as "the front wheel" ends, if one starts here.
pub fn mention_end(input: Reader, ahead: Int) -> Int? {
  start = try name_start(input, ahead)
  start + name_size(input, start)
}

// Like `mention_end`, but goes on past any owners, as in "the hub of the wheel".
pub fn owners_end(input: Reader, ahead: Int) -> Int? {
  var end = try mention_end(input, ahead)
  while input.sees_any(words.of_the, end) { end = try mention_end(input, end + 1) }
  end
}

// If words such as "the hub of the" come next, returns the name in them.
pub fn owned_name(input: Reader) -> List<Text>? {
  start = try name_start(input, 0)
  size = name_size(input, start)
  if size == 0 or not input.sees_any(words.of_the, start + size) { return none }
  input.peek_keys(size, start)
}

// Returns where a mention's name starts, after its article.
pub fn name_start(input: Reader, ahead: Int) -> Int? {
  article = try (input.size_of(words.indefinite_articles, ahead)
    else input.size_of(words.definite_articles, ahead))
  ahead + article + (input.size_of(words.quantifiers, ahead + article) else 0)
}

// Whether the next `size` words end as "fifty mm" or "two mm long" do. The number may have been
// read already, as an article.
fn ends_with_amount(input: Reader, size: Int) -> Bool {
  unit = if size > 1 and input.sees_any(extents, size - 1) { size - 2 } else { size - 1 }
  input.position + unit > 0
    and words.spells_amount(input, unit - 1)
    and not (size == 1 and input.sees_any(units_or_parts))
}
