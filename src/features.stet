// Reads the words of a feature, such as "hollow" or "coupled to". It refuses those that could hide
// a part or a limit, since a feature is only ever compared for repeats.
import ./forms
import ./reader { Reader }
import ./verbs
import ./words

// A word after one of these needn't be a part, as in "filled with water" or "softer than steel".
const loose_prepositions = ["as", "at", "by", "for", "from", "in", "than", "with"]

// Nor is it after one of these and "to", as in "resistant to corrosion".
const before_loose_to = ["impermeable", "permeable", "resistant", "sensitive", "transparent"]

// After one of these, "to" leads to a verb, as in "configured to flex".
const before_infinitive = [
  "able", "adapted", "arranged", "biased", "configured", "designed", "dimensioned", "free",
  "operable", "programmed", "shaped", "sized", "used",
]

// In "on top of the frame", the part comes later.
const before_later_part = ["most of", "one of", "part of", "range of", "reach of", "top of"]

// With "of" or "from", these give a material as "made of" does.
const making_verbs = [
  "built", "cast", "composed", "comprised", "constructed", "extruded", "fabricated", "forged",
  "formed", "machined", "manufactured", "molded", "moulded", "stamped",
]

// Reads a feature up to its object, if it has one. An active verb is replaced by its stem.
// `fits_part` says whether "the" and some words would fit a part that the text has introduced.
pub fn read_words(edit input: Reader, fits_part: fn([Text]) -> Bool) -> List<Text> {
  var size = 0
  while words.is_free(input, size) or words.is_preposition(input, size) or input.sees("of", size) {
    size += 1
  }

  if size == 0 {
    fail input.expected(`a description, such as "hollow" or "coupled to"`)
  }

  for at in 0..size {
    if lacks_article(input, at)
        or (closing_name(input, at, size) is some(name) and fits_part(name)) {
      input.advance(at + 1)
      fail input.expected(`"a" or "the"`)
    }

    if words.spells_amount(input, at)
        or (input.sees("than", at) and words.spells_amount(input, at + 1)) {
      fail input.error(words.amount_in_words)
    }
  }

  verb = verbs.find_verb(input)
  var phrase = input.eat_keys(size)
  if verb is some(at) and forms.is_active(phrase[at]) { phrase[at] = forms.stem(phrase[at]) }
  phrase
}

// Whether this is a preposition that calls for a part and has none, as in "coupled to frame".
fn lacks_article(input: Reader, at: Int) -> Bool {
  // These are prepositions in "held opposite frame", but not in "at opposite ends".
  if input.sees_any(["adjacent", "opposite"], at) {
    return words.is_free(input, at + 1) and (at == 0 or forms.is_participle(input.peek(at - 1).key))
  }

  if not words.is_preposition(input, at) or words.starts_mention(input, at + 1) { return false }
  if not words.is_free(input, at + 1) {
    return not words.is_preposition(input, at + 1) and not input.sees("of", at + 1)
  }

  is_loose_to = input.sees("to", at)
    and (input.sees_any(before_loose_to, at - 1)
      or input.sees_any(before_infinitive, at - 1)
      or input.sees_any(verbs.intransitive_verbs, at + 1)
      or words.starts_mention(input, at + 2))

  not (is_loose_to
    or input.sees_any(loose_prepositions, at)
    or input.sees_any(before_later_part, at + 1))
}

// If this is a preposition in a phrase that stops at `end`, returns the name that the words after
// it would give after "the". "In contact with the frame" has none, since it goes on to a part.
fn closing_name(input: Reader, at: Int, end: Int) -> List<Text>? {
  if not words.is_preposition(input, at) and not input.sees("of", at) { return none }
  if input.sees("to", at) and input.sees_any(before_infinitive, at - 1) { return none }
  start = at + 1 + (input.size_of(words.quantifiers, at + 1) else 0)
  if start >= end or words.starts_mention(input, end) { return none }
  input.peek_keys(end - start, start)
}

// Whether a feature is like "of steel" or "machined from brass". If it has an object, it takes a
// verb of making to tell it from "suspended from a frame".
pub fn could_give_material(feature: [Text], has_object: Bool) -> Bool {
  phrase = feature.filter(word => not forms.is_adverb(word))
  at = phrase.find_where(word => word == "of" or word == "from") else return false

  // Only adverbs come first. "Entirely of" gives a material, and "outwardly of" a direction.
  if phrase[0] == "of" {
    return not feature.any(word => word == "out" or word.contains("ward"))
  }

  if has_object { return at > 0 and making_verbs.has(phrase[at - 1]) }
  phrase[at] == "from"
    or (forms.is_participle(phrase[at - 1]) and not phrase[at - 1].ends_with("ble"))
}
