// Tells what kind of phrase comes next, from the words alone. Nothing here moves the reader.
import ./claims { Mention }
import ./forms
import ./names
import ./quantities
import ./reader { Reader }
import ./verbs
import ./words

// Whether a comma or a semicolon comes just before, with or without "and".
pub fn follows_mark(input: Reader, ahead: Int = 0) -> Bool {
  input.sees_any([",", ";"], ahead - 1) or input.sees_any([", and", "; and"], ahead - 2)
}

pub fn follows_semicolon(input: Reader) -> Bool { input.sees(";", -1) or input.sees("; and", -2) }

pub fn follows_and(input: Reader) -> Bool { input.sees("and", -1) }

// In "attached to the frame and the cover with a bolt", the cover starts no clause.
pub fn is_before_with(input: Reader, ahead: Int = 0) -> Bool {
  names.owners_end(input, ahead) is some(end) and input.sees("with", end)
}

pub fn starts_finite_verb(input: Reader, ahead: Int = 0) -> Bool {
  at = if input.sees("further", ahead) { ahead + 1 } else { ahead }
  words.starts_has(input, at)
    or input.sees_any(words.to_be, at)
    or (verbs.find_verb(input, at) is some(verb) and input.peek(verb).key.ends_with("s"))
}

// Whether the next mention is a new subject, and not one more item in a list.
pub fn starts_clause(input: Reader, ahead: Int = 0) -> Bool {
  end = names.owners_end(input, ahead) else return false
  verb = if input.sees("further", end) { end + 1 } else { end }
  starts_finite_verb(input, end)
    or input.sees("being", end)
    or (input.sees_any(words.definite_articles, ahead) and words.starts_having(input, verb))
}

pub fn starts_measurement(input: Reader, ahead: Int = 0) -> Bool {
  end = names.mention_end(input, ahead) else return false
  (input.sees("of", end) and not input.sees_any(words.of_the, end))
    or quantities.starts_range(input, end)
}

// If words such as "the length of the rod is" come next, returns where they end.
pub fn topic_end(input: Reader) -> Int? {
  if names.owned_name(input) is none { return none }
  end = try names.owners_end(input, 0)
  if input.sees_any(words.to_be, end) or input.sees("being", end) { end + 1 } else { none }
}

pub fn starts_amount(input: Reader, ahead: Int) -> Bool {
  input.peek(ahead).kind == :number
    or input.sees("-", ahead)
    or quantities.starts_range(input, ahead)
}

// In "the material of the layer is bonded to the frame", the material is a part.
pub fn starts_material_clause(input: Reader) -> Bool {
  end = topic_end(input) else return false
  is_description = verbs.find_verb(input, end) is not none or words.is_preposition(input, end)
  names.owned_name(input) == ["material"] and not is_description
}

// Whether the name that's been read since `start` could share a range that comes next.
pub fn shares_range(input: Reader, start: Size) -> Bool {
  if input.size_of([", and", "and"]) is some(size) and starts_measurement(input, size) {
    return true
  }

  // "And a width of the plate are 5 mm" shares one, but "has a length and the width of the plate
  // is 5 mm" doesn't.
  if not input.sees("and") { return false }
  verb = names.owners_end(input, 1) else return false
  is_subject = input.sees_any(["are", "being"], verb)
    or (input.sees("is", verb) and follows_mark(input, start - input.position))
  is_subject and starts_amount(input, verb + 1)
}

// Whether "and" leads to the second part of a "between". Two plates need none, so a new part after
// them is the next in the list.
pub fn starts_other_side(input: Reader, first: Mention) -> Bool {
  input.sees("and")
    and words.starts_mention(input, 1)
    and (not starts_clause(input, 1) or is_before_with(input, 1))
    and not starts_measurement(input, 1)
    and (input.sees_any(words.definite_articles, 1) or not forms.is_plural(first.name))
}
