// Finds where a verb starts a phrase, by its form and by the words that follow it.
import ./forms
import ./reader { Reader }
import ./words

// These lead to a part as prepositions do, but may also be in a name, as in "an opposite end".
const near_prepositions = [
  "adjacent", "close to", "next to", "opposite", "parallel to", "perpendicular to", "proximate",
  "relative to",
]

// Verbs that are followed by a preposition. Those that take an object needn't be listed.
pub const intransitive_verbs = [
  "align", "communicate", "cooperate", "engage", "extend", "mate", "mesh", "move", "pass", "pivot",
  "project", "protrude", "rest", "rotate", "run", "sit", "slide",
]

// These forms of them are nouns too, as in "two foot rests adjacent the seat".
const verbs_or_nouns = ["meshes", "pivots", "rests", "slides"]

// Whether a phrase such as "to the cap" or "substantially parallel to the shaft" starts here.
pub fn starts_preposition(input: Reader) -> Bool {
  if words.is_preposition(input) { return true }
  at = find_verb(input) else return false
  input.sees_any(near_prepositions, at) or input.sees_any(forms.positions, at)
}

pub fn starts_position(input: Reader, ahead: Int) -> Bool {
  input.sees_any(forms.positions, ahead) and input.sees_any(words.of_the, ahead + 1)
}

// If a phrase such as "rotatably mounted on" or "engaging the" starts here, returns where its verb
// is.
pub fn find_verb(input: Reader, ahead: Int = 0) -> Int? {
  if not words.is_free(input, ahead) { return none }
  var at = ahead
  while forms.can_precede_verb(input.peek(at).key) and words.is_free(input, at + 1) { at += 1 }

  word = input.peek(at).key
  is_verb = if words.starts_mention(input, at + 1) or words.is_pointer(input, at + 1) {
    forms.is_participle(word) or forms.is_active(word)
  } else if input.sees("than", at + 1) {
    true
  } else {
    is_intransitive =
      forms.is_active(word) and intransitive_verbs.any(verb => forms.stem(verb) == forms.stem(word))
    next = if verbs_or_nouns.has(word) { at + 1 } else { modifiers_end(input, at + 1) }
    (forms.is_participle(word) or is_intransitive)
      and (words.is_preposition(input, next)
        or words.starts_mention(input, next)
        or starts_position(input, next - 1))
  }

  if is_verb { at } else { none }
}

// Whether words such as "made of" or "rigidly coupled to" start here, but not "parallel to".
pub fn starts_verb(input: Reader, ahead: Int) -> Bool {
  input.sees_any(words.made_of, ahead)
    or (find_verb(input, ahead) is some(at) and not input.sees_any(forms.relating_adjectives, at))
}

// Whether words such as "aligned with" or "downstream of the" start here, as after "remains".
pub fn starts_complement(input: Reader, ahead: Int) -> Bool {
  verb = find_verb(input, ahead) else return false
  next = modifiers_end(input, verb + 1)
  forms.is_participle(input.peek(verb).key)
    and (input.sees("with", next) or starts_position(input, next - 1))
}

// Skips such words as "apart" and "substantially parallel", which may follow a verb.
fn modifiers_end(input: Reader, ahead: Int) -> Int {
  var at = ahead
  while forms.is_adverb(input.peek(at).key) or forms.relating_adjectives.has(input.peek(at).key) {
    at += 1
  }

  at
}
