// The words that the controlled language gives a meaning or reserves. Any other is the drafter's.
import ./reader { Reader }
import ./units

const counting_articles: List<Str> = [
  "a plurality of", "a pair of", "a set of", "at least one", "one or more", "at least two",
  "two or more", "two", "three", "four",
]

// In each list, a phrase comes before any shorter one that it starts with.
pub const indefinite_articles: List<Str> = counting_articles + ["a", "an"]
pub const definite_articles = ["the", "said"]

// These may follow a definite article, as in "the pair of jaws", and aren't part of the name.
pub const quantifiers: List<Str> = counting_articles.map(article => article.trim_prefix("a "))

const having = ["comprising", "including", "having", "with"]
const has = ["comprises", "comprise", "includes", "include", "has", "have"]
pub const of_the = ["of the", "of said"]
pub const to_be = ["is", "are"]
pub const made_of = ["made of", "made from", "formed of", "formed from", "composed of"]
pub const wherein = ["wherein", "characterized in that", "characterised in that"]

const prepositions = [
  "about", "above", "across", "against", "along", "alongside", "amid", "among", "around", "as",
  "at", "atop", "behind", "below", "beneath", "beside", "between", "beyond", "by", "for", "from",
  "in", "inside", "into", "near", "on", "onto", "outside", "over", "than", "through", "to",
  "toward", "towards", "under", "underneath", "upon", "via", "with", "within",
]

// Besides those that join phrases, these are words whose meaning the checker doesn't model. They're
// reserved so that they're refused, and not taken for part of a name.
const reserved = [
  "absent", "according", "alternatively", "and", "and/or", "being", "but", "cannot", "claim",
  "claims", "consisting", "consists", "devoid", "each", "either", "except", "exclude", "excludes",
  "excluding", "free from", "free of", "further", "if", "instead", "lack", "lacking", "lacks",
  "made", "neither", "never", "no", "non", "none", "nor", "not", "of", "omit", "omits", "omitting",
  "optionally", "or", "other than", "preferably", "rather than", "that", "unless", "unlike", "when",
  "where", "whereas", "whereby", "which", "while", "without",
]

// These point to a part without "a" or "the", so nothing would check that it's there.
const pointers = [
  "aforementioned", "aforesaid", "all", "another", "any", "both", "every", "it", "its", "itself",
  "several", "some", "such", "their", "them", "themselves", "these", "they", "this",
  "those", "whose",
]

pub const number_words = [
  "one", "two", "three", "four", "five", "six", "seven", "eight", "nine", "ten", "eleven", "twelve",
  "thirteen", "fourteen", "fifteen", "sixteen", "seventeen", "eighteen", "nineteen", "twenty",
  "thirty", "forty", "fifty", "sixty", "seventy", "eighty", "ninety", "hundred", "thousand",
]

// These say how much of a part is of some material.
pub const proportions = [
  "entirely", "largely", "mainly", "mostly", "only", "partly", "solely", "wholly",
]

pub const amount_in_words = `write a measurement in digits, as in "having a length of 5 mm"`

pub fn starts_mention(input: Reader, ahead: Int = 0) -> Bool {
  input.sees_any(indefinite_articles, ahead) or input.sees_any(definite_articles, ahead)
}

// Whether a word such as "comprising" starts a list here.
pub fn starts_having(input: Reader, ahead: Int = 0) -> Bool {
  input.sees_any(having, ahead) or opens_list(input, ["defining"], ahead)
}

// Likewise, a word such as "comprises".
pub fn starts_has(input: Reader, ahead: Int = 0) -> Bool {
  input.sees_any(has, ahead) or opens_list(input, ["defines", "define"], ahead)
}

// These verbs aren't reserved, so that "a cavity defining wall" is a name.
fn opens_list(input: Reader, verbs: [Str], ahead: Int) -> Bool {
  input.sees_any(verbs, ahead) and (starts_mention(input, ahead + 1) or input.sees(":", ahead + 1))
}

pub fn is_preposition(input: Reader, ahead: Int = 0) -> Bool {
  input.sees_any(prepositions, ahead) and not starts_mention(input, ahead)
}

pub fn is_pointer(input: Reader, ahead: Int) -> Bool {
  input.sees_any(pointers, ahead) or input.peek(ahead).key.starts_with("there")
}

// Whether this is a word that the language leaves to the drafter.
pub fn is_free(input: Reader, ahead: Int = 0) -> Bool {
  input.peek(ahead).kind == :word
    and not starts_mention(input, ahead)
    and not is_pointer(input, ahead)
    and not [
      having[..],
      has[..],
      to_be[..],
      made_of[..],
      wherein[..],
      prepositions[..],
      reserved[..],
    ].any(phrases => input.sees_any(phrases, ahead))
}

// Whether words such as "twenty-five mm" start here.
pub fn spells_amount(input: Reader, at: Int) -> Bool {
  input.peek(at).key.split('-').all(piece => number_words.has(piece))
    and units.known(input.peek(at + 1).spelling) is not none
}
