// Tells the form of a single word from its spelling: plural, participle, adverb or active verb.

// These look like verbs or adverbs.
const nouns = [
  "anomaly", "assembly", "award", "bearing", "belly", "building", "bushing", "butterfly", "casing",
  "ceiling", "coating", "coupling", "crucible", "dolly", "family", "fitting", "flatbed", "fly",
  "gully", "housing", "jelly", "lining", "opening", "ply", "reply", "reward", "ring", "spacing",
  "spring", "string", "subassembly", "supply", "tubing", "turntable", "ward", "winding", "wing",
  "wiring",
]

const irregular_plurals = ["feet", "radii", "teeth"]

// These are never plurals.
const singulars_in_s = ["bias", "canvas", "gas", "lens", "series"]

// These may follow "a", as may any word in "-ics". They aren't with the singulars, because they
// count as plurals everywhere else: "between the scissors" needs no second part.
const plurals_after_a = [
  "bellows", "communications", "forceps", "glasses", "goggles", "means", "pliers", "scissors",
  "shears", "tongs", "tweezers",
]

const adverb_endings = ["ly", "ward", "wards", "wise"]

const irregular_adverbs = [
  "almost", "also", "always", "anywhere", "apart", "away", "down", "far", "just", "less", "more",
  "much", "off", "out", "so", "somewhat", "somewhere", "throughout", "together", "up", "very",
]

pub const irregular_participles = [
  "bent", "borne", "built", "chosen", "cut", "drawn", "driven", "fed", "held", "hidden", "hung",
  "kept", "laid", "sewn", "shown", "slid", "spun", "stuck", "sunk", "taken", "tied", "used", "worn",
  "wound", "woven",
]

// Before "of the", these say where a part is, and give it no owner.
pub const positions: List<Str> = [
  "aft", "ahead", "distal", "downstream", "inboard", "outboard", "proximal", "upstream",
]

// These are used as participles are, and may also follow one, as in "mounted parallel to".
pub const relating_adjectives: List<Str> = positions + [
  "able", "adjacent", "close", "coaxial", "complementary", "concentric", "coplanar", "different",
  "distant", "distinct", "external", "flush", "free", "identical", "integral", "internal", "next",
  "normal", "opposite", "orthogonal", "parallel", "perpendicular", "proximate", "relative",
  "remote", "resistant", "responsive", "sensitive", "separate", "similar", "transparent",
  "transverse",
]

// Gives "engage", "engages" and "engaging" the same spelling, which needn't be a word.
pub fn stem(verb: Str) -> Text {
  if verb.strip_suffix("ies") is some(start) { return "{start}y" }
  root = (verb.strip_suffix("ing") else verb.trim_suffix("s")).trim_suffix("e")

  // "Taping" and "tapes" keep their "e", which tells them from "tapping" and "taps".
  if is_short_syllable(root) and verb.trim_suffix("s") != root { return "{root}e" }
  is_doubled =
    root.size > 1 and root[root.size - 1].is_letter() and root[root.size - 1] == root[root.size - 2]
  if is_doubled { root[..root.size - 1] } else { root }
}

const vowels = ascii_set("aeiou")

// Whether "-ing" would double the last letter, as it does in "tap" and not in "seal" or "fix".
fn is_short_syllable(root: Str) -> Bool {
  root.find_in(vowels) == root.size - 2 and not "aeiouwxy".has(root[root.size - 1])
}

// Whether a word has this ending, and isn't a known noun. In "O-ring", the last piece decides.
pub fn has_suffix(word: Str, ending: Str) -> Bool {
  word.ends_with(ending) and not nouns.has(word.cut_last('-').1 else word)
}

pub fn is_plural(name: [Text]) -> Bool {
  noun = name[name.size - 1]
  is_singular = singulars_in_s.has(noun) or ["ss", "us", "is"].any(ending => noun.ends_with(ending))
  irregular_plurals.has(noun) or (noun.ends_with("s") and not is_singular)
}

// Whether a word can't be a noun after "a". It's then a plural, or a verb such as "interlocks".
pub fn is_plural_or_verb(word: Str) -> Bool {
  is_plural([word]) and not plurals_after_a.has(word) and not word.ends_with("ics")
}

// Whether a word could be a verb such as "engages" or "engaging".
pub fn is_active(word: Str) -> Bool { has_suffix(word, "ing") or word.ends_with("s") }

// The sizes rule out "sled" and "cable".
pub fn is_participle(word: Str) -> Bool {
  irregular_participles.has(word)
    or relating_adjectives.has(word)
    or (word.size > 4 and has_suffix(word, "ed") and not word.ends_with("eed"))
    or (word.size > 5 and (has_suffix(word, "able") or has_suffix(word, "ible")))
}

pub fn is_adverb(word: Str) -> Bool {
  irregular_adverbs.has(word)
    or (adverb_endings.any(ending => has_suffix(word, ending)) and not word.has('-'))
}

// Before a verb, an adverb may have a hyphen, as in "non-rotatably mounted on".
pub fn can_precede_verb(word: Str) -> Bool { is_adverb(word) or has_suffix(word, "ly") }
