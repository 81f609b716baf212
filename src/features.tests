// A part in a feature needs its article, or nothing would check that it's there.
import ./helpers { errors, facts }

const words_of_place = [
  "above", "across", "adjacent", "against", "along", "alongside", "amid", "among", "around", "atop",
  "behind", "below", "beneath", "beside", "beyond", "inside", "into", "near", "on", "onto",
  "opposite", "outside", "over", "through", "to", "toward", "under", "underneath", "upon", "within",
]

// Each way that a preposition may be followed by a word with no article.
const loose_phrases = [
  "used as",
  "held at",
  "held by",
  "for",
  "capable of hanging from",
  "mounted in",
  "longer than",
  "filled with",
  "held at one end by",
  "resistant to",
  "coupled to",
  "mounted on top of",
  "mounted inside of",
]

test "a part that has no `a` or `the` is refused at its place" {
  (before, word, after) = each(
    ("wherein the rod is coupled to", "this", "frame"),
    ("wherein the rod is held by", "another", "frame"),
    ("wherein the rod is coupled to", "it", ""),
    ("comprising a nut engaging", "such", "frame"),
    ("comprising a nut coupled", "thereto", ""),
    ("defined in", "any", "preceding claim"),
    ("wherein the rod is coupled to", "frame", ""),
    ("wherein the rod is mounted directly on", "frame", "by a bolt"),
    ("comprising a rod extending through", "main", "frame"),
    ("wherein the rod is coupled to", "hub", "of the wheel"),
    ("wherein the rod is mounted upon", "frame", ""),
    ("wherein the rod is adjacent", "frame", ""),
    ("wherein the cord is wound", "therearound", ""),
    ("as defined in a preceding", "claim", ""),
    ("wherein the rod is integral with", ";", "and a nut"),
  )
  [error] = errors("1. A bike {before}\n{word} {after}.") else panic("it wasn't refused")
  expect error.starts_with("2:1: expected") and error.ends_with("but found \"{word}\"")
}

test "a word after a preposition needn't be a part" {
  (feature, expected) = each(
    ("filled with water", "filled with water(rod)"),
    ("resistant to corrosion", "resistant to corrosion(rod)"),
    ("mounted on top of the fork", "mounted on top of(rod, fork)"),
    ("mounted inside of the fork", "mounted inside of(rod, fork)"),
    ("mounted to rotate about the hub", "mounted to rotate about(rod, hub)"),
    ("movable to strike the bell", "movable to strike(rod, bell)"),
    ("coupled at one end to the fork", "coupled at one end to(rod, fork)"),
    ("coupled to one of the forks", "coupled to one of(rod, forks)"),
    ("held at opposite ends by the fork", "held at opposite ends by(rod, fork)"),
    ("in contact with the fork", "in contact with(rod, fork)"),
  )
  expect facts("wherein the rod is {feature}") == expected
}

test "each word of place leads to a part, and is refused without one" {
  place = each(words_of_place)
  expect facts("comprising a rod held {place} the hub") == "has(bike, rod) held {place}(rod, hub)"
  for rest in ["{place} hub", "{place} hub of the wheel", "there{place}"] {
    expect errors("1. A rod that is held {rest}.").size == 1
  }
}

test "a sibling's part doesn't pass by dropping its article after `in`" {
  text = """
    1. A tool comprising a rod.
    2. The tool of claim 1, further comprising a main frame.
    3. The tool of claim 1, wherein the rod is mounted in frame.
    """
  expect errors(text) == [`3:55: expected "a" or "the", but found "frame"`]
}

test "words that end a phrase are refused just if `the` would make them fit an earlier part" {
  phrase = each(loose_phrases)
  ending = each("", "and is hollow", "; and a nut", "having a tip", ", the rod being hollow")
  rod = "a rod that is {phrase}\npivot pin {ending}"
  for (name, does_fit) in [
    ("pivot pin", true),
    ("long pivot pin", true),
    ("pin", false),
    ("pivot pins", false),
    ("pivot pin cap", false),
  ] {
    expected: List<Text> = if does_fit {
      [`2:1: expected "a" or "the", but found "pivot"`]
    } else {
      []
    }

    for text in [
      "1. A tool comprising a {name} and {rod}.",
      "1. A tool comprising a {name}. 2. The tool of claim 1, comprising {rod}.",
      "1. A tool. 2. The tool of claim 1, having a {name}. 3. The tool of claim 1, having {rod}.",
      "1. A {name}. 2. A tool comprising {rod}.",
    ] {
      expect (text, errors(text)) == (text, expected)
    }

    expect errors("1. A tool comprising {rod}; and a {name}. 2. A {name}.") == []
  }
}

test "a count doesn't hide a dropped article" {
  count = each("pair of", "plurality of", "set of")
  expect errors("1. A tool comprising a {count} jaws and a rod held by {count} jaws.").size == 1
}

test "words pass if their phrase goes on, or if nothing introduced them as a part" {
  feature = each(
    "in contact with the frame",
    "held in contact by friction",
    "mounted in frame by a bolt",
    "configured to pivot",
    "uniform in length",
    "held by nut",
  )
  expect errors(
    "1. A tool having a length of 5 mm, a contact, a frame, a pivot, the nut and a rod that is {feature}."
  ) == []
}
