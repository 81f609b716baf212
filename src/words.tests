import ./reader { SyntaxError }

fn first_name(text: Str) -> Text {
  var input = Reader(text)
  read_name(edit input, "a name").join(" ")
}

test "a name ends at a mark, a word of the language or a verb" {
  rest = each(
    "",
    ", a seat",
    "and a seat",
    "having a hub",
    "formed of steel",
    "in the fork",
    "glued to the fork",
    "rotatably mounted on the fork",
    "adjacent the fork",
    "movable along a rail",
    "engaging at least one rail",
    "carries the frame",
    "extending from the fork",
    "meshes with the gear",
    "according to claim 1",
    "characterized in that",
  )
  expect first_name("Front wheel {rest}") == "front wheel"
}

test "a noun that looks like a verb stays in the name" {
  name = each(
    "coil spring",
    "rubber o-ring",
    "hinge assembly",
    "brake cable",
    "top speed",
    "test bed",
    "electrical contacts",
    "through hole",
    "threaded rod",
    "wheel dolly",
    "sea-lily",
  )
  expect first_name("{name} on the frame") == name
  expect first_name("{name} mounted on the frame") == name
}

test "a name isn't guessed" {
  expect first_name(each("cord dangling from the frame", "and", "5", "")) fails SyntaxError { .. }
}

test "the forms of a verb share a stem" {
  (finite, participle) = each(
    ("engages", "engaging"),
    ("carries", "carrying"),
    ("grips", "gripping"),
    ("passes", "passing"),
    ("hold", "holding"),
    ("pass", "passing"),
  )
  expect stem(finite) == stem(participle)
}

const verbs = [
  "file files filing",
  "fill fills filling",
  "tape tapes taping",
  "tap taps tapping",
  "plane planes planing",
  "plan plans planning",
  "mate mates mating",
  "mat mats matting",
  "stripe stripes striping",
  "strip strips stripping",
  "fix fixes fixing",
  "use uses using",
  "guide guides guiding",
  "cover covers covering",
  "control controls controlling",
  "add adds adding",
  "press presses pressing",
  "seal seals sealing",
  "spray sprays spraying",
  "dry dries drying",
]

test "two words share a stem just when they're forms of one verb" {
  (left, right) = (each(verbs), each(verbs))
  for one in left.words() {
    for other in right.words() {
      expect (one, other, stem(one) == stem(other)) == (one, other, left == right)
    }
  }
}
