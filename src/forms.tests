test "the forms of a verb share a stem" {
  (finite, participle) = each(
    ("engages", "engaging"),
    ("carries", "carrying"),
    ("grips", "gripping"),
    ("passes", "passing"),
    ("hold", "holding"),
    ("pass", "passing"),
  )
  expect stem(finite) == stem(participle)
}

const verbs = [
  "file files filing",
  "fill fills filling",
  "tape tapes taping",
  "tap taps tapping",
  "plane planes planing",
  "plan plans planning",
  "mate mates mating",
  "mat mats matting",
  "stripe stripes striping",
  "strip strips stripping",
  "fix fixes fixing",
  "use uses using",
  "guide guides guiding",
  "cover covers covering",
  "control controls controlling",
  "add adds adding",
  "press presses pressing",
  "seal seals sealing",
  "spray sprays spraying",
  "dry dries drying",
]

test "two words share a stem just when they're forms of one verb" {
  (left, right) = (each(verbs), each(verbs))
  for one in left.words() {
    for other in right.words() {
      expect (one, other, stem(one) == stem(other)) == (one, other, left == right)
    }
  }
}
