import ./helpers { report }

const tool = "A tool comprising: a latch having a spring; and a lever."

test "a name may be used again for another owner's part" {
  rest = each(
    "wherein the lever has a spring",
    "wherein a spring of the lever is flat",
    "further comprising a spring of the lever",
    "further comprising a pawl with a spring",
    "wherein the spring has a spring",
  )
  expect report([tool, "The tool of claim 1, {rest}."]) == []
  expect report(["A tool comprising a spring and a latch having a spring."]) == []
}

test "it's a duplicate if it has the same owner, none, or the invention" {
  rest = each(
    "wherein the latch has a spring",
    "wherein a spring of the latch is flat",
    "wherein the lever is coupled to a spring",
    "further comprising a spring",
    "wherein a spring of the tool is flat",
  )
  expect report([tool, "The tool of claim 1, {rest}."]) == [
    `claim 2: duplicate: "spring" is introduced again, after the spring of the latch of claim 1 [chain 1 > 2]`,
  ]
}

test "it's a duplicate if the earlier part has no owner" {
  first = each("A tool engaging a spring", "A spring")
  expect report(["{first}, comprising a lever having a spring."])
    == [`claim 1: duplicate: "spring" is introduced again, after the spring of claim 1`]
}

test "a part has no owner on a chain where that doesn't resolve" {
  expect report([
    "A tool comprising a lever.",
    "The tool of claim 1, further comprising a latch.",
    "The tool of claim 1 or 2, wherein the latch has a spring.",
    "The tool of claim 2 or 3, wherein the lever has a spring.",
  ])
    == [
      `claim 3: missing: "the latch" has no introduction; claim 2 has one, but isn't inherited [chain 1 > 3]`,
      `claim 4: duplicate: "spring" is introduced again, after the spring of claim 3 [chain 1 > 3 > 4]`,
    ]
}

test "the part that's named is one that it's a duplicate of" {
  expect report([
    tool,
    "The tool of claim 1, wherein the lever has a spring.",
    "The tool of claim 1 or 2, wherein the lever has a spring.",
  ])
    == [
      `claim 3: duplicate: "spring" is introduced again, after the spring of the lever of claim 2 [chain 1 > 2 > 3]`,
    ]
}

test "two parts of one name share no limits" {
  expect report([
    "A tool comprising a shaft having a tip having a diameter of 2 to 4 mm.",
    "The tool of claim 1, further comprising a rod having a tip having a diameter of 8 to 9 mm.",
    "The tool of claim 2, wherein the diameter of the tip of the rod is 8 mm.",
    "The tool of claim 2, wherein the tip of the shaft has a diameter of 8 mm.",
  ])
    == [
      `claim 4: contradictory: the diameter of the tip of the shaft, 8 mm, contradicts "2 to 4 mm" in claim 1 [chain 1 > 2 > 4]`,
    ]
}
