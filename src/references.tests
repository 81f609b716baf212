import ./helpers { report }

test "a reference may leave out a name's first words" {
  expect report([
    "A bike comprising a front wheel.",
    "The bike of claim 1, wherein the wheel is round and said front wheel is hollow.",
  ]) == []
  expect report(["A bike comprising a flywheel, a wheel hub and the wheel."])
    == [`claim 1: missing: "the wheel" has no introduction`]
}

test "a part has to be introduced first" {
  expect report(["A bike comprising the bell and a bell."])
    == [`claim 1: missing: "the bell" has no introduction until later in this claim`]
}

test "a sibling's part never counts" {
  expect report([
    "A bike.",
    "The bike of claim 1, further comprising a bell.",
    "The bike of claim 1, comprising the bell.",
  ])
    == [
      `claim 3: missing: "the bell" has no introduction; claim 2 has one, but isn't inherited [chain 1 > 3]`,
    ]
}

test "each alternative may bring its own part" {
  expect report([
    "A bike.",
    "The bike of claim 1, further comprising a disc brake.",
    "The bike of claim 1, further comprising a drum brake.",
    "The bike of claim 2 or 3, wherein the brake is hydraulic.",
  ]) == []
}

test "a reference can be missing on one chain and ambiguous on another" {
  expect report([
    "A bike.",
    "The bike of claim 1, further comprising a disc brake.",
    "The bike of claim 2, further comprising a drum brake.",
    "The bike of any preceding claim, further comprising a bell.",
    "The bike of claim 4, comprising the brake.",
  ])
    == [
      `claim 5: missing: "the brake" has no introduction; claim 2 has one, but isn't inherited [chain 1 > 4 > 5]`,
      `claim 5: ambiguous: "the brake" could be the disc brake of claim 2 or the drum brake of claim 3 [chain 1 > 2 > 3 > 4 > 5]`,
    ]
}

test "a name that's introduced twice on a chain is reported" {
  expect report(["A bike comprising a bell.", "The bike of claim 1, further comprising a bell."])
    == [`claim 2: duplicate: "bell" is introduced again, after the bell of claim 1 [chain 1 > 2]`]
}

test "a dependent claim's opening words can only mean the invention" {
  expect report([
    "A water valve comprising a check valve and a seat.",
    "The valve of claim 1, further comprising a stem.",
    "The seat of claim 1, further comprising a seal.",
  ]) == [`claim 3: missing: claim 1 is for the water valve, not "the seat" [chain 1 > 3]`]
}

test "a second rod makes `the rod` ambiguous, however it's described" {
  description = each("spaced apart from", "disposed adjacent", "separate from")
  expect report([
    "A tool comprising a first rod and a second rod {description} the first rod, wherein the rod is hollow.",
  ])
    == [
      `claim 1: ambiguous: "the rod" could be the first rod of claim 1 or the second rod of claim 1`,
    ]
}

test "an earlier part is named with all its owners, short of the invention" {
  expect report([
    "A tool comprising a red pin and a drive rod having a tip with a blue pin.",
    "The tool of claim 1, wherein the rod is coupled to a green pin and the pin is flat.",
  ])
    == [
      `claim 2: ambiguous: "the pin" could be the red pin of claim 1 or the blue pin of the tip of the drive rod of claim 1 or the green pin of claim 2 [chain 1 > 2]`,
    ]
}

const tool =
  "A tool comprising: a shaft having a red end and a blue end; and a rod having a flat end."

test "an owner's part has to be its own" {
  (phrase, finding) = each(
    ("the red end of the rod", `missing: "the red end of the rod" has no introduction`),
    ("the flat end of the tool", `missing: "the flat end of the tool" has no introduction`),
    (
      "the end of said shaft",
      `ambiguous: "the end of the shaft" could be the red end of the shaft of claim 1 or the blue end of the shaft of claim 1`,
    ),
  )
  expect report([tool, "The tool of claim 1, wherein {phrase} is hollow."])
    == ["claim 2: {finding} [chain 1 > 2]"]
}

test "an owner tells like parts apart" {
  phrase = each("the end of the rod", "the red end of the shaft of the tool", "an end of the tool")
  expect report([tool, "The tool of claim 1, wherein {phrase} is hollow."]) == []
}

test "if an owner doesn't resolve, only it is reported" {
  expect report([tool, "The tool of claim 1, wherein the slot of the tip of the lever is flat."])
    == [`claim 2: missing: "the lever" has no introduction [chain 1 > 2]`]
  expect report([tool, "The tool of claim 1, wherein the slot of the tip of the rod is flat."])
    == [`claim 2: missing: "the tip of the rod" has no introduction [chain 1 > 2]`]
}

test "a part's owner is the one that it had when it was introduced, on that chain" {
  expect report([
    "A bike comprising a disc brake.",
    "The bike of claim 1, further comprising a drum brake.",
    "The bike of claim 1 or 2, wherein a pad of the brake is flat.",
    "The bike of claim 3, comprising a rim brake, wherein the pad of the disc brake is hollow.",
  ])
    == [
      `claim 3: ambiguous: "the brake" could be the disc brake of claim 1 or the drum brake of claim 2 [chain 1 > 2 > 3]`,
      `claim 4: missing: "the pad of the disc brake" has no introduction [chain 1 > 2 > 3 > 4]`,
    ]
}

test "an owner is resolved before the part that it introduces" {
  expect report(["A tube, wherein an inner tube of the tube is flat."]) == []
}
