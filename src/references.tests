import ./helpers { report }

test "a reference may leave out a name's first words" {
  expect report([
    "A bike comprising a front wheel.",
    "The bike of claim 1, wherein the wheel is round and said front wheel is hollow.",
  ]) == []
  expect report(["A bike comprising a flywheel, a wheel hub and the wheel."])
    == [`claim 1: missing: "the wheel" has no introduction`]
}

test "a part has to be introduced first" {
  expect report(["A bike comprising the bell and a bell."])
    == [`claim 1: missing: "the bell" has no introduction until later in this claim`]
}

test "a sibling's part never counts" {
  expect report([
    "A bike.",
    "The bike of claim 1, further comprising a bell.",
    "The bike of claim 1, comprising the bell.",
  ])
    == [
      `claim 3: missing: "the bell" has no introduction; claim 2 has one, but isn't inherited [chain 1 > 3]`,
    ]
}

test "each alternative may bring its own part" {
  expect report([
    "A bike.",
    "The bike of claim 1, further comprising a disc brake.",
    "The bike of claim 1, further comprising a drum brake.",
    "The bike of claim 2 or 3, wherein the brake is hydraulic.",
  ]) == []
}

test "a reference can be missing on one chain and ambiguous on another" {
  expect report([
    "A bike.",
    "The bike of claim 1, further comprising a disc brake.",
    "The bike of claim 2, further comprising a drum brake.",
    "The bike of any preceding claim, further comprising a bell.",
    "The bike of claim 4, comprising the brake.",
  ])
    == [
      `claim 5: missing: "the brake" has no introduction; claim 2 has one, but isn't inherited [chain 1 > 4 > 5]`,
      `claim 5: ambiguous: "the brake" could be the disc brake of claim 2 or the drum brake of claim 3 [chain 1 > 2 > 3 > 4 > 5]`,
    ]
}

test "a name that's introduced twice on a chain is reported" {
  expect report(["A bike comprising a bell.", "The bike of claim 1, further comprising a bell."])
    == [`claim 2: duplicate: "bell" is introduced again, after the bell of claim 1 [chain 1 > 2]`]
}

test "a dependent claim's opening words can only mean the invention" {
  expect report([
    "A water valve comprising a check valve and a seat.",
    "The valve of claim 1, further comprising a stem.",
    "The seat of claim 1, further comprising a seal.",
  ]) == [`claim 3: missing: claim 1 is for the water valve, not "the seat" [chain 1 > 3]`]
}

test "a second rod makes `the rod` ambiguous, however it's described" {
  description = each("spaced apart from", "disposed adjacent", "separate from")
  expect report([
    "A tool comprising a first rod and a second rod {description} the first rod, wherein the rod is hollow.",
  ])
    == [
      `claim 1: ambiguous: "the rod" could be the first rod of claim 1 or the second rod of claim 1`,
    ]
}

test "an earlier part is named with all its owners, short of the invention" {
  expect report([
    "A tool comprising a red pin and a drive rod having a tip with a blue pin.",
    "The tool of claim 1, wherein the rod is coupled to a green pin and the pin is flat.",
  ])
    == [
      `claim 2: ambiguous: "the pin" could be the red pin of claim 1 or the blue pin of the tip of the drive rod of claim 1 or the green pin of claim 2 [chain 1 > 2]`,
    ]
}
