import ./helpers { report }

const tool =
  "A tool comprising a long rod made of steel or brass and having a length of 10 to 20 mm."

fn narrowed(clause: Str) -> List<Text> {
  report([tool, "The tool of claim 1, further comprising a nut, wherein {clause}."])
}

test "a limit inside the inherited one passes" {
  expect narrowed(
    each(
      "the length of the rod is 1 to 2 cm",
      "the rod has a width of 50 mm",
      "the nut has a length of 50 mm",
      "the rod is made of stainless steel",
      "the nut is made of tin and is softer than steel",
    )
  ) == []
}

test "a range that reaches outside is reported, however slightly" {
  range = each("15 to 20.000000001 mm", "9 to 15 mm", "at least 15 mm", "0.5 to 0.8 in")
  expect narrowed("the length of the rod is {range}") == [
    "claim 2: broader: the length of the rod, {range}, reaches outside \"10 to 20 mm\" in claim 1 [chain 1 > 2]",
  ]
}

test "a range that shares no value, or no unit, is reported" {
  expect narrowed("the rod has a length of more than 2 cm") == [
    `claim 2: contradictory: the length of the rod, more than 2 cm, contradicts "10 to 20 mm" in claim 1 [chain 1 > 2]`,
  ]
  expect narrowed("the rod has a length of 15") == [
    `claim 2: incomparable: the length of the rod, 15, can't be compared with "10 to 20 mm" in claim 1 [chain 1 > 2]`,
  ]
}

test "materials may be contradicted or broadened" {
  expect narrowed("the rod is made of wood") == [
    `claim 2: contradictory: the material of the rod, wood, contradicts "steel or brass" in claim 1 [chain 1 > 2]`,
  ]
  expect narrowed("the rod is made of wood or brass") == [
    `claim 2: broader: the material of the rod, wood or brass, reaches outside "steel or brass" in claim 1 [chain 1 > 2]`,
  ]
}

test "a material that an earlier claim named needs no `made of`" {
  expect narrowed("the nut is brass and is capable of turning and is cast steel") == [
    `claim 2: contradictory: the material of the nut, cast steel, contradicts "brass" in claim 2 [chain 1 > 2]`,
  ]
}

test "what a part is for isn't its material" {
  expect narrowed("the nut is for steel and is made of tin") == []
}

test "one claim can contradict itself" {
  expect report(["A rod having a length between 9 and 5 mm."])
    == ["claim 1: contradictory: the length of the rod, between 9 and 5 mm, allows no value"]
  expect report(["A rod having a length of at least 9 mm and a length of at most 5 mm."]) == [
    `claim 1: contradictory: the length of the rod, at most 5 mm, contradicts "at least 9 mm" in claim 1`,
  ]
  expect report(["A rod having a length of at least 5 mm and a length of at most 9 mm."]) == []
}

test "a sibling's limit counts only on a chain that goes through it" {
  expect report([
    tool,
    "The tool of claim 1, wherein the length of the rod is 10 to 12 mm.",
    "The tool of claim 1, wherein the length of the rod is 18 to 20 mm.",
    "The tool of claim 2 or 3, further comprising a short rod.",
    "The tool of claim 4, wherein the length of the long rod is 19 mm.",
  ])
    == [
      `claim 5: contradictory: the length of the long rod, 19 mm, contradicts "10 to 12 mm" in claim 2 [chain 1 > 2 > 4 > 5]`,
    ]
}

test "a limit on an ambiguous reference binds neither part" {
  expect report([
    "A tool comprising a long rod and a short rod, wherein the rod is made of tin.",
    "The tool of claim 1, wherein the long rod is made of wood.",
  ])
    == [
      `claim 1: ambiguous: "the rod" could be the long rod of claim 1 or the short rod of claim 1`,
    ]
}

test "only a definite property is short for a longer one" {
  pipe = "A pipe having a wall thickness of 1 mm."
  expect report([pipe, "The pipe of claim 1, having a thickness of 9 mm."]) == []
  expect report([pipe, "The pipe of claim 1, wherein the thickness of the pipe is 9 mm."]).size == 1
}

test "a range is compared with its own part's, whatever is said in between" {
  opening = each(
    "comprising a rod between a seat and a fork and having",
    "comprising a rod and a nut, the rod further having",
    "comprising a rod, wherein the rod has a tip that is hollow and a grip, and has",
    "comprising a rod, wherein the rod comprises: a tip that is hollow; and has",
  )
  expect report([
    "A tool {opening} a length of 10 mm.",
    "The tool of claim 1, wherein the rod has a length of 50 mm.",
  ])
    == [
      `claim 2: contradictory: the length of the rod, 50 mm, contradicts "10 mm" in claim 1 [chain 1 > 2]`,
    ]
}

test "common materials need no definition" {
  expect report(["A rod made of steel.", "The rod of claim 1, wherein the rod is wood."]) == [
    `claim 2: contradictory: the material of the rod, wood, contradicts "steel" in claim 1 [chain 1 > 2]`,
  ]
  expect report(["A rod made of a metal.", "The rod of claim 1, made of steel."]) == []
}

test "a property that could be either of two is ambiguous, and isn't a repeat" {
  expect report([
    "A tool comprising a rod having an inner diameter of 10 to 12 mm and an outer diameter of 10 to 20 mm.",
    "The tool of claim 1, wherein the diameter of the rod is 10 to 12 mm.",
  ])
    == [
      `claim 2: ambiguous: "the diameter" could be the inner diameter of claim 1 or the outer diameter of claim 1 [chain 1 > 2]`,
    ]
}

test "a short name can be ambiguous on one chain, and reach outside on another" {
  expect report([
    "A tool comprising a rod having an outer diameter of 10 to 20 mm.",
    "The tool of claim 1, wherein the rod has an inner diameter of 5 to 8 mm.",
    "The tool of claim 1 or 2, wherein the diameter of the rod is 15 to 25 mm.",
    "The tool of claim 1, wherein the diameter of the rod is 12 mm.",
  ])
    == [
      `claim 3: ambiguous: "the diameter" could be the outer diameter of claim 1 or the inner diameter of claim 2 [chain 1 > 2 > 3]`,
      `claim 3: broader: the diameter of the rod, 15 to 25 mm, reaches outside "10 to 20 mm" in claim 1 [chain 1 > 3]`,
    ]
}

test "a range stays with the property that it was for, and a longer name starts a new one" {
  expect report([
    "A tool comprising a rod having an outer diameter of 5 to 10 mm, wherein the thickness of the rod is 1 to 2 mm.",
    "The tool of claim 1, wherein the diameter of the rod is 6 to 8 mm.",
    "The tool of claim 2, wherein the inner diameter of the rod is 2 mm.",
    "The tool of claim 2, wherein the rod has an outer diameter of 9 mm.",
    "The tool of claim 1, wherein the wall thickness of the rod is 1 to 2 mm.",
    "The tool of claim 2, wherein the diameter of the rod is 7 mm.",
  ])
    == [
      `claim 4: contradictory: the outer diameter of the rod, 9 mm, contradicts "6 to 8 mm" in claim 2 [chain 1 > 2 > 4]`,
    ]
}

test "a range follows its part, whether either names the owner or not" {
  first = each("the red tip", "the tip of the shaft", "the red tip of the drive shaft of the tool")
  second = each("the tip", "the red tip of the shaft", "the tip of the drive shaft")
  expect report([
    "A tool comprising a drive shaft having a red tip, wherein the length of {first} is 5 mm.",
    "The tool of claim 1, comprising a nut, wherein the length of {second} is 4 to 6 mm.",
  ])
    == [
      "claim 2: broader: the length of {second}, 4 to 6 mm, reaches outside \"5 mm\" in claim 1 [chain 1 > 2]",
    ]
}

test "a part's limits bind neither its owner nor its own parts" {
  expect report([
    "A tool comprising a shaft made of steel and having a tip having a length of 2 mm.",
    "The tool of claim 1, wherein the tip of the shaft is made of rubber.",
    "The tool of claim 2, wherein the length of the shaft is 90 mm.",
    "The tool of claim 3, wherein a core of the tip is wood and has a length of 1 mm.",
  ]) == []
}

test "a finding names a part's owners only if they're written there" {
  expect report([
    "A rod having a tip having a mass of 2 to 1 g, wherein a core of the tip has a mass of 2 to 1 g.",
  ])
    == [
      "claim 1: contradictory: the mass of the tip, 2 to 1 g, allows no value",
      "claim 1: contradictory: the mass of the core of the tip, 2 to 1 g, allows no value",
    ]
}

test "the material of a part is judged as `made of` is" {
  expect report([
    "A tool comprising a rod made of aluminum.",
    "The tool of claim 1, wherein a material of the rod is wood.",
    "The tool of claim 1, wherein the material of the rod is aluminium.",
  ])
    == [
      `claim 2: contradictory: the material of the rod, wood, contradicts "aluminum" in claim 1 [chain 1 > 2]`,
      "claim 3: redundant: it adds nothing to claim 1",
    ]
}

test "any word after `the material of the rod is` is a material, so a quality is worded otherwise" {
  rod = "A tool comprising a rod made of steel."
  expect report([rod, "The tool of claim 1, wherein the material of the rod is magnetic."]) == [
    `claim 2: contradictory: the material of the rod, magnetic, contradicts "steel" in claim 1 [chain 1 > 2]`,
  ]
  quality = each("magnetic", "made of magnetic steel")
  expect report([rod, "The tool of claim 1, wherein the rod is {quality}."]) == []
}
