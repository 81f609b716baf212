import ./helpers { report }

const tool = """
  A tool comprising: a grip that is hollow; a nut; and a long rod made of steel or brass, engaging
  the nut and having a length of 10 to 20 mm.
  """

test "a claim that repeats its parent is reported, whatever the wording" {
  rest = each(
    "",
    ", wherein the rod is made of brass or steel",
    ", wherein the length of the long rod is between 1 and 2 cm",
    ", wherein the rod engages the nut and the grip is hollow",
    ", wherein the tool includes the nut",
  )
  expect report([tool, "The tool of claim 1{rest}."])
    == ["claim 2: redundant: it adds nothing to claim 1"]
}

test "one new thing is enough" {
  rest = each(
    "further comprising a cap",
    "and the rod is made of steel",
    "and the length of the rod is more than 10 mm and at most 20 mm",
    "and the rod has a width of 10 to 20 mm",
    "and the rod is hollow",
    "and the rod engages the grip",
    "and the nut engages the rod",
  )
  expect report([tool, "The tool of claim 1, wherein the grip is hollow, {rest}."]) == []
}

test "each parent is judged separately" {
  expect report([
    tool,
    "The tool of claim 1, wherein the rod is made of steel.",
    "The tool of claim 1 or 2, wherein the rod is made of steel.",
  ]) == ["claim 3: redundant: it adds nothing to claim 2"]
}

test "a claim that narrows one of its parent's chains adds something" {
  expect report([
    tool,
    "The tool of claim 1, wherein the rod is made of steel.",
    "The tool of claim 1 or 2, further comprising a cap.",
    "The tool of claim 3, wherein the rod is made of steel.",
  ]) == []
}

test "a range may repeat two limits at once" {
  expect report([
    "A rod having a length of at least 5 mm and a length of at most 9 mm.",
    "The rod of claim 1, having a length of 5 to 9 mm.",
  ]) == ["claim 2: redundant: it adds nothing to claim 1"]
}

test "a verb that only looks like an inherited one adds something" {
  expect report([
    "A tool comprising a hole and a bit filling the hole.",
    "The tool of claim 1, wherein the bit files the hole.",
  ]) == []
}

test "60 claims are checked in time, though the last has three ambiguous references" {
  var sentences: List<Text> = ["A tool."]
  for number in 2..60 {
    sentences.push(
      "The tool of any preceding claim, comprising a p{number} {["pin", "nut", "cap"][number % 3]}."
    )
  }

  sentences.push("The tool of any preceding claim, wherein the pin is between the nut and the cap.")
  expect report(sentences).map(line => copy line.split(':').list()[1].trim()).join(" ")
    == "missing ambiguous missing ambiguous missing ambiguous"
}

test "a repeat follows its part, however it's named" {
  rod = "A tool comprising a rod having a red tip made of tin, and a nut having a blue tip."
  expect report([rod, "The tool of claim 1, wherein the tip of the rod is made of tin."])
    == ["claim 2: redundant: it adds nothing to claim 1"]
  expect report([rod, "The tool of claim 1, wherein the tip of the nut is made of tin."]) == []
}
