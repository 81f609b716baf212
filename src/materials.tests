import ./helpers { errors, facts, report, report_text }

fn choices(text: Str) -> List<Material> {
  var glossary = Glossary()
  var input = Reader(
    "Steel, brass and bronze are kinds of alloy. Alloy is a kind of metal. Plexiglas is a kind of perspex. Perspex is a kind of plexiglas. {text}"
  )
  for _ in 0..4 { glossary.read_definition(edit input) }
  glossary.read_choices(edit input)
}

test "a list of materials runs to its `or`" {
  (text, names) = each(
    ("steel, cast iron, or tin, a seat", "steel/cast iron/tin"),
    ("a metal, a plastic or an elastomer", "metal/plastic/elastomer"),
    ("steel, a seat made of tin or brass", "steel"),
    ("a metal, a seat, and a bell", "metal"),
  )
  expect choices(text).map(choice => choice.name).join("/") == names
}

test "a material is within each of its kinds" {
  broader = each("stainless steel", "steel", "alloy", "wood or metal")
  expect are_within(choices("stainless steel"), choices(broader))
}

test "a broader material overlaps, and an unrelated one doesn't" {
  expect not are_within(choices("metal"), choices("steel or brass"))
  expect overlap(choices("metal"), choices("wood or steel"))
  expect not overlap(choices("brass"), choices("wood or steel"))
}

test "two materials that are kinds of each other are the same" {
  expect are_within(choices("plexiglas"), choices("perspex"))
  expect are_within(choices("perspex"), choices("plexiglas"))
}

// Each common material, and everything else that it is.
const common: List<(Text, Text)> = [
  ("steel iron aluminum aluminium copper brass bronze titanium", "metal"),
  ("nylon polyethylene polypropylene polycarbonate", "plastic polymer"),
  ("rubber silicone", "elastomer polymer"),
  ("plastic elastomer", "polymer"),
  ("metal polymer wood glass ceramic", ""),
]

fn is_kind_of(name: Str, family: Str) -> Bool {
  common.any(((names, families)) => names.words().has(name) and families.words().has(family))
}

// The kinds of finding for a rod of one material, when a later claim says that it's another.
fn verdict(first: Str, second: Str) -> Text {
  report(["A rod made of {first}.", "The rod of claim 1, wherein the rod is {second}."])
    .map(line => copy line.split(':').list()[1].trim())
    .join(" ")
}

test "any two common materials are judged by their kinds, with or without `made of`" {
  names = common.flat_map(row => row.0.words().map(name => copy name))
  verb = each("", "made of")
  for first in names {
    for second in names {
      is_aluminum = [first, second].all(name => name is "aluminum" | "aluminium")
      expected: Text = if first == second or is_aluminum {
        "redundant"
      } else if is_kind_of(second, first) {
        ""
      } else if is_kind_of(first, second) {
        "redundant broader"
      } else {
        "contradictory"
      }

      expect (first, second, verdict(first, "{verb} {second}")) == (first, second, expected)
    }
  }
}

test "any other material is known only once it's named, and is a kind of nothing" {
  expect verdict("steel", "zinc") == ""
  expect verdict("zinc", "zinc") == "redundant"
  expect verdict("metal", "made of zinc") == "contradictory"
}

test "aluminium is aluminum in a longer name, and in a definition" {
  expect verdict("aluminium alloy", "made of aluminum alloy") == "redundant"
  expect verdict("aluminum", "cast aluminium") == ""
  expect verdict("cast aluminum", "aluminium") == "redundant broader"
  expect report_text(
    "Dural is a kind of aluminium. 1. A rod made of aluminum. 2. The rod of claim 1, made of dural."
  ) == []
}

test "the material of a part is what it's made of" {
  opening = "wherein the fork is flat and {each("the", "a")} material of the tip of the rod"
  verb = each("is", "being", "is made of")
  expect facts("{opening} {verb} zinc") == "flat(fork) zinc(tip of the rod)"
  expect facts("{opening} {verb} a metal or a plastic and the nut is flat")
    == "flat(fork) metal/plastic(tip of the rod) flat(nut)"
  expect errors("1. A bike {opening} {verb} {each("not tin", "mostly tin", "tin and zinc")}.").size
    == 1
}

test "a material that's placed somewhere is a part" {
  feature = each("bonded to", "on")
  expect facts("wherein the material of the layer is {feature} the fork")
    == "{feature}(material of the layer, fork)"
}

test "a material with `and/or` is refused, and not named" {
  expect errors("1. A rod made of wood and/or steel.").size == 1
}

test "a material doesn't pass as a part or a feature" {
  rest = each("constructed of a plastic", "machined from brass by a lathe", "entirely tin")
  expect errors("Tin is a kind of metal. 1. A rod that is {rest}.").size == 1
}

test "other ways to give a material are refused, whatever follows them" {
  verb = each(
    "of",
    "constructed of",
    "formed entirely of",
    "formed out of",
    "molded from",
    "integrally cast from",
  )
  material = each("wood", "a plastic", "an aluminum alloy")
  rest = each("", "with a tip", "by the lathe")
  expect errors("1. A rod that is {verb} {material} {rest}.").size == 1
}

test "how much of a part is of a material isn't a kind of that material" {
  extent = each("entirely", "only", "mostly", "partly")
  expect errors("1. A rod made of {each("", "tin or")} {extent} {each("steel", "cast iron")}.").size
    == 1
  expect facts("made of thermally conductive plastic") == "thermally conductive plastic(bike)"
}

test "`of` and `from` needn't lead to a material" {
  feature = each(
    "suspended from",
    "spaced from one end of",
    "formed on top of",
    "radially outward of",
    "out of contact with",
  )
  expect facts("that is {feature} a frame") == "{feature}(bike, frame)"
  expect facts("that is out of balance") == "out of balance(bike)"
}
