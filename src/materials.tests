import ./helpers { report, report_text }

fn choices(text: Str) -> List<Material> {
  var glossary = Glossary()
  var input = Reader(
    "Steel, brass and bronze are kinds of alloy. Alloy is a kind of metal. Plexiglas is a kind of perspex. Perspex is a kind of plexiglas. {text}"
  )
  for _ in 0..4 { glossary.read_definition(edit input) }
  glossary.read_choices(edit input)
}

test "a list of materials runs to its `or`" {
  (text, names) = each(
    ("steel, cast iron, or tin, a seat", "steel/cast iron/tin"),
    ("a metal, a plastic or an elastomer", "metal/plastic/elastomer"),
    ("steel, a seat made of tin or brass", "steel"),
    ("a metal, a seat, and a bell", "metal"),
  )
  expect choices(text).map(choice => choice.name).join("/") == names
}

test "a material is within each of its kinds" {
  broader = each("stainless steel", "steel", "alloy", "wood or metal")
  expect are_within(choices("stainless steel"), choices(broader))
}

test "a broader material overlaps, and an unrelated one doesn't" {
  expect not are_within(choices("metal"), choices("steel or brass"))
  expect overlap(choices("metal"), choices("wood or steel"))
  expect not overlap(choices("brass"), choices("wood or steel"))
}

test "two materials that are kinds of each other are the same" {
  expect are_within(choices("plexiglas"), choices("perspex"))
  expect are_within(choices("perspex"), choices("plexiglas"))
}

// Each common material, and everything else that it is.
const common: List<(Text, Text)> = [
  ("steel iron aluminum aluminium copper brass bronze titanium", "metal"),
  ("nylon polyethylene polypropylene polycarbonate", "plastic polymer"),
  ("rubber silicone", "elastomer polymer"),
  ("plastic elastomer", "polymer"),
  ("metal polymer wood glass ceramic", ""),
]

fn is_kind_of(name: Str, family: Str) -> Bool {
  common.any(((names, families)) => names.words().has(name) and families.words().has(family))
}

// The kinds of finding for a rod of one material, when a later claim says that it's another.
fn verdict(first: Str, second: Str) -> Text {
  report(["A rod made of {first}.", "The rod of claim 1, wherein the rod is {second}."])
    .map(line => copy line.split(':').list()[1].trim())
    .join(" ")
}

test "any two common materials are judged by their kinds, with or without `made of`" {
  names = common.flat_map(row => row.0.words().map(name => copy name))
  verb = each("", "made of")
  for first in names {
    for second in names {
      is_aluminum = [first, second].all(name => name is "aluminum" | "aluminium")
      expected: Text = if first == second or is_aluminum {
        "redundant"
      } else if is_kind_of(second, first) {
        ""
      } else if is_kind_of(first, second) {
        "redundant broader"
      } else {
        "contradictory"
      }

      expect (first, second, verdict(first, "{verb} {second}")) == (first, second, expected)
    }
  }
}

test "any other material is known only once it's named, and is a kind of nothing" {
  expect verdict("steel", "zinc") == ""
  expect verdict("zinc", "zinc") == "redundant"
  expect verdict("metal", "made of zinc") == "contradictory"
}

test "aluminium is aluminum in a longer name, and in a definition" {
  expect verdict("aluminium alloy", "made of aluminum alloy") == "redundant"
  expect verdict("aluminum", "cast aluminium") == ""
  expect verdict("cast aluminum", "aluminium") == "redundant broader"
  expect report_text(
    "Dural is a kind of aluminium. 1. A rod made of aluminum. 2. The rod of claim 1, made of dural."
  ) == []
}
