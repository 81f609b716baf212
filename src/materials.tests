fn choices(text: Str) -> List<Material> {
  var glossary = Glossary()
  var input = Reader(
    "Steel, brass and bronze are kinds of alloy. Alloy is a kind of metal. Aluminum is a kind of aluminium. Aluminium is a kind of aluminum. {text}"
  )
  for _ in 0..4 { glossary.read_definition(edit input) }
  glossary.read_choices(edit input)
}

test "a list of materials runs to its `or`" {
  (text, names) = each(
    ("steel, cast iron, or tin, a seat", "steel/cast iron/tin"),
    ("a metal, a plastic or an elastomer", "metal/plastic/elastomer"),
    ("steel, a seat made of tin or brass", "steel"),
    ("a metal, a seat, and a bell", "metal"),
  )
  expect choices(text).map(choice => choice.name).join("/") == names
}

test "a material is within each of its kinds" {
  broader = each("stainless steel", "steel", "alloy", "wood or metal")
  expect are_within(choices("stainless steel"), choices(broader))
}

test "a broader material overlaps, and an unrelated one doesn't" {
  expect not are_within(choices("metal"), choices("steel or brass"))
  expect overlap(choices("metal"), choices("wood or steel"))
  expect not overlap(choices("brass"), choices("wood or steel"))
}

test "two materials that are kinds of each other are the same" {
  expect are_within(choices("aluminum"), choices("aluminium"))
  expect are_within(choices("aluminium"), choices("aluminum"))
}
