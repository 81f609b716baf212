// A limit is refused if it's unclear which part it's about, and only then.
import ./helpers { errors, facts, limited, unclear_material, unclear_measurement }

test "a length doesn't go to the tool if it could be the chain's" {
  expect errors(
    "1. A tool comprising a chain engaging a cog and a ring and having a length of 5 mm."
  ) == ["1:67: {unclear_measurement}"]
}

test "a limit is refused if its owner depends on whether a new part continues the list" {
  item = each(
    "a chain engaging a cog",
    "a chain coupled to the cog",
    "a chain that engages a cog",
    "a chain engaging a cog made of tin",
    "a chain engaging a cog having a width of 2 mm",
    "a chain engaging a cog between a seat and a fork",
    "a chain engaging a cog, a pin,",
  )
  more =
    each("", "and a bell", "made of tin and a bell", "and held by the fork", "and having a tip")
  for limit in [
    "and having a mass of 2 kg",
    ", and with a mass of 2 kg",
    "and further having a mass of 2 kg",
    "and that has a mass of 2 kg",
    "and a mass of 2 kg",
    "and made of tin",
    "and being steel",
  ] {
    for opening in ["1. A bike comprising", "1. A bike having a nut, the bike having"] {
      text = "{opening} {item} and a ring {more} {limit}."
      expect (text, errors(text).any(error => error.contains("unclear"))) == (text, true)
    }
  }
}

test "a limit after a list is read if its owner is clear" {
  (list, owner) = each(
    ("a chain and a ring and", "bike"),
    ("a chain made of tin and a ring and", "bike"),
    ("a chain between two cogs and a ring and", "bike"),
    ("a chain engaging the cog, and a ring, and", "bike"),
    ("a chain and engaging a cog and a ring and", "bike"),
    ("a chain engaging a cog; and a ring and", "bike"),
    ("a chain engaging a cog and a ring; and", "bike"),
    ("a chain engaging a cog and a ring, the bike", "bike"),
    ("a chain engaging a cog and a ring, further comprising a bell and", "bike"),
    ("a chain engaging a cog and", "chain"),
    ("a chain engaging a cog and the ring and", "chain"),
    ("a chain engaging a cog and a ring, the chain", "chain"),
    ("a chain engaging a cog, the chain having a width of 2 mm and a link and", "chain"),
    ("a chain engaging a cog and a ring", "ring"),
    ("a chain engaging a cog and a ring having a tip and a hole and", "ring"),
  )
  (limit, expected) = each(("having a mass of 2 kg", "mass=2 kg"), ("being made of tin", "tin"))
  expect facts("comprising {list} {limit}").ends_with(" {expected}({owner})")
}

test "`and has` is the clause's, whichever way its list is read" {
  expect facts("wherein the frame has a chain engaging a cog and a ring and has a mass of 2 kg")
    .ends_with("mass=2 kg(frame)")
}

test "a limit is refused if it could be a part's or the invention's" {
  opening = each(
    "a rod further having",
    "a rod having a tip and further having",
    "a rod having a tip, further including",
    "a rod having a length of 5 mm, a nut, and",
  )
  expect errors("1. A bike comprising {opening} a mass of 2 kg.").size == 1
  expect facts("comprising a rod, further having a mass of 2 kg")
    == "has(bike, rod) mass=2 kg(bike)"
}

test "`and has` is refused if it's unclear whether a clause with `that` has ended" {
  expect errors(
    "1. A bike wherein the bike has a chain that engages a cog and a ring and has a mass of 2 kg."
  ).size == 1
}

test "a limit is refused if a list of what comes `with` a part may have taken in outer items" {
  rest = "a rod attached to the frame with a screw, a cap, and a pin, and made of tin"
  expect limited("comprising {rest}") == unclear_material
  expect limited("wherein {rest}") == "rod"
}
