// Whose list a part is in, and where a list ends. semicolons.tests has the lists that use those.
import ./helpers { errors, facts, listed }

test "the first list, and any further one, is the invention's" {
  expect facts("for carrying a load, comprising a rack")
    == "for carrying(bike, load) has(bike, rack)"
  expect facts("wherein the fork is hollow, further comprising a bell")
    == "hollow(fork) has(bike, bell)"
}

test "a list inside another ends after the item that its `and` brings" {
  items = each(
    "a tip and a head",
    "a tip and a head made of tin",
    "a tip and a head having a mass of 2 g and a width of 2 mm",
    "a tip, a mass of 2 g, and a head",
    "a tip, a head and a mass of 2 g",
    "a tip having a mass of 2 g and a width of 2 mm and a head",
    "a tip and made of tin and a head",
    "a tip and the head",
  )
  joint = each(",", "and", ", and")
  expect listed("comprising a rod having {items} {joint} a nut and a cap and a pin")
    == "tool>rod rod>tip rod>head tool>nut tool>cap tool>pin"
}

test "a list inside another ends at `, and` after its only item" {
  verb = each("having", "with", "that has")
  aside = each("", "made of tin", "having a mass of 2 g", "coupled to the rod")
  expect listed("comprising a rod {verb} a tip {aside}, and a nut") == "tool>rod rod>tip tool>nut"
  expect listed("comprising a rod {verb} a tip, and the nut") == "tool>rod rod>tip tool>nut"
}

test "lists end from the inside out" {
  (rest, expected) = each(
    ("a hole, and a nut", "tip>hole tool>nut"),
    ("a hole and a slot, and a nut", "tip>hole tip>slot tool>nut"),
    ("a hole and a slot and a head and a nut", "tip>hole tip>slot rod>head tool>nut"),
    ("a hole, a slot, and a lip, a head", "tip>hole tip>slot tip>lip rod>head"),
    ("a hole and having a slot and a lip and a head", "tip>hole tip>slot tip>lip rod>head"),
  )
  expect listed("comprising a rod having a tip having {rest}") == "tool>rod rod>tip {expected}"
}

test "a clause's own list isn't inside another" {
  opening =
    each("wherein the rod has", "the rod having", "wherein the rod has a mass of 2 g and has")
  expect listed("comprising a rod, {opening} a tip, and a head and a hole")
    == "tool>rod rod>tip rod>head rod>hole"
}

test "an inner list with a colon ends after its `and` too" {
  aside = each("", ", and made of tin", ", the tip being flat")
  expect listed("comprising: a rod comprising: a tip {aside}; a hole; and a head; a nut; and a cap")
    == "tool>rod rod>tip rod>hole rod>head tool>nut tool>cap"
}

test "a measurement opens no inner list, unless it follows a colon" {
  expect listed("comprising a rod having a mass of 2 g and a nut") == "tool>rod tool>nut"
  expect listed("comprising a rod having: a mass of 2 g; and a tip") == "tool>rod rod>tip"
}

test "a limit after an inner list is its owner's, until a part goes to the outer list" {
  list = "comprising a rod having a tip and a head"
  expect facts("{list}, and a mass of 2 kg").ends_with("mass=2 kg(rod)")
  expect facts("{list}, and a nut and having a mass of 2 kg").ends_with("mass=2 kg(bike)")
  rest = each(", a nut, and", "and engaging a cog and a ring and having")
  expect errors("1. A bike {list} {rest} a mass of 2 kg.").any(error => error.contains("unclear"))
}

test "`defining`, `defines` and `define` list parts as `having` and `has` do" {
  rest = each(
    "comprising a body HAVING a bore, and a nut",
    "comprising a body HAVING: a bore; and two ports; and a nut",
    "comprising a body that HAS a bore and a port and a nut",
    "comprising a body made of tin and HAVING a bore and a width of 5 mm",
    "comprising a body, the body further HAVING a bore",
    "wherein the body HAS: a bore; and a port",
    "wherein the body is flat and further HAS the bore",
  )
  expect facts(rest.replace("HAVING", "defining").replace("HAS", each("defines", "define")))
    == facts(rest.replace("HAVING", "having").replace("HAS", "has"))
}

test "`defining` lists nothing in a name, or in a longer phrase" {
  expect listed("comprising a cavity defining wall") == "tool>cavity defining wall"
  expect listed("comprising a wall {each("for", "partially")} defining a cavity")
    == "tool>wall >cavity"
}

test "`define` lists nothing in a name, or after `to`" {
  expect listed("comprising a high define screen") == "tool>high define screen"
  expect facts("wherein the jaws are shaped to define a gap") == "shaped to define(jaws, gap)"
}
