// Clauses, relations between parts, and wording that's outside the language.
import ./helpers { errors, facts }

test "a clause's verbs share its subject" {
  expect facts(
    "wherein the fork has a crown on a tube and is hollow and engages the hub, the hub being round"
  ) == "has(fork, crown) on(crown, tube) hollow(fork) engag(fork, hub) round(hub)"
  expect facts("for racing, comprising a fork that is configured to flex")
    == "for racing(bike) has(bike, fork) configured to flex(fork)"
}

test "a clause may be about a property or a material" {
  expect facts("wherein the hub is formed of tin and an outer diameter of the hub is at most 5 cm")
    == "tin(hub) outer diameter=at most 5 cm(hub)"
}

test "a limit is its subject's, whatever is said of other parts before it" {
  (opening, joint) = each(
    ("wherein the rod has", "and has"),
    ("wherein the rod further comprises:", "; and has"),
    ("comprising a nut, the rod having", ", and having"),
    ("comprising a nut, the rod further having", "and having"),
    ("comprising a nut, the rod further including", "and"),
  )
  aside = each(
    "",
    "made of tin",
    "that is hollow",
    ", which engages the nut,",
    "between the seat and the fork",
    "between a seat and a fork",
  )
  said = facts("{opening} a tip {aside} and a grip {joint} a mass of 2 kg")
  expect (said, said.ends_with("has(rod, grip) mass=2 kg(rod)")) == (said, true)
}

test "a new part continues the list, and a reference continues the relation" {
  expect facts("comprising a chain engaging the cog and the ring, and a bell")
    == "has(bike, chain) engag(chain, cog) engag(chain, ring) has(bike, bell)"
}

test "`between` takes two parts, unless the second starts a clause" {
  expect facts("wherein the seat is between the fork and the rack") == "between(seat, fork, rack)"
  expect facts("wherein the seat is between the wheels and the rack is flat")
    == "between(seat, wheels) flat(rack)"
}

test "`between` relates the same parts whether they're new or known" {
  (first, second) = (each("a", "the", "said"), each("a", "the", "at least one"))
  name = each("seat", "chassis", "lens")
  expect facts("comprising a rod between {first} {name} and {second} fork and made of tin")
    == "has(bike, rod) between(rod, {name}, fork) tin(rod)"
}

test "after `between` and a plural, a new part is the next in the list" {
  name = each("plates", "teeth")
  expect facts("comprising a rod between two {name} and a bell")
    == "has(bike, rod) between(rod, {name}) has(bike, bell)"
}

test "wording outside the language is refused" {
  rest = each(
    "comprising wheels",
    "comprising a bell or a horn",
    "comprising a bell a horn",
    "without a bell",
    "wherein the fork is not hollow",
    "wherein the fork is never hollow",
    "made of steel if needed",
    "wherein the fork",
    "wherein the fork is hollow and a bell",
    "comprising a wheel, coupled to the fork",
    "comprising a first through hole",
    "comprising a bell (optional)",
    "comprising a bell,",
  )
  expect errors("1. A bike {rest}.").size == 1
}

test "a part that's said to be absent is refused, and not named" {
  expect errors(
    "1. A bike lacking a bell.\n2. The bike of claim 1, wherein the bell is hollow."
  ).size == 1
}
