// Parts that are named by their owners, as in "the tip of the rod".
import ./helpers { errors, facts, listed }

test "a part may be named by its owner wherever it's referred to" {
  part = each("end", "first end of the shaft", "groove of the tip of the rod")
  (rest, expected) = each(
    ("wherein the PART is flat", "flat(PART)"),
    ("wherein the PART is above the fork", "above(PART, fork)"),
    ("wherein the fork is flat and said PART defines a slot", "flat(fork) has(PART, slot)"),
    ("comprising a nut, the PART having a mass of 2 g", "has(bike, nut) mass=2 g(PART)"),
    ("comprising a nut and the PART", "has(bike, nut) has(bike, PART)"),
    ("having the PART made of tin", "has(bike, PART) tin(PART)"),
    ("engaging the PART and the PART", "engag(bike, PART) engag(bike, PART)"),
    ("that is between the PART and the PART", "between(bike, PART, PART)"),
    ("wherein the mass of the PART is -2 to 2 g", "mass=-2 to 2 g(PART)"),
    (
      "having a nut, a mass of the PART being at least 2 g",
      "has(bike, nut) mass=at least 2 g(PART)",
    ),
  )
  expect facts(rest.replace("PART", part)) == expected.replace("PART", part)
}

test "a new part of a known one may be a clause's subject" {
  face = "a face of the fork having a slot"
  expect facts(", {face}") == "has(face of the fork, slot)"
  expect facts("wherein the rod is on the nut, {face}")
    == "on(rod, nut) has(face of the fork, slot)"
  expect facts("wherein the rod is on the nut and {face}")
    == "on(rod, nut) on(rod, face of the fork) has(face of the fork, slot)"
  expect listed("comprising a fork, {face}, and a nut")
    == "tool>fork tool>face of the fork face>slot tool>nut"
}

test "a count of parts isn't a part of them" {
  count = each(
    "a plurality of",
    "the plurality of",
    "a pair of",
    "one of",
    "at least one of",
    "two of",
    "each of",
    "a first one of",
    "the other of",
    "a second pair of",
    "a first plurality of",
    "a majority of",
  )
  rest = each("wherein COUNT the ports is flat", "comprising COUNT said plurality of ports")
  expect errors("1. A valve {rest.replace("COUNT", count)}.").size == 1
  expect errors("1. A valve comprising a gear set of the drive and two ends of the rods.") == []
}

test "a claim's opening words name no owner" {
  expect errors("1. A tip of the rod.\n2. The tip of the rod of claim 1.").size == 2
}
