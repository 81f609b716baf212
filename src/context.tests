// Which part a description is about. asides.tests shares the constants.
import ./helpers { facts, limited }

// Each has a description that ends with a part, and ways to give the rod a limit after it.
const described_rods: List<(Text, List<Text>)> = [
  ("comprising a rod extending from the frame", limits),
  ("comprising a rod engaging a cog", limits),
  ("comprising a rod on the tip of the frame", limits),
  ("comprising a rod between the frame and the base", limits),
  ("comprising a rod attached to the frame and the base", limits),
  ("comprising: a base; a rod attached to a frame", limits),
  ("comprising a box having a lid and a rod attached to the frame", limits),
  ("comprising a rod that is attached to the frame", limits + finite_limits),
  ("wherein the box has a rod that is attached to the frame", limits + finite_limits),
  ("wherein the rod is attached to the frame", limits + finite_limits),
  ("wherein the rod has a tip attached to the frame", finite_limits + ["a length of 5 mm"]),
]

const limits: List<Text> = ["having a length of 5 mm", "made of steel", "that is steel"]
const finite_limits: List<Text> = ["has a length of 5 mm", "is made of steel"]

const prepositional_phrases = [
  "to the cap",
  "by a bolt",
  "with a screw",
  "with the screw and the nut",
  "by the bolt and the nut",
  "between the seat and the fork",
  "at an end of the shaft",
  "in contact with the hub",
  "adjacent the hub",
  "substantially parallel to the shaft",
]

test "a description is about the part just before it, or after `and`, the one last described" {
  expect facts("comprising a wheel coupled to a fork having a crown and held by the nut")
    == "has(bike, wheel) coupled to(wheel, fork) has(fork, crown) held by(fork, nut)"
}

test "a bare measurement belongs to whatever last had something" {
  expect facts("comprising a wheel having a hub made of steel or brass and a mass of 2 kg")
    == "has(bike, wheel) has(wheel, hub) steel/brass(hub) mass=2 kg(wheel)"
  expect facts("comprising a rod with a length between 5 and 9mm, and a nut; and a mass of 9 kg")
    == "has(bike, rod) length=between 5 and 9mm(rod) has(rod, nut) mass=9 kg(bike)"
}

test "adding prepositions and their parts to a description never moves the limit after `and`" {
  set_time_limit(120s)
  added = "{each(prepositional_phrases)} {each("", "through a hole", "with a pin", "for support")}"
  for (description, endings) in described_rods {
    for ending in endings {
      for joint in ["and", ", and"] {
        expect limited("{description} {joint} {ending}") == "rod"
        rest = "{description} {added} {joint} {ending}"
        expect (rest, limited(rest)) == (rest, "rod")
      }
    }
  }
}

test "once the list of a `with` has ended, the relation before it goes on" {
  added = each("with a screw,", "with a screw and a nut,", "with a screw and the nut")
  expect facts("comprising a rod on the frame {added} and the base and made of tin")
    .ends_with("on(rod, base) tin(rod)")
}

test "what comes `with` a known part never gives that part a measurement after `and`" {
  opening = each("comprising a rod", "having: a base; a rod", "wherein the box comprises a rod")
  expect limited("{opening} on the frame with a screw and a length of 5 mm")
    == limited("{opening} on the frame and a length of 5 mm")
}

test "`having a hole` is a description too, and goes on with any preposition but `with`" {
  opening = each("comprising a rod", "comprising: a base; a rod", "comprising a nut, the rod")
  list = "{each("having", "defining", "with")} {each("a hole", "a tip and a hole")}"
  added = each("", "in the tip", "at an end", "through the tip to the base with a drill")
  for limit in limits {
    expect limited("{opening} {list} {added} and {limit}") == "rod"
  }
}

test "any other listed part starts a description of its own" {
  rest = each(
    "comprising a rod on the frame",
    "comprising a rod with a tip",
    "comprising a box including a rod on the frame",
    "comprising a box having a rod with a tip",
    "comprising a box having: a rod on the frame",
    "having a base; a rod on the frame",
    "wherein the box has a rod on the frame",
  )
  for limit in limits { expect limited("{rest} and {limit}") == "rod" }
  expect facts("having a rod on the frame and made of tin; and a nut").contains("tin(rod)")
}

test "with no `and`, a limit after several prepositions is the nearest part's" {
  rest = each(
    "to a cap having a length of 5 mm",
    "to a cap with a length of 5 mm",
    "to a cap with a width of 2 mm and a length of 5 mm",
    "with a cap made of steel",
    "to a cap having a hole and made of steel",
    "to a cap coupled to the base and made of steel",
  )
  expect limited("comprising a rod extending from the frame {rest}") == "cap"
}

test "a measurement stays in the list of a `with` if no list before could take it" {
  opening = each("comprising a rod", "having: a base; a rod", "wherein the rod is")
  expect limited("{opening} coupled to a plate with a hole and a length of 5 mm") == "plate"
}
