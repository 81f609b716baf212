// What the text goes back to after an aside with ", which".
import ./helpers { facts, limited, unclear_material }

const asides = [
  "is made of tin",
  "is hollow and has a width of 2 mm",
  "has a slot",
  "has a slot and a hole",
  "has the slot, the hole, and a lip",
  "is made of tin, brass or zinc",
  "is attached to the hub by a bolt",
  "is on the hub, which is round",
  "is hollow, and which engages the hub",
]

test "adding an aside with `which` never moves the limit after `and`" {
  set_time_limit(120s)
  aside = ", which {each(asides)},"
  more = each("", "to the cap", "with a screw", "and the cap")
  for (description, endings) in described_rods {
    for ending in endings {
      rest = "{description}{aside} {more} and {ending}"
      expect (rest, limited(rest)) == (rest, "rod")
    }
  }
}

test "an aside about a listed part ends too" {
  aside = ", which {each(asides)},"
  for rest in [
    "comprising a rod having a tip{aside} and made of steel",
    "wherein the rod has a tip{aside} and has a length of 5 mm",
    "wherein the rod has a tip{aside} and a length of 5 mm",
    "wherein the box has a rod that has a neck, a tip{aside} and a head and is made of steel",
    "wherein the box has a rod that has a tip{aside} and further has a length of 5 mm",
  ] {
    expect (rest, limited(rest)) == (rest, "rod")
  }
}

test "a limit is the aside's if that hasn't ended, or has no clause to go back to" {
  rest = each(
    "wherein the rod is on the frame, which is tin and has",
    "wherein the rod is on the frame, which is tin, and which has",
    "wherein the rod is on the frame, which is tin, is hollow, and has",
    "wherein the rod is on the frame, which has a width of 2 mm, and",
    "wherein the rod has a frame, which has a width of 2 mm, a depth of 2 mm, and",
    "wherein the rod is on a frame that is tin, and has",
    "wherein the rod is hollow, further comprising a frame, which is tin, and has",
    "wherein the rod is hollow; and a frame, which is tin, and has",
    "comprising a frame, which is tin, and has",
    "comprising a frame, which has a slot, and",
    "comprising a frame, which is on the hub, which is tin, and has",
    "comprising a rod on the frame, which is tin, and has",
    "comprising a rod on the frame, which is tin, having",
  )
  expect limited("{rest} a length of 5 mm") == "frame"
}

test "an aside is forgotten once the text has moved on from it" {
  next =
    each(", a nut, and a cap", ", and a cap", "; a cap", ", the cap being", ", wherein the cap is")
  expect limited("comprising a rod on the frame, which is tin{next} on the hub, and made of tin")
    == "cap"
}

test "a limit is refused if a new part after an aside could complete a `between`" {
  rest = ", which {each("is flat", "has a slot")}, and a fork and made of tin"
  expect limited("comprising a rod between {each("a", "the")} seat{rest}") == unclear_material
  expect limited("comprising a rod between {each("two plates", "a seat and a hub")}{rest}")
    == "tool"
}

test "an item between semicolons keeps a list that its aside opened" {
  rest = each("and having a head and a mass of 2 g", "and a head and a mass of 2 g")
  expect facts("comprising: a rod, which has a tip, {rest}; and a nut")
    == "has(bike, rod) has(rod, tip) has(rod, head) mass=2 g(rod) has(bike, nut)"
}
