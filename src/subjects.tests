// Subjects that share a verb, and verbs that could join a subject's name.
import ./helpers { errors, facts, listed }

// Each place where a clause may start, after claims that have these parts.
const known_parts = "1. A tool comprising a frame, a nut, a drive rod having a tip, and two jaws."

const clause_openings = [
  "wherein",
  "wherein the frame is hollow and",
  "wherein the frame has a slot, and",
  "wherein the frame is coupled to the nut and",
  "wherein the frame is between the nut and",
  "further comprising: a cap; and",
]

test "two parts that share a verb are refused at the first" {
  before = each("wherein the frame has a slot", "comprising a nut on the frame", "made of tin")
  mark = each(",", ";", ", and", "; and")
  parts = each("the rod and the pin", "said tip of the rod and the two ends of said pin")
  for verb in [
    "having a length of 5 mm",
    "with a length of 5 mm",
    "further including a tip",
    "defining a hole",
    "have a length of 5 mm",
    "are made of wood",
    "being wood",
    "made of wood",
    "engages the nut",
    "extending from the frame and made of wood",
    "rigidly coupled to the frame",
  ] {
    text = "1. A tool {before}{mark}\n{parts} {verb}."
    expect (text, errors(text))
      == (text, ["2:1: two parts can't share a verb: give each a clause of its own"])
  }
}

test "two parts with `and` between them needn't share a verb" {
  (rest, expected) = each(
    ("and the nut is tin", "tin(nut)"),
    ("and the nut and the cap is tin", "on(rod, nut) tin(cap)"),
    (", the nut, and the cap is tin", "on(rod, nut) tin(cap)"),
    (", the nut and the cap, and the pin is tin", "on(rod, nut) on(rod, cap) tin(pin)"),
    (", the nut and the cap and is tin", "on(rod, nut) on(rod, cap) tin(rod)"),
    (", the nut and a cap made of tin", "on(rod, nut) on(rod, cap) tin(cap)"),
    (", the nut and the cap with a bolt", "on(rod, nut) on(rod, cap) has(cap, bolt)"),
    (", the nut and the cap adjacent the hub", "on(rod, nut) on(rod, cap) adjacent(cap, hub)"),
  )
  expect facts("wherein the rod is on the frame {rest}") == "on(rod, frame) {expected}"
}

test "`cooperates`, `mates` and `aligns` are read as `meshes` is" {
  (verb, participle) =
    each(("cooperates", "cooperating"), ("mates", "mating"), ("aligns", "aligning"))
  rest = "{each(clause_openings)} {each("the rod", "a second rod", "the tip of the rod")}"
  expect facts("{rest} {verb} with the nut and is hollow")
    == facts("{rest} meshes with the nut and is hollow").replace("mesh", forms.stem(verb))
  expect facts("comprising a rod {participle} with the nut")
    == facts("comprising a rod that {verb} with the nut")
}

test "any other verb before `with` is refused, and never joins its subject's name" {
  set_time_limit(120s)
  opening = each(clause_openings)
  clause = if each(true, false) {
    subject = each("the rod", "a second rod", "at least one pin", "a face of the rod", "the widget")
    verb = each("interlocks", "interferes", "co-operates", "snap fits", "makes contact", "can mate")
    "{subject} {verb}"
  } else {
    subject = each("the jaws", "two pins", "a plurality of teeth", "the tip and the nut")
    "{subject} {each("mate", "mesh", "interlock")}"
  }

  text = "{known_parts}\n2. The tool of claim 1, {opening} {clause} with the frame."
  expect (text, errors(text).map(error => copy error.cut(':').0)) == (text, ["2"])
}

test "a verb doesn't join a name before `aligned with` or a word of position" {
  clause = "{each("the rod", "a second rod")} {each("remains", "lies")}"
  rest = each("aligned with", "flush with", "downstream of", "just ahead of")
  text = "{known_parts} 2. The tool of claim 1, {each(clause_openings)} {clause} {rest} the frame."
  expect (text, errors(text).any(error => error.contains("could be a verb"))) == (text, true)
}

test "a noun before `with` stays in its name" {
  (article, name) = each(
    ("two", "side plates"),
    ("a pair of", "side plates"),
    ("one or more", "side plates"),
    ("a", "side plate"),
    ("a", "fastening means"),
    ("a", "rubber bellows"),
    ("a", "wiring harness"),
    ("a", "first parts bin"),
    ("a", "trash can lid"),
    ("two", "sports shoes"),
  )
  part = "{article} {name}"
  expect listed("comprising {part} with a hole") == "tool>{name} {name}>hole"
  expect listed("comprising a base{each(",", " and", "; and")} {part} with a hole")
    == "tool>base tool>{name} {name}>hole"
  expect listed("comprising {part}, the {name} with a hole") == "tool>{name} {name}>hole"
}

test "a subject may have a `with` of its own before its verb" {
  expect errors("1. A tool, wherein a second rod with a tip extends from the tool.") == []
  expect errors("1. A tool comprising a hub and a first communications link with the hub.") == []
}
