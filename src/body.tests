import ./helpers { errors, facts, limited, listed }
import ./forms

test "a new part continues the list, and a reference continues the relation" {
  expect facts("comprising a chain engaging the cog and the ring, and a bell")
    == "has(bike, chain) engag(chain, cog) engag(chain, ring) has(bike, bell)"
}

test "a clause's verbs share its subject" {
  expect facts(
    "wherein the fork has a crown on a tube and is hollow and engages the hub, the hub being round"
  ) == "has(fork, crown) on(crown, tube) hollow(fork) engag(fork, hub) round(hub)"
  expect facts("for racing, comprising a fork that is configured to flex")
    == "for racing(bike) has(bike, fork) configured to flex(fork)"
}

test "`between` takes two parts, unless the second starts a clause" {
  expect facts("wherein the seat is between the fork and the rack") == "between(seat, fork, rack)"
  expect facts("wherein the seat is between the wheels and the rack is flat")
    == "between(seat, wheels) flat(rack)"
}

test "a clause may be about a property or a material" {
  expect facts("wherein the hub is formed of tin and an outer diameter of the hub is at most 5 cm")
    == "tin(hub) outer diameter=at most 5 cm(hub)"
}

test "wording outside the language is refused" {
  rest = each(
    "comprising wheels",
    "comprising a bell or a horn",
    "comprising a bell a horn",
    "without a bell",
    "wherein the fork is not hollow",
    "wherein the fork is never hollow",
    "made of steel if needed",
    "wherein the fork",
    "wherein the fork is hollow and a bell",
    "comprising a wheel, coupled to the fork",
    "comprising a first through hole",
    "comprising a bell (optional)",
    "comprising a bell,",
  )
  expect errors("1. A bike {rest}.").size == 1
}

test "a part is read the same whether or not `that is` leads into its description" {
  before = each("", "firmly", "also very firmly")
  description = if each(true, false) {
    verb = each("spaced", "extending", "hidden", "movable")
    after = each("on", "apart from", "radially outward from", "parallel to", "adjacent", "next to")
    "{verb} {after}"
  } else {
    each("close to", "remote from", "transverse to", "much longer than", "more flexible than")
  }

  expect facts("comprising a second rod {before} {description} the fork")
    == facts("comprising a second rod that is {before} {description} the fork")
}

test "a part is refused if its name could end in either of two places" {
  rest = each(
    "a rod sized and shaped to engage the fork",
    "a rod lying parallel to the fork",
    "a rod bearing against the fork",
    "a rod offset from the fork",
    "a rod away from the fork",
    "a first and a second rod",
    "a first cut out in the fork",
    "a front, a middle, and a rear wheel",
    "the upper and the lower jaw",
  )
  expect errors("1. A bike comprising {rest}.").size == 1
}

test "a part may be named with words that could also describe one" {
  name = each("upper", "top", "truck flatbed", "first upward facing surface", "foot rests")
  expect facts("comprising a {name} and a bottom") == "has(bike, {name}) has(bike, bottom)"
  expect facts("comprising a {name} adjacent the fork")
    == "has(bike, {name}) adjacent({name}, fork)"
}

test "a limit is its subject's, whatever is said of other parts before it" {
  (opening, joint) = each(
    ("wherein the rod has", "and has"),
    ("wherein the rod further comprises:", "; and has"),
    ("comprising a nut, the rod having", ", and having"),
    ("comprising a nut, the rod further having", "and having"),
    ("comprising a nut, the rod further including", "and"),
  )
  aside = each(
    "",
    "made of tin",
    "that is hollow",
    ", which engages the nut,",
    "between the seat and the fork",
    "between a seat and a fork",
  )
  said = facts("{opening} a tip {aside} and a grip {joint} a mass of 2 kg")
  expect (said, said.ends_with("has(rod, grip) mass=2 kg(rod)")) == (said, true)
}

test "`between` relates the same parts whether they're new or known" {
  (first, second) = (each("a", "the", "said"), each("a", "the", "at least one"))
  name = each("seat", "chassis", "lens")
  expect facts("comprising a rod between {first} {name} and {second} fork and made of tin")
    == "has(bike, rod) between(rod, {name}, fork) tin(rod)"
}

test "after `between` and a plural, a new part is the next in the list" {
  name = each("plates", "teeth")
  expect facts("comprising a rod between two {name} and a bell")
    == "has(bike, rod) between(rod, {name}) has(bike, bell)"
}

test "a name may have a unit's word in it" {
  part = each("four feet", "at least one bar", "two second wheels", "a twelve volt battery")
  expect errors("1. A bike comprising {part} in a box.") == []
}

test "a part that's said to be absent is refused, and not named" {
  expect errors(
    "1. A bike lacking a bell.\n2. The bike of claim 1, wherein the bell is hollow."
  ).size == 1
}

test "two parts that share a verb are refused at the first" {
  before = each("wherein the frame has a slot", "comprising a nut on the frame", "made of tin")
  mark = each(",", ";", ", and", "; and")
  parts = each("the rod and the pin", "said tip of the rod and the two ends of said pin")
  for verb in [
    "having a length of 5 mm",
    "with a length of 5 mm",
    "further including a tip",
    "defining a hole",
    "have a length of 5 mm",
    "are made of wood",
    "being wood",
    "made of wood",
    "engages the nut",
    "extending from the frame and made of wood",
    "rigidly coupled to the frame",
  ] {
    text = "1. A tool {before}{mark}\n{parts} {verb}."
    expect (text, errors(text))
      == (text, ["2:1: two parts can't share a verb: give each a clause of its own"])
  }
}

test "two parts with `and` between them needn't share a verb" {
  (rest, expected) = each(
    ("and the nut is tin", "tin(nut)"),
    ("and the nut and the cap is tin", "on(rod, nut) tin(cap)"),
    (", the nut, and the cap is tin", "on(rod, nut) tin(cap)"),
    (", the nut and the cap, and the pin is tin", "on(rod, nut) on(rod, cap) tin(pin)"),
    (", the nut and the cap and is tin", "on(rod, nut) on(rod, cap) tin(rod)"),
    (", the nut and a cap made of tin", "on(rod, nut) on(rod, cap) tin(cap)"),
    (", the nut and the cap with a bolt", "on(rod, nut) on(rod, cap) has(cap, bolt)"),
    (", the nut and the cap adjacent the hub", "on(rod, nut) on(rod, cap) adjacent(cap, hub)"),
  )
  expect facts("wherein the rod is on the frame {rest}") == "on(rod, frame) {expected}"
}

const positions = [
  "upstream", "downstream", "distal", "proximal", "inboard", "outboard", "ahead", "aft",
]

test "saying where a part is changes neither its name nor its owner" {
  set_time_limit(120s)
  lead = each("", "disposed", "located just", "immediately", "extending radially", "that is")
  place = "{lead} {each(positions)} {each("of the", "of said", "from the")} tip of the pump"
  for frame in [
    "comprising a second filter PLACE, and a valve",
    "comprising: a box having a distal filter PLACE; and a valve",
    "comprising a distal end of the shaft PLACE",
    "comprising a rod coupled to a nut PLACE",
    "comprising a filter made of steel PLACE",
    "comprising a gear having a ratio of 5 PLACE",
  ] {
    rest = frame.replace("PLACE", place)
    expect (rest, listed(rest)) == (rest, listed(frame.replace("PLACE", "")))
  }
}

test "a word of position is read with `of the` as it is with `from the`" {
  word = each(positions)
  rest = each(
    "comprising a filter PLACE the pump and having a length of 5 mm",
    "comprising a filter on the frame PLACE the pump and made of tin",
    "wherein the filter extends PLACE the pump",
    "wherein the filter is located PLACE the pump and the hub",
    "comprising two foot rests PLACE the seat",
  )
  expect facts(rest.replace("PLACE", "{word} of")).replace("{word} of", "{word} from")
    == facts(rest.replace("PLACE", "{word} from"))
  expect limited("comprising a rod on the frame just {word} of the pump and made of tin") == "rod"
}

test "a word of position may still start a name" {
  word = each(positions)
  expect listed("comprising a first {word} end of the shaft")
    == "tool>first {word} end of the shaft"
}

test "a name that may have taken in a word of position is refused" {
  word = each(positions)
  rest = each("{word} and aft", "disposed {word}, and aft", "lying {word}")
  expect errors("1. A tool comprising a filter {rest} of the pump.").size == 1
}

// Each place where a clause may start, after claims that have these parts.
const known_parts = "1. A tool comprising a frame, a nut, a drive rod having a tip, and two jaws."

const clause_openings = [
  "wherein",
  "wherein the frame is hollow and",
  "wherein the frame has a slot, and",
  "wherein the frame is coupled to the nut and",
  "wherein the frame is between the nut and",
  "further comprising: a cap; and",
]

test "`cooperates`, `mates` and `aligns` are read as `meshes` is" {
  (verb, participle) =
    each(("cooperates", "cooperating"), ("mates", "mating"), ("aligns", "aligning"))
  rest = "{each(clause_openings)} {each("the rod", "a second rod", "the tip of the rod")}"
  expect facts("{rest} {verb} with the nut and is hollow")
    == facts("{rest} meshes with the nut and is hollow").replace("mesh", forms.stem(verb))
  expect facts("comprising a rod {participle} with the nut")
    == facts("comprising a rod that {verb} with the nut")
}

test "any other verb before `with` is refused, and never joins its subject's name" {
  set_time_limit(120s)
  opening = each(clause_openings)
  clause = if each(true, false) {
    subject = each("the rod", "a second rod", "at least one pin", "a face of the rod", "the widget")
    verb = each("interlocks", "interferes", "co-operates", "snap fits", "makes contact", "can mate")
    "{subject} {verb}"
  } else {
    subject = each("the jaws", "two pins", "a plurality of teeth", "the tip and the nut")
    "{subject} {each("mate", "mesh", "interlock")}"
  }

  text = "{known_parts}\n2. The tool of claim 1, {opening} {clause} with the frame."
  expect (text, errors(text).map(error => copy error.cut(':').0)) == (text, ["2"])
}

test "a verb doesn't join a name before `aligned with` or a word of position" {
  clause = "{each("the rod", "a second rod")} {each("remains", "lies")}"
  rest = each("aligned with", "flush with", "downstream of", "just ahead of")
  text = "{known_parts} 2. The tool of claim 1, {each(clause_openings)} {clause} {rest} the frame."
  expect (text, errors(text).any(error => error.contains("could be a verb"))) == (text, true)
}

test "a noun before `with` stays in its name" {
  (article, name) = each(
    ("two", "side plates"),
    ("a pair of", "side plates"),
    ("one or more", "side plates"),
    ("a", "side plate"),
    ("a", "fastening means"),
    ("a", "rubber bellows"),
    ("a", "wiring harness"),
    ("a", "first parts bin"),
    ("a", "trash can lid"),
    ("two", "sports shoes"),
  )
  part = "{article} {name}"
  expect listed("comprising {part} with a hole") == "tool>{name} {name}>hole"
  expect listed("comprising a base{each(",", " and", "; and")} {part} with a hole")
    == "tool>base tool>{name} {name}>hole"
  expect listed("comprising {part}, the {name} with a hole") == "tool>{name} {name}>hole"
}

test "a subject may have a `with` of its own before its verb" {
  expect errors("1. A tool, wherein a second rod with a tip extends from the tool.") == []
  expect errors("1. A tool comprising a hub and a first communications link with the hub.") == []
}
