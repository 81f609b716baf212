import ./helpers { errors, facts }
import ./reader { SyntaxError }

fn first_name(text: Str) -> Text {
  var input = Reader(text)
  read_name(edit input, "a name").join(" ")
}

test "a name ends at a mark, a word of the language or a verb" {
  rest = each(
    "",
    ", a seat",
    "and a seat",
    "having a hub",
    "formed of steel",
    "in the fork",
    "glued to the fork",
    "rotatably mounted on the fork",
    "adjacent the fork",
    "movable along a rail",
    "engaging at least one rail",
    "carries the frame",
    "extending from the fork",
    "meshes with the gear",
    "according to claim 1",
    "characterized in that",
  )
  expect first_name("Front wheel {rest}") == "front wheel"
}

test "a noun that looks like a verb stays in the name" {
  name = each(
    "coil spring",
    "rubber o-ring",
    "hinge assembly",
    "brake cable",
    "top speed",
    "test bed",
    "electrical contacts",
    "through hole",
    "threaded rod",
    "wheel dolly",
    "sea-lily",
  )
  expect first_name("{name} on the frame") == name
  expect first_name("{name} mounted on the frame") == name
}

test "a name isn't guessed" {
  expect first_name(each("cord dangling from the frame", "and", "5", "")) fails SyntaxError { .. }
}

test "a part is read the same whether or not `that is` leads into its description" {
  before = each("", "firmly", "also very firmly")
  description = if each(true, false) {
    verb = each("spaced", "extending", "hidden", "movable")
    after = each("on", "apart from", "radially outward from", "parallel to", "adjacent", "next to")
    "{verb} {after}"
  } else {
    each("close to", "remote from", "transverse to", "much longer than", "more flexible than")
  }

  expect facts("comprising a second rod {before} {description} the fork")
    == facts("comprising a second rod that is {before} {description} the fork")
}

test "a part is refused if its name could end in either of two places" {
  rest = each(
    "a rod sized and shaped to engage the fork",
    "a rod lying parallel to the fork",
    "a rod bearing against the fork",
    "a rod offset from the fork",
    "a rod away from the fork",
    "a first and a second rod",
    "a first cut out in the fork",
    "a front, a middle, and a rear wheel",
    "the upper and the lower jaw",
  )
  expect errors("1. A bike comprising {rest}.").size == 1
}

test "a part may be named with words that could also describe one" {
  name = each("upper", "top", "truck flatbed", "first upward facing surface", "foot rests")
  expect facts("comprising a {name} and a bottom") == "has(bike, {name}) has(bike, bottom)"
  expect facts("comprising a {name} adjacent the fork")
    == "has(bike, {name}) adjacent({name}, fork)"
}

test "a name may have a unit's word in it" {
  part = each("four feet", "at least one bar", "two second wheels", "a twelve volt battery")
  expect errors("1. A bike comprising {part} in a box.") == []
}
