// How a measurement is worded, and the wordings that would keep it from being compared.
import ./helpers { errors, facts }

test "a range needs no `of` before its words" {
  range = each("greater than 5 kg", "up to 5 kg", "exactly 5 kg", "no less than 5 kg")
  expect facts("having a mass {range}") == "mass={range}(bike)"
  expect facts("having a mass above 5 kg and two lamps above the fork")
    == "mass=above 5 kg(bike) has(bike, lamps) above(lamps, fork)"
}

test "a verb after a bare number isn't its unit" {
  verb = each("coupled to", "rotatably mounted on", "adjacent")
  expect facts("comprising a gear having a ratio of 5 to 10 {verb} a frame")
    == "has(bike, gear) ratio=5 to 10(gear) {verb}(gear, frame)"
  expect facts("comprising a gear having a speed of 5 rpm {verb} a frame")
    == "has(bike, gear) speed=5 rpm(gear) {verb}(gear, frame)"
  expect facts("comprising a gear having a ratio of 5 engaging a cog")
    == "has(bike, gear) ratio=5(gear) engag(gear, cog)"
}

test "after any range, `and above` may lead to a part" {
  range = each("5 mm", "5 to 9 mm", "at least 5 mm", "below 9 mm", "above 5 mm and below 9 mm")
  place = each("above", "below")
  expect facts("comprising a rod having a length of {range} and {place} the fork")
    == "has(bike, rod) length={range}(rod) {place}(rod, fork)"
}

test "a limit that's worded some other way isn't taken for a feature" {
  rest = each(
    "wherein the rod is 5 mm long",
    "wherein the rod is at least 5 mm long",
    "wherein the length is 5 mm",
    "having a length of 5 mm, wherein the length of the rod is large",
    "having a length greater than 5 mm long",
    "having a length of 5 mm or 6 mm",
    "made of steel and tin",
    "wherein the rod is constructed of tin",
    "wherein the rod is cast from tin",
    "wherein the rod is of tin",
    "comprising the hub of a wheel",
    "wherein the rod is formed entirely of tin",
    "wherein the rod is entirely of tin",
    "made of tin only",
    "having a length approximately equal to 5 mm",
    "having a length substantially between 5 and 6 mm",
    "having a length just above 5 mm",
    "having a length of 5 mm greater than the rod",
    "having a length of 5 mm or more than the rod",
    "wherein the rod is twenty-five mm long",
    "wherein the rod is longer than two cm",
    "having a ratio of 5 approximately",
    "having a ratio of 5 dangling from a frame",
  )
  expect errors("1. A bike {rest}.").size == 1
}

test "a length doesn't escape comparison by its wording" {
  rest = each(
    "wherein the lengths of the spokes are 50 mm",
    "having a length L of 50 mm",
    "having a length well above 50 mm",
    "having a length exceeding fifty mm",
    "having a length of 15 mm plus a margin",
  )
  expect errors("1. A bike {rest}.").size == 1
}

test "a measurement is refused, or else read under its property's plain name" {
  (property, plural) =
    each(("length", "lengths"), ("mass", "masses"), ("radius", "radii"), ("bias", "biases"))
  frame = each(
    "having a NAME above 5 mm",
    "having a NAME of above 5 mm",
    "wherein the NAME of the bike is above 5 mm",
  )
  expect facts(frame.replace("NAME", property)) == "{property}=above 5 mm(bike)"
  expect errors("1. A bike {frame.replace("NAME", plural)}.").size == 1
  for extra in ["L", "d2", "α", "well", "far", "much", "set", "chosen", "selected", "anywhere"] {
    expect (extra, errors("1. A bike {frame.replace("NAME", "{property} {extra}")}.").size)
      == (extra, 1)
  }
}

test "a measurement in words is refused wherever it is" {
  amount =
    "{each("two", "four", "fifty", "two hundred", "twenty-five")} {each("mm", "inches", "kg")}"
  rest = each(
    "having a length above {amount}",
    "having a length exceeding {amount}",
    "wherein the rod is at most {amount} long",
    "wherein the rod extends {amount} from the fork",
  )
  expect errors("1. A bike {rest}.").size == 1
}

test "a phrase with no range is refused just if it would fit an earlier property" {
  rest = each(
    "the slot extends along\nthe length of the rod",
    "the slot extends along\na length of said rod",
    "the rod has\nthe length of the tip of the rod",
    "the mass of\nthe length of the rod is 2 g",
  )
  for (property, does_fit) in [("length", true), ("total length", true), ("length ratio", false)] {
    expected: List<Text> = if does_fit {
      [`2:1: "length" names a property, so it needs "is" and a range`]
    } else {
      []
    }

    range = "having a {property} of 5"
    for text in [
      "1. A tool {range}, wherein {rest}.",
      "1. A tool {range}. 2. The tool of claim 1, wherein {rest}.",
      "1. A pin {range}. 2. A tool, wherein {rest}.",
    ] {
      expect (text, errors(text)) == (text, expected)
    }

    expect errors("1. A tool, wherein {rest}; {range}. 2. A pin {range}.") == []
  }
}

test "a name before `and` and a measurement is refused just if it could be a property's" {
  before = each("wherein the plate has", "comprising a plate having a hole,", "having: a nut;")
  after = each(
    "and a span of 5 mm",
    ", and the span between 5 and 6 mm",
    "and a span of the plate are 5 mm",
    "and a span of the plate being at least 5 mm",
  )
  for name in [
    "length", "width", "total height", "depth", "wall thickness", "outer diameter", "mass",
    "dry mass",
  ] {
    text = "1. A pin having a dry mass of 2 g. 2. A tool {before}\na {name} {after}."
    expect (text, errors(text))
      == (text, ["2:1: \"{name}\" has no range: give each property a range of its own"])
  }

  for name in ["slot", "depth gauge", "wet mass", "speed"] {
    text = "1. A pin having a dry mass of 2 g. 2. A tool {before} a {name} {after}; a speed of 5."
    expect (text, errors(text).filter(error => not error.contains("unclear"))) == (text, [])
  }
}

test "a property's name needs no range unless it could share the next one" {
  rest = each(
    "a length and a width",
    "a length; and a mass of 2 kg",
    "a length of 5 mm and a width of 5 mm",
    "a length and has a width of 5 mm",
    "a length and the width of the plate is 5 mm",
    "a length, and the width of the plate being 5 mm",
    "a slot along the length of the plate and a width of 5 mm",
  )
  expect errors("1. A tool wherein the plate has {rest}.") == []
  expect errors("1. A tool having a slot, and a length and a width of the slot is 5 mm.").size == 1
}
