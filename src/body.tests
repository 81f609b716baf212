import ./helpers { errors, facts, limited, listed }
import ./forms

test "a new part continues the list, and a reference continues the relation" {
  expect facts("comprising a chain engaging the cog and the ring, and a bell")
    == "has(bike, chain) engag(chain, cog) engag(chain, ring) has(bike, bell)"
}

test "a clause's verbs share its subject" {
  expect facts(
    "wherein the fork has a crown on a tube and is hollow and engages the hub, the hub being round"
  ) == "has(fork, crown) on(crown, tube) hollow(fork) engag(fork, hub) round(hub)"
  expect facts("for racing, comprising a fork that is configured to flex")
    == "for racing(bike) has(bike, fork) configured to flex(fork)"
}

test "`between` takes two parts, unless the second starts a clause" {
  expect facts("wherein the seat is between the fork and the rack") == "between(seat, fork, rack)"
  expect facts("wherein the seat is between the wheels and the rack is flat")
    == "between(seat, wheels) flat(rack)"
}

test "a verb after a bare number isn't its unit" {
  verb = each("coupled to", "rotatably mounted on", "adjacent")
  expect facts("comprising a gear having a ratio of 5 to 10 {verb} a frame")
    == "has(bike, gear) ratio=5 to 10(gear) {verb}(gear, frame)"
  expect facts("comprising a gear having a speed of 5 rpm {verb} a frame")
    == "has(bike, gear) speed=5 rpm(gear) {verb}(gear, frame)"
  expect facts("comprising a gear having a ratio of 5 engaging a cog")
    == "has(bike, gear) ratio=5(gear) engag(gear, cog)"
}

test "a range needs no `of` before its words" {
  range = each("greater than 5 kg", "up to 5 kg", "exactly 5 kg", "no less than 5 kg")
  expect facts("having a mass {range}") == "mass={range}(bike)"
  expect facts("having a mass above 5 kg and two lamps above the fork")
    == "mass=above 5 kg(bike) has(bike, lamps) above(lamps, fork)"
}

test "a clause may be about a property or a material" {
  expect facts("wherein the hub is formed of tin and an outer diameter of the hub is at most 5 cm")
    == "tin(hub) outer diameter=at most 5 cm(hub)"
}

test "a limit that's worded some other way isn't taken for a feature" {
  rest = each(
    "wherein the rod is 5 mm long",
    "wherein the rod is at least 5 mm long",
    "wherein the length is 5 mm",
    "having a length of 5 mm, wherein the length of the rod is large",
    "having a length greater than 5 mm long",
    "having a length of 5 mm or 6 mm",
    "made of steel and tin",
    "wherein the rod is constructed of tin",
    "wherein the rod is cast from tin",
    "wherein the rod is of tin",
    "comprising the hub of a wheel",
    "wherein the rod is formed entirely of tin",
    "wherein the rod is entirely of tin",
    "made of tin only",
    "having a length approximately equal to 5 mm",
    "having a length substantially between 5 and 6 mm",
    "having a length just above 5 mm",
    "having a length of 5 mm greater than the rod",
    "having a length of 5 mm or more than the rod",
    "wherein the rod is twenty-five mm long",
    "wherein the rod is longer than two cm",
    "having a ratio of 5 approximately",
    "having a ratio of 5 dangling from a frame",
  )
  expect errors("1. A bike {rest}.").size == 1
}

test "wording outside the language is refused" {
  rest = each(
    "comprising wheels",
    "comprising a bell or a horn",
    "comprising a bell a horn",
    "without a bell",
    "wherein the fork is not hollow",
    "wherein the fork is never hollow",
    "made of steel if needed",
    "wherein the fork",
    "wherein the fork is hollow and a bell",
    "comprising a wheel, coupled to the fork",
    "comprising a first through hole",
    "comprising a bell (optional)",
    "comprising a bell,",
  )
  expect errors("1. A bike {rest}.").size == 1
}

test "a part that has no `a` or `the` is refused at its place" {
  (before, word, after) = each(
    ("wherein the rod is coupled to", "this", "frame"),
    ("wherein the rod is held by", "another", "frame"),
    ("wherein the rod is coupled to", "it", ""),
    ("comprising a nut engaging", "such", "frame"),
    ("comprising a nut coupled", "thereto", ""),
    ("defined in", "any", "preceding claim"),
    ("wherein the rod is coupled to", "frame", ""),
    ("wherein the rod is mounted directly on", "frame", "by a bolt"),
    ("comprising a rod extending through", "main", "frame"),
    ("wherein the rod is coupled to", "hub", "of the wheel"),
    ("wherein the rod is mounted upon", "frame", ""),
    ("wherein the rod is adjacent", "frame", ""),
    ("wherein the cord is wound", "therearound", ""),
    ("as defined in a preceding", "claim", ""),
    ("wherein the rod is integral with", ";", "and a nut"),
  )
  [error] = errors("1. A bike {before}\n{word} {after}.") else panic("it wasn't refused")
  expect error.starts_with("2:1: expected") and error.ends_with("but found \"{word}\"")
}

test "a word after a preposition needn't be a part" {
  (feature, expected) = each(
    ("filled with water", "filled with water(rod)"),
    ("resistant to corrosion", "resistant to corrosion(rod)"),
    ("mounted on top of the fork", "mounted on top of(rod, fork)"),
    ("mounted inside of the fork", "mounted inside of(rod, fork)"),
    ("mounted to rotate about the hub", "mounted to rotate about(rod, hub)"),
    ("movable to strike the bell", "movable to strike(rod, bell)"),
    ("coupled at one end to the fork", "coupled at one end to(rod, fork)"),
    ("coupled to one of the forks", "coupled to one of(rod, forks)"),
    ("held at opposite ends by the fork", "held at opposite ends by(rod, fork)"),
    ("in contact with the fork", "in contact with(rod, fork)"),
  )
  expect facts("wherein the rod is {feature}") == expected
}

test "a part is read the same whether or not `that is` leads into its description" {
  before = each("", "firmly", "also very firmly")
  description = if each(true, false) {
    verb = each("spaced", "extending", "hidden", "movable")
    after = each("on", "apart from", "radially outward from", "parallel to", "adjacent", "next to")
    "{verb} {after}"
  } else {
    each("close to", "remote from", "transverse to", "much longer than", "more flexible than")
  }

  expect facts("comprising a second rod {before} {description} the fork")
    == facts("comprising a second rod that is {before} {description} the fork")
}

test "a part is refused if its name could end in either of two places" {
  rest = each(
    "a rod sized and shaped to engage the fork",
    "a rod lying parallel to the fork",
    "a rod bearing against the fork",
    "a rod offset from the fork",
    "a rod away from the fork",
    "a first and a second rod",
    "a first cut out in the fork",
    "a front, a middle, and a rear wheel",
    "the upper and the lower jaw",
  )
  expect errors("1. A bike comprising {rest}.").size == 1
}

test "a part may be named with words that could also describe one" {
  name = each("upper", "top", "truck flatbed", "first upward facing surface", "foot rests")
  expect facts("comprising a {name} and a bottom") == "has(bike, {name}) has(bike, bottom)"
  expect facts("comprising a {name} adjacent the fork")
    == "has(bike, {name}) adjacent({name}, fork)"
}

test "a limit is its subject's, whatever is said of other parts before it" {
  (opening, joint) = each(
    ("wherein the rod has", "and has"),
    ("wherein the rod further comprises:", "; and has"),
    ("comprising a nut, the rod having", ", and having"),
    ("comprising a nut, the rod further having", "and having"),
    ("comprising a nut, the rod further including", "and"),
  )
  aside = each(
    "",
    "made of tin",
    "that is hollow",
    ", which engages the nut,",
    "between the seat and the fork",
    "between a seat and a fork",
  )
  said = facts("{opening} a tip {aside} and a grip {joint} a mass of 2 kg")
  expect (said, said.ends_with("has(rod, grip) mass=2 kg(rod)")) == (said, true)
}

test "`between` relates the same parts whether they're new or known" {
  (first, second) = (each("a", "the", "said"), each("a", "the", "at least one"))
  name = each("seat", "chassis", "lens")
  expect facts("comprising a rod between {first} {name} and {second} fork and made of tin")
    == "has(bike, rod) between(rod, {name}, fork) tin(rod)"
}

test "after `between` and a plural, a new part is the next in the list" {
  name = each("plates", "teeth")
  expect facts("comprising a rod between two {name} and a bell")
    == "has(bike, rod) between(rod, {name}) has(bike, bell)"
}

test "a length doesn't escape comparison by its wording" {
  rest = each(
    "wherein the lengths of the spokes are 50 mm",
    "having a length L of 50 mm",
    "having a length well above 50 mm",
    "having a length exceeding fifty mm",
    "having a length of 15 mm plus a margin",
  )
  expect errors("1. A bike {rest}.").size == 1
}

test "a measurement is refused, or else read under its property's plain name" {
  (property, plural) =
    each(("length", "lengths"), ("mass", "masses"), ("radius", "radii"), ("bias", "biases"))
  frame = each(
    "having a NAME above 5 mm",
    "having a NAME of above 5 mm",
    "wherein the NAME of the bike is above 5 mm",
  )
  expect facts(frame.replace("NAME", property)) == "{property}=above 5 mm(bike)"
  expect errors("1. A bike {frame.replace("NAME", plural)}.").size == 1
  for extra in ["L", "d2", "α", "well", "far", "much", "set", "chosen", "selected", "anywhere"] {
    expect (extra, errors("1. A bike {frame.replace("NAME", "{property} {extra}")}.").size)
      == (extra, 1)
  }
}

test "a measurement in words is refused wherever it is" {
  amount =
    "{each("two", "four", "fifty", "two hundred", "twenty-five")} {each("mm", "inches", "kg")}"
  rest = each(
    "having a length above {amount}",
    "having a length exceeding {amount}",
    "wherein the rod is at most {amount} long",
    "wherein the rod extends {amount} from the fork",
  )
  expect errors("1. A bike {rest}.").size == 1
}

test "a name may have a unit's word in it" {
  part = each("four feet", "at least one bar", "two second wheels", "a twelve volt battery")
  expect errors("1. A bike comprising {part} in a box.") == []
}

test "a part that's said to be absent is refused, and not named" {
  expect errors(
    "1. A bike lacking a bell.\n2. The bike of claim 1, wherein the bell is hollow."
  ).size == 1
}

test "a material with `and/or` is refused, and not named" {
  expect errors("1. A rod made of wood and/or steel.").size == 1
}

test "a material doesn't pass as a part or a feature" {
  rest = each("constructed of a plastic", "machined from brass by a lathe", "entirely tin")
  expect errors("Tin is a kind of metal. 1. A rod that is {rest}.").size == 1
}

test "other ways to give a material are refused, whatever follows them" {
  verb = each(
    "of",
    "constructed of",
    "formed entirely of",
    "formed out of",
    "molded from",
    "integrally cast from",
  )
  material = each("wood", "a plastic", "an aluminum alloy")
  rest = each("", "with a tip", "by the lathe")
  expect errors("1. A rod that is {verb} {material} {rest}.").size == 1
}

test "how much of a part is of a material isn't a kind of that material" {
  extent = each("entirely", "only", "mostly", "partly")
  expect errors("1. A rod made of {each("", "tin or")} {extent} {each("steel", "cast iron")}.").size
    == 1
  expect facts("made of thermally conductive plastic") == "thermally conductive plastic(bike)"
}

test "`of` and `from` needn't lead to a material" {
  feature = each(
    "suspended from",
    "spaced from one end of",
    "formed on top of",
    "radially outward of",
    "out of contact with",
  )
  expect facts("that is {feature} a frame") == "{feature}(bike, frame)"
  expect facts("that is out of balance") == "out of balance(bike)"
}

const words_of_place = [
  "above", "across", "adjacent", "against", "along", "alongside", "amid", "among", "around", "atop",
  "behind", "below", "beneath", "beside", "beyond", "inside", "into", "near", "on", "onto",
  "opposite", "outside", "over", "through", "to", "toward", "under", "underneath", "upon", "within",
]

test "each word of place leads to a part, and is refused without one" {
  place = each(words_of_place)
  expect facts("comprising a rod held {place} the hub") == "has(bike, rod) held {place}(rod, hub)"
  for rest in ["{place} hub", "{place} hub of the wheel", "there{place}"] {
    expect errors("1. A rod that is held {rest}.").size == 1
  }
}

test "after any range, `and above` may lead to a part" {
  range = each("5 mm", "5 to 9 mm", "at least 5 mm", "below 9 mm", "above 5 mm and below 9 mm")
  place = each("above", "below")
  expect facts("comprising a rod having a length of {range} and {place} the fork")
    == "has(bike, rod) length={range}(rod) {place}(rod, fork)"
}

test "a sibling's part doesn't pass by dropping its article after `in`" {
  text = """
    1. A tool comprising a rod.
    2. The tool of claim 1, further comprising a main frame.
    3. The tool of claim 1, wherein the rod is mounted in frame.
    """
  expect errors(text) == [`3:55: expected "a" or "the", but found "frame"`]
}

// Each way that a preposition may be followed by a word with no article.
const loose_phrases = [
  "used as",
  "held at",
  "held by",
  "for",
  "capable of hanging from",
  "mounted in",
  "longer than",
  "filled with",
  "held at one end by",
  "resistant to",
  "coupled to",
  "mounted on top of",
  "mounted inside of",
]

test "words that end a phrase are refused just if `the` would make them fit an earlier part" {
  phrase = each(loose_phrases)
  ending = each("", "and is hollow", "; and a nut", "having a tip", ", the rod being hollow")
  rod = "a rod that is {phrase}\npivot pin {ending}"
  for (name, does_fit) in [
    ("pivot pin", true),
    ("long pivot pin", true),
    ("pin", false),
    ("pivot pins", false),
    ("pivot pin cap", false),
  ] {
    expected: List<Text> = if does_fit {
      [`2:1: expected "a" or "the", but found "pivot"`]
    } else {
      []
    }

    for text in [
      "1. A tool comprising a {name} and {rod}.",
      "1. A tool comprising a {name}. 2. The tool of claim 1, comprising {rod}.",
      "1. A tool. 2. The tool of claim 1, having a {name}. 3. The tool of claim 1, having {rod}.",
      "1. A {name}. 2. A tool comprising {rod}.",
    ] {
      expect (text, errors(text)) == (text, expected)
    }

    expect errors("1. A tool comprising {rod}; and a {name}. 2. A {name}.") == []
  }
}

test "a count doesn't hide a dropped article" {
  count = each("pair of", "plurality of", "set of")
  expect errors("1. A tool comprising a {count} jaws and a rod held by {count} jaws.").size == 1
}

test "words pass if their phrase goes on, or if nothing introduced them as a part" {
  feature = each(
    "in contact with the frame",
    "held in contact by friction",
    "mounted in frame by a bolt",
    "configured to pivot",
    "uniform in length",
    "held by nut",
  )
  expect errors(
    "1. A tool having a length of 5 mm, a contact, a frame, a pivot, the nut and a rod that is {feature}."
  ) == []
}

test "a phrase with no range is refused just if it would fit an earlier property" {
  rest = each(
    "the slot extends along\nthe length of the rod",
    "the slot extends along\na length of said rod",
    "the rod has\nthe length of the tip of the rod",
    "the mass of\nthe length of the rod is 2 g",
  )
  for (property, does_fit) in [("length", true), ("total length", true), ("length ratio", false)] {
    expected: List<Text> = if does_fit {
      [`2:1: "length" names a property, so it needs "is" and a range`]
    } else {
      []
    }

    range = "having a {property} of 5"
    for text in [
      "1. A tool {range}, wherein {rest}.",
      "1. A tool {range}. 2. The tool of claim 1, wherein {rest}.",
      "1. A pin {range}. 2. A tool, wherein {rest}.",
    ] {
      expect (text, errors(text)) == (text, expected)
    }

    expect errors("1. A tool, wherein {rest}; {range}. 2. A pin {range}.") == []
  }
}

test "the material of a part is what it's made of" {
  opening = "wherein the fork is flat and {each("the", "a")} material of the tip of the rod"
  verb = each("is", "being", "is made of")
  expect facts("{opening} {verb} zinc") == "flat(fork) zinc(tip of the rod)"
  expect facts("{opening} {verb} a metal or a plastic and the nut is flat")
    == "flat(fork) metal/plastic(tip of the rod) flat(nut)"
  expect errors("1. A bike {opening} {verb} {each("not tin", "mostly tin", "tin and zinc")}.").size
    == 1
}

test "a material that's placed somewhere is a part" {
  feature = each("bonded to", "on")
  expect facts("wherein the material of the layer is {feature} the fork")
    == "{feature}(material of the layer, fork)"
}

test "two parts that share a verb are refused at the first" {
  before = each("wherein the frame has a slot", "comprising a nut on the frame", "made of tin")
  mark = each(",", ";", ", and", "; and")
  parts = each("the rod and the pin", "said tip of the rod and the two ends of said pin")
  for verb in [
    "having a length of 5 mm",
    "with a length of 5 mm",
    "further including a tip",
    "defining a hole",
    "have a length of 5 mm",
    "are made of wood",
    "being wood",
    "made of wood",
    "engages the nut",
    "extending from the frame and made of wood",
    "rigidly coupled to the frame",
  ] {
    text = "1. A tool {before}{mark}\n{parts} {verb}."
    expect (text, errors(text))
      == (text, ["2:1: two parts can't share a verb: give each a clause of its own"])
  }
}

test "two parts with `and` between them needn't share a verb" {
  (rest, expected) = each(
    ("and the nut is tin", "tin(nut)"),
    ("and the nut and the cap is tin", "on(rod, nut) tin(cap)"),
    (", the nut, and the cap is tin", "on(rod, nut) tin(cap)"),
    (", the nut and the cap, and the pin is tin", "on(rod, nut) on(rod, cap) tin(pin)"),
    (", the nut and the cap and is tin", "on(rod, nut) on(rod, cap) tin(rod)"),
    (", the nut and a cap made of tin", "on(rod, nut) on(rod, cap) tin(cap)"),
    (", the nut and the cap with a bolt", "on(rod, nut) on(rod, cap) has(cap, bolt)"),
    (", the nut and the cap adjacent the hub", "on(rod, nut) on(rod, cap) adjacent(cap, hub)"),
  )
  expect facts("wherein the rod is on the frame {rest}") == "on(rod, frame) {expected}"
}

test "a name before `and` and a measurement is refused just if it could be a property's" {
  before = each("wherein the plate has", "comprising a plate having a hole,", "having: a nut;")
  after = each(
    "and a span of 5 mm",
    ", and the span between 5 and 6 mm",
    "and a span of the plate are 5 mm",
    "and a span of the plate being at least 5 mm",
  )
  for name in [
    "length", "width", "total height", "depth", "wall thickness", "outer diameter", "mass",
    "dry mass",
  ] {
    text = "1. A pin having a dry mass of 2 g. 2. A tool {before}\na {name} {after}."
    expect (text, errors(text))
      == (text, ["2:1: \"{name}\" has no range: give each property a range of its own"])
  }

  for name in ["slot", "depth gauge", "wet mass", "speed"] {
    text = "1. A pin having a dry mass of 2 g. 2. A tool {before} a {name} {after}; a speed of 5."
    expect (text, errors(text).filter(error => not error.contains("unclear"))) == (text, [])
  }
}

test "a property's name needs no range unless it could share the next one" {
  rest = each(
    "a length and a width",
    "a length; and a mass of 2 kg",
    "a length of 5 mm and a width of 5 mm",
    "a length and has a width of 5 mm",
    "a length and the width of the plate is 5 mm",
    "a length, and the width of the plate being 5 mm",
    "a slot along the length of the plate and a width of 5 mm",
  )
  expect errors("1. A tool wherein the plate has {rest}.") == []
  expect errors("1. A tool having a slot, and a length and a width of the slot is 5 mm.").size == 1
}

const positions = [
  "upstream", "downstream", "distal", "proximal", "inboard", "outboard", "ahead", "aft",
]

test "saying where a part is changes neither its name nor its owner" {
  set_time_limit(120s)
  lead = each("", "disposed", "located just", "immediately", "extending radially", "that is")
  place = "{lead} {each(positions)} {each("of the", "of said", "from the")} tip of the pump"
  for frame in [
    "comprising a second filter PLACE, and a valve",
    "comprising: a box having a distal filter PLACE; and a valve",
    "comprising a distal end of the shaft PLACE",
    "comprising a rod coupled to a nut PLACE",
    "comprising a filter made of steel PLACE",
    "comprising a gear having a ratio of 5 PLACE",
  ] {
    rest = frame.replace("PLACE", place)
    expect (rest, listed(rest)) == (rest, listed(frame.replace("PLACE", "")))
  }
}

test "a word of position is read with `of the` as it is with `from the`" {
  word = each(positions)
  rest = each(
    "comprising a filter PLACE the pump and having a length of 5 mm",
    "comprising a filter on the frame PLACE the pump and made of tin",
    "wherein the filter extends PLACE the pump",
    "wherein the filter is located PLACE the pump and the hub",
    "comprising two foot rests PLACE the seat",
  )
  expect facts(rest.replace("PLACE", "{word} of")).replace("{word} of", "{word} from")
    == facts(rest.replace("PLACE", "{word} from"))
  expect limited("comprising a rod on the frame just {word} of the pump and made of tin") == "rod"
}

test "a word of position may still start a name" {
  word = each(positions)
  expect listed("comprising a first {word} end of the shaft")
    == "tool>first {word} end of the shaft"
}

test "a name that may have taken in a word of position is refused" {
  word = each(positions)
  rest = each("{word} and aft", "disposed {word}, and aft", "lying {word}")
  expect errors("1. A tool comprising a filter {rest} of the pump.").size == 1
}

// Each place where a clause may start, after claims that have these parts.
const known_parts = "1. A tool comprising a frame, a nut, a drive rod having a tip, and two jaws."

const clause_openings = [
  "wherein",
  "wherein the frame is hollow and",
  "wherein the frame has a slot, and",
  "wherein the frame is coupled to the nut and",
  "wherein the frame is between the nut and",
  "further comprising: a cap; and",
]

test "`cooperates`, `mates` and `aligns` are read as `meshes` is" {
  (verb, participle) =
    each(("cooperates", "cooperating"), ("mates", "mating"), ("aligns", "aligning"))
  rest = "{each(clause_openings)} {each("the rod", "a second rod", "the tip of the rod")}"
  expect facts("{rest} {verb} with the nut and is hollow")
    == facts("{rest} meshes with the nut and is hollow").replace("mesh", forms.stem(verb))
  expect facts("comprising a rod {participle} with the nut")
    == facts("comprising a rod that {verb} with the nut")
}

test "any other verb before `with` is refused, and never joins its subject's name" {
  set_time_limit(120s)
  opening = each(clause_openings)
  clause = if each(true, false) {
    subject = each("the rod", "a second rod", "at least one pin", "a face of the rod", "the widget")
    verb = each("interlocks", "interferes", "co-operates", "snap fits", "makes contact", "can mate")
    "{subject} {verb}"
  } else {
    subject = each("the jaws", "two pins", "a plurality of teeth", "the tip and the nut")
    "{subject} {each("mate", "mesh", "interlock")}"
  }

  text = "{known_parts}\n2. The tool of claim 1, {opening} {clause} with the frame."
  expect (text, errors(text).map(error => copy error.cut(':').0)) == (text, ["2"])
}

test "a verb doesn't join a name before `aligned with` or a word of position" {
  clause = "{each("the rod", "a second rod")} {each("remains", "lies")}"
  rest = each("aligned with", "flush with", "downstream of", "just ahead of")
  text = "{known_parts} 2. The tool of claim 1, {each(clause_openings)} {clause} {rest} the frame."
  expect (text, errors(text).any(error => error.contains("could be a verb"))) == (text, true)
}

test "a noun before `with` stays in its name" {
  (article, name) = each(
    ("two", "side plates"),
    ("a pair of", "side plates"),
    ("one or more", "side plates"),
    ("a", "side plate"),
    ("a", "fastening means"),
    ("a", "rubber bellows"),
    ("a", "wiring harness"),
    ("a", "first parts bin"),
    ("a", "trash can lid"),
    ("two", "sports shoes"),
  )
  part = "{article} {name}"
  expect listed("comprising {part} with a hole") == "tool>{name} {name}>hole"
  expect listed("comprising a base{each(",", " and", "; and")} {part} with a hole")
    == "tool>base tool>{name} {name}>hole"
  expect listed("comprising {part}, the {name} with a hole") == "tool>{name} {name}>hole"
}

test "a subject may have a `with` of its own before its verb" {
  expect errors("1. A tool, wherein a second rod with a tip extends from the tool.") == []
  expect errors("1. A tool comprising a hub and a first communications link with the hub.") == []
}
