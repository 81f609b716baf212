// Where a semicolon leads, and what the items between semicolons keep.
import random
import ./helpers { errors, facts, listed, listing, summary }
import ./parser

test "a semicolon goes back to the list that had a colon, or to the invention" {
  expect facts("comprising a wheel with a hub; and a bell")
    == "has(bike, wheel) has(wheel, hub) has(bike, bell)"
  expect facts("wherein the wheel comprises: a hub having an axle; a rim")
    == "has(wheel, hub) has(hub, axle) has(wheel, rim)"
}

test "a list uses semicolons just if one leads straight to an item of it" {
  (rest, owner) = each(
    ("; a cap", "rod"),
    ("; and the base", "rod"),
    ("; and a mass of 2 kg", "rod"),
    ("; wherein the rod is hollow; and a cap", "rod"),
    ("; wherein the rod is hollow", "tool"),
    ("; and wherein the rod comprises: a core; and a sleeve", "tool"),
    ("; further comprising a cap", "tool"),
    ("; and further comprising: a cap; and a pin", "tool"),
    ("; the rod having a core", "tool"),
    ("; a face of the rod being flat", "tool"),
    ("; and made of tin", "tool"),
  )
  expect listed("comprising{each("", ":")} a rod having a tip, and a nut{rest}")
    .starts_with("tool>rod rod>tip {owner}>nut")
}

test "a semicolon says nothing of a list that it doesn't lead to, or of another claim" {
  expect listed("wherein the base has a rod having a tip, and a nut; and a cap")
    == "base>rod rod>tip base>nut tool>cap"
  set = parser.parse(
    "1. A tool having a rod having a tip, and a nut. 2. A kit having a box; a lid."
  )
  expect summary(set.claims[0].facts[2]) == "has(tool, nut)"
}

test "between semicolons, only an item that has opened a list keeps later parts" {
  (stretch, expected) = each(
    ("a rod, a pin having a head, and a tip", "tool>rod tool>pin pin>head pin>tip"),
    ("a rod on a shaft having an end, and a nut", "tool>rod >shaft shaft>end tool>nut"),
    ("a rod made of tin, and further including a nut", "tool>rod tool>nut"),
    ("a rod having a tip; further including a nut", "tool>rod rod>tip tool>nut"),
    ("a rod; wherein the rod has a tip, further including a nut", "tool>rod rod>tip tool>nut"),
    ("a rod having a tip further comprising a nut and a cap", "tool>rod rod>tip tool>nut tool>cap"),
    (
      "a rod, further comprising a cap having a rim, and a lip",
      "tool>rod tool>cap cap>rim cap>lip",
    ),
  )
  expect listed("comprising: a base; and {stretch}") == "tool>base {expected}"
}

test "a semicolon leads where it would if no item kept its parts" {
  (stretch, expected) = each(
    ("including: a top having a hole, and a side", "box>top top>hole box>side"),
    ("including: a top; and a side, and a lid", "box>top box>side box>lid"),
    ("having a top and further having: a side, and a lid", "box>top box>side box>lid"),
    ("that has a top, and a side and has: a lid", "box>top box>side box>lid"),
    (
      "having a mass of 2 g and a top including: a hole; and a slot, a lid",
      "box>top top>hole top>slot box>lid",
    ),
  )
  expect listed("wherein the tool has: a base; a box {stretch}; a rod; and a nut")
    == "tool>base tool>box {expected} tool>rod tool>nut"
}

test "a measurement in an item's own list is never unclear" {
  list = each(
    "a tip having a width of 2 mm, a head, and",
    "a tip having a hole, and the base, and",
    "a tip having a hole having a width of 2 mm and a slot, and",
    "a tip engaging a cog, a head, and",
    "a tip engaging a cog and a head and having",
    "a tip having a hole and further having",
  )
  expect facts("comprising: a rod having {list} a mass of 2 kg; and a nut")
    .ends_with("mass=2 kg(rod) has(bike, nut)")
}

test "any other unclear limit is still refused between semicolons" {
  stretch = each(
    "a chain engaging a cog and a ring and having a mass of 2 kg",
    "a rod having a tip engaging a cog and a ring and made of tin",
    "a rod having a tip having a hole having a width of 2 mm, a slot, a mass of 2 kg",
    "a rod having a tip, further comprising a mass of 2 kg",
    "a rod further having a mass of 2 kg",
  )
  expect errors("1. A bike comprising: {stretch}; and a nut.").any(e => e.contains("unclear"))
}

test "an item's clause goes on past the parts that it keeps" {
  expect facts("comprising: a rod that has a tip, and a head, and is hollow; and a nut")
    == "has(bike, rod) has(rod, tip) has(rod, head) hollow(rod) has(bike, nut)"
}

test "an error is at the faulty word, though a later semicolon is needed to read that far" {
  rod = "1. A tool comprising: a rod having a length of 5 mm, a tip, and a mass of 2 kg"
  [error] = errors(
    "{rod} {each("\n? ; and a nut.", "; and a nut\n?.", "; a nut\n? ; a cap")}"
  ) else {
    panic("it wasn't refused")
  }

  expect error.starts_with("2:1: expected")
}

// ---- Claims that are written from parts whose owners are known, and then read back

// `parts` has "rod>p2" for each part, as `listing` does, and `measurements` has "rod=p3" for each.
data Writer {
  rng: random.Rng,
  text: Text = "",
  parts: List<Text> = [],
  measurements: List<Text> = [],
  names: Int = 0,
}

const verbs = ["having", "including", "defining", "with", "comprising", "that has", "which defines"]
const joints = [",", "and", ", and"]

const further = [
  "further having",
  "and further having",
  ", further including",
  ", and further defining",
]

fn Writer.say(edit self, words: Str) { @text.add(" {words}") }

fn Writer.say_any(edit self, choices: [Str]) { @say(choices[@rng.below(choices.size)]) }

fn Writer.new_name(edit self) -> Text {
  @names += 1
  "p{@names}"
}

fn Writer.part(edit self, owner: Str) -> ignorable Text {
  name = @new_name()
  @say("a {name}")
  @parts.push("{owner}>{name}")
  name
}

fn Writer.measurement(edit self, owner: Str) {
  name = @new_name()
  @say("a {name} of 2 to 4 mm")
  @measurements.push("{owner}={name}")
}

fn Writer.description(edit self) {
  if @rng.below(2) == 0 { return }
  @say_any(["made of tin", "coupled to the tool", "engaging a cog", "that is hollow"])
  if @text.ends_with("a cog") { @parts.push(">cog") }
}

// What an item's list has said last, which decides how it can go on.
type Member = plain | closed_list | short_list

fn Writer.member(edit self, item: Str, may_measure: Bool) -> Member {
  if may_measure and @rng.below(3) == 0 {
    @measurement(item)
    return :plain
  }

  part = @part(item)
  match @rng.below(6) {
    0 => {
      @say("having")
      @measurement(part)
      :closed_list
    }
    1 => {
      @say("having")
      @part(part)
      :short_list
    }
    2 => {
      @say("having")
      @part(part)
      @say("and")
      @part(part)
      :closed_list
    }
    else => {
      @description()
      :plain
    }
  }
}

fn Writer.own_list(edit self, item: Str) {
  @say_any(verbs)
  var last = @member(item, may_measure: true)
  for _ in 0..@rng.below(5) {
    is_further = @rng.below(4) == 0
    @say_any(
      if is_further { further[..] } else if last == :short_list { joints[2..] } else { joints[..] }
    )

    // Straight after a deeper list, a measurement would be that list's.
    last = @member(item, may_measure: is_further or last == :plain)
  }
}

fn Writer.item(edit self, owner: Str) {
  item = @part(owner)
  match @rng.below(8) {
    0 => @description()
    1 => {
      @say("including:")
      @part(item)
      @say("; and")
      @item(item)
    }
    2 => {
      @say_any(["made of tin and", "coupled to the tool and", ", the {item}"])
      @say("having")
      @part(item)
      @say_any(further)
      @part(item)
    }
    else => @own_list(item)
  }
}

fn Writer.last_claim(edit self) {
  (opening, owner) = [
    ("2. A tool comprising:", "tool"),
    ("2. A tool comprising", "tool"),
    ("2. The tool of claim 1, further comprising:", "tool"),
    ("2. The tool of claim 1, further comprising", "tool"),
    ("2. The tool of claim 1, wherein the base comprises:", "base"),
  ][@rng.below(5)]

  @say(opening)
  @item(owner)
  for _ in 0..1 + @rng.below(3) {
    @say_any([";", "; and"])
    @item(owner)
  }

  if @rng.below(4) == 0 {
    @say_any([", and further comprising", "; further comprising"])
    @part("tool")
  }
}

test "between semicolons, each part and measurement is read as its writer meant it" {
  set_time_limit(120s)
  for seed in 0..2000 {
    var writer = Writer { rng: random.new(u64(seed)) }
    writer.last_claim()
    text = "1. A tool comprising a base.\n{writer.text}."
    expect (text, errors(text)) == (text, [])

    parsed = parser.parse(text).claims[1]
    measurements = parsed.facts.filter_map(fact => match fact.statement {
      :measures(measurement) => "{fact.parts[0].wording()}={measurement.property.join(" ")}"
      else => none
    })

    expect (text, listing(parsed)) == (text, writer.parts.join(" "))
    expect (text, measurements) == (text, writer.measurements)
  }
}
