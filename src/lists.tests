// Writes claims whose lists use semicolons, from parts whose owners are known, and reads them back.
import random
import ./helpers { errors, listing }
import ./parser

// `parts` has "rod>p2" for each part, as `listing` does, and `measurements` has "rod=p3" for each.
data Writer {
  rng: random.Rng,
  text: Text = "",
  parts: List<Text> = [],
  measurements: List<Text> = [],
  names: Int = 0,
}

const verbs = ["having", "including", "defining", "with", "comprising", "that has", "which defines"]
const joints = [",", "and", ", and"]

const further = [
  "further having",
  "and further having",
  ", further including",
  ", and further defining",
]

fn Writer.say(edit self, words: Str) { @text.add(" {words}") }

fn Writer.say_any(edit self, choices: [Str]) { @say(choices[@rng.below(choices.size)]) }

fn Writer.new_name(edit self) -> Text {
  @names += 1
  "p{@names}"
}

fn Writer.part(edit self, owner: Str) -> ignorable Text {
  name = @new_name()
  @say("a {name}")
  @parts.push("{owner}>{name}")
  name
}

fn Writer.measurement(edit self, owner: Str) {
  name = @new_name()
  @say("a {name} of 2 to 4 mm")
  @measurements.push("{owner}={name}")
}

fn Writer.description(edit self) {
  if @rng.below(2) == 0 { return }
  @say_any(["made of tin", "coupled to the tool", "engaging a cog", "that is hollow"])
  if @text.ends_with("a cog") { @parts.push(">cog") }
}

// What an item's list has said last, which decides how it can go on.
type Member = plain | closed_list | short_list

fn Writer.member(edit self, item: Str, may_measure: Bool) -> Member {
  if may_measure and @rng.below(3) == 0 {
    @measurement(item)
    return :plain
  }

  part = @part(item)
  match @rng.below(6) {
    0 => {
      @say("having")
      @measurement(part)
      :closed_list
    }
    1 => {
      @say("having")
      @part(part)
      :short_list
    }
    2 => {
      @say("having")
      @part(part)
      @say("and")
      @part(part)
      :closed_list
    }
    else => {
      @description()
      :plain
    }
  }
}

fn Writer.own_list(edit self, item: Str) {
  @say_any(verbs)
  var last = @member(item, may_measure: true)
  for _ in 0..@rng.below(5) {
    is_further = @rng.below(4) == 0
    @say_any(
      if is_further { further[..] } else if last == :short_list { joints[2..] } else { joints[..] }
    )

    // Straight after a deeper list, a measurement would be that list's.
    last = @member(item, may_measure: is_further or last == :plain)
  }
}

fn Writer.item(edit self, owner: Str) {
  item = @part(owner)
  match @rng.below(8) {
    0 => @description()
    1 => {
      @say("including:")
      @part(item)
      @say("; and")
      @item(item)
    }
    2 => {
      @say_any(["made of tin and", "coupled to the tool and", ", the {item}"])
      @say("having")
      @part(item)
      @say_any(further)
      @part(item)
    }
    else => @own_list(item)
  }
}

fn Writer.last_claim(edit self) {
  (opening, owner) = [
    ("2. A tool comprising:", "tool"),
    ("2. A tool comprising", "tool"),
    ("2. The tool of claim 1, further comprising:", "tool"),
    ("2. The tool of claim 1, further comprising", "tool"),
    ("2. The tool of claim 1, wherein the base comprises:", "base"),
  ][@rng.below(5)]

  @say(opening)
  @item(owner)
  for _ in 0..1 + @rng.below(3) {
    @say_any([";", "; and"])
    @item(owner)
  }

  if @rng.below(4) == 0 {
    @say_any([", and further comprising", "; further comprising"])
    @part("tool")
  }
}

test "between semicolons, each part and measurement is read as its writer meant it" {
  set_time_limit(120s)
  for seed in 0..2000 {
    var writer = Writer { rng: random.new(u64(seed)) }
    writer.last_claim()
    text = "1. A tool comprising a base.\n{writer.text}."
    expect (text, errors(text)) == (text, [])

    parsed = parser.parse(text).claims[1]
    measurements = parsed.facts.filter_map(fact => match fact.statement {
      :measures(measurement) => "{fact.parts[0].wording()}={measurement.property.join(" ")}"
      else => none
    })

    expect (text, listing(parsed)) == (text, writer.parts.join(" "))
    expect (text, measurements) == (text, writer.measurements)
  }
}
