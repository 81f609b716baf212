// Words that say where a part is, as in "downstream of the pump".
import ./helpers { errors, facts, limited, listed }

const positions = [
  "upstream", "downstream", "distal", "proximal", "inboard", "outboard", "ahead", "aft",
]

test "saying where a part is changes neither its name nor its owner" {
  set_time_limit(120s)
  lead = each("", "disposed", "located just", "immediately", "extending radially", "that is")
  place = "{lead} {each(positions)} {each("of the", "of said", "from the")} tip of the pump"
  for frame in [
    "comprising a second filter PLACE, and a valve",
    "comprising: a box having a distal filter PLACE; and a valve",
    "comprising a distal end of the shaft PLACE",
    "comprising a rod coupled to a nut PLACE",
    "comprising a filter made of steel PLACE",
    "comprising a gear having a ratio of 5 PLACE",
  ] {
    rest = frame.replace("PLACE", place)
    expect (rest, listed(rest)) == (rest, listed(frame.replace("PLACE", "")))
  }
}

test "a word of position is read with `of the` as it is with `from the`" {
  word = each(positions)
  rest = each(
    "comprising a filter PLACE the pump and having a length of 5 mm",
    "comprising a filter on the frame PLACE the pump and made of tin",
    "wherein the filter extends PLACE the pump",
    "wherein the filter is located PLACE the pump and the hub",
    "comprising two foot rests PLACE the seat",
  )
  expect facts(rest.replace("PLACE", "{word} of")).replace("{word} of", "{word} from")
    == facts(rest.replace("PLACE", "{word} from"))
  expect limited("comprising a rod on the frame just {word} of the pump and made of tin") == "rod"
}

test "a word of position may still start a name" {
  word = each(positions)
  expect listed("comprising a first {word} end of the shaft")
    == "tool>first {word} end of the shaft"
}

test "a name that may have taken in a word of position is refused" {
  word = each(positions)
  rest = each("{word} and aft", "disposed {word}, and aft", "lying {word}")
  expect errors("1. A tool comprising a filter {rest} of the pump.").size == 1
}
