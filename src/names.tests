import ./reader { SyntaxError }

fn first_name(text: Str) -> Text {
  var input = Reader(text)
  read_name(edit input, "a name").join(" ")
}

test "a name ends at a mark, a word of the language or a verb" {
  rest = each(
    "",
    ", a seat",
    "and a seat",
    "having a hub",
    "formed of steel",
    "in the fork",
    "glued to the fork",
    "rotatably mounted on the fork",
    "adjacent the fork",
    "movable along a rail",
    "engaging at least one rail",
    "carries the frame",
    "extending from the fork",
    "meshes with the gear",
    "according to claim 1",
    "characterized in that",
  )
  expect first_name("Front wheel {rest}") == "front wheel"
}

test "a noun that looks like a verb stays in the name" {
  name = each(
    "coil spring",
    "rubber o-ring",
    "hinge assembly",
    "brake cable",
    "top speed",
    "test bed",
    "electrical contacts",
    "through hole",
    "threaded rod",
    "wheel dolly",
    "sea-lily",
  )
  expect first_name("{name} on the frame") == name
  expect first_name("{name} mounted on the frame") == name
}

test "a name isn't guessed" {
  expect first_name(each("cord dangling from the frame", "and", "5", "")) fails SyntaxError { .. }
}
