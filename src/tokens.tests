fn keys(text: Str) -> Text {
  split(text).filter(token => token.kind != :end).map(token => token.key).join("|")
}

test "words are folded to one spelling" {
  expect keys("An O-ring; an M5 Bolt.") == "an|o-ring|;|an|m5|bolt|."
  expect keys("\u{feff}Cafe\u{301}\u{a0}X\u{2011}ray") == "café|x-ray"
}

test "a period or a comma is part of a number only among its digits" {
  expect keys("claim 1.\n2. The") == "claim|1|.|2|.|the"
  expect keys("1,250.5mm 1,2 1,2345") == "1,250.5|mm|1|,|2|1|,|2345"
  expect keys("5 m/s–10 m/s, −5°C") == "5|m/s|-|10|m/s|,|-|5|°c"
}

test "reference signs are dropped, and nothing else in parentheses is" {
  expect keys("a hub (12) and pins (14a, 14')") == "a|hub|and|pins"
  expect keys("(5 mm) (5mm) () (3") == "(|5|mm|)|(|5|mm|)|(|)|(|3"
}

test "a place counts lines and characters" {
  places = split("é b\r\n\n  c\n").map(token => (token.place.line, token.place.column))
  expect places == [(1, 1), (1, 3), (3, 3), (3, 4)]
}

test "any text is split, in order" (text: Text) {
  expect split(text).map(token => token.place).is_sorted()
}

test "reference signs may be wrapped or in capitals" {
  expect keys(each("pins (12,\n14)", "pins (12A)")) == "pins"
}

const pieces = ["hub", "o-ring", "1,250.5", ",", ".", "(12)", "(12a,", "13b,", "14')", "("]

test "neither line breaks nor case change the tokens" (choices: List<(u8, Bool)>) {
  var plain = "", changed = ""
  for (choice, ends_line) in choices {
    piece = pieces[choice % pieces.size]
    plain.add("{piece} ")
    changed.add(if ends_line { "{piece}\r\n" } else { "{piece.upper_ascii()} " })
  }

  expect keys(changed) == keys(plain)

  // Each place still points at its token.
  lines = changed.lines()
  for token in split(changed).filter(token => token.kind != :end) {
    expect lines[token.place.line - 1][token.place.column - 1..].starts_with(token.spelling)
  }
}
