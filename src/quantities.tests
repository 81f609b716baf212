import ./reader { SyntaxError }

fn range(text: Str) -> Range {
  var input = Reader("{text} and at least one pin")
  parsed = read_range(edit input)
  if not input.sees("and at least one pin") { fail input.expected("the pin") }
  parsed
}

test "each way to write a closed range" {
  wording = each(
    "between 5 and 10 mm",
    "from 5mm to 1 cm",
    "5–10 mm",
    "5 mm-10 mm",
    "in the range of 0.005 to 0.01 m",
    "at least 5 mm and at most 10 mm",
    "less than or equal to 10,000 µm but no less than 5 mm",
  )
  expect range(wording) == range("5 to 10 mm")
}

test "each comparison allows the values that it says" {
  (phrase, allowed) = each(
    ("at least", "-++"),
    ("no less than", "-++"),
    ("not less than", "-++"),
    ("greater than or equal to", "-++"),
    ("more than", "--+"),
    ("greater than", "--+"),
    ("above", "--+"),
    ("at most", "++-"),
    ("no more than", "++-"),
    ("not more than", "++-"),
    ("up to", "++-"),
    ("less than or equal to", "++-"),
    ("less than", "+--"),
    ("below", "+--"),
    ("exactly", "-+-"),
    ("equal to", "-+-"),
  )
  interval = range("{phrase} 0 A").interval
  expect ["-1 mA", "0 A", "1 mA"]
      .map(value => if range(value).interval.is_within(interval) { "+" } else { "-" })
      .join("")
    == allowed
}

test "a comparison may follow the number" {
  expect range("5 mm or more") == range("at least 5 mm")
  expect range("5 mm or less") == range("at most 5 mm")
}

test "a dash is a sign before a number, and `to` after one" {
  expect range("-10--5 °C") == range("between 14 and 23 °F")
}

test "a range that can't be read exactly is refused" {
  wording = each(
    "about 5 mm",
    "five mm",
    "5 mm to 10",
    "5 mm to 10 kg",
    "between 5 mm",
    "1,5 mm",
    "0,500 mm",
    "1234,567 mm",
    "0.0000000001 m",
    "10000000000 m",
  )
  expect range(wording) fails SyntaxError { .. }
}
