fn measure(text: Str) -> (Text, Amount) {
  (digits, spelling) = text.cut(' ')
  unit = named(spelling else "")
  (unit.dimension, unit.amount(Number.read(digits) else panic("not a number")))
}

test "conversions are exact" {
  (left, right) = each(
    ("1 inch", "25.4 mm"),
    ("3 feet", "36 in"),
    ("0.1 km", "10000 centimetres"),
    ("1 µm", "1000 nm"),
    ("16 oz", "1 lb"),
    ("1 pound", "0.45359237 kg"),
    ("1.5 h", "90 minutes"),
    ("1 min", "60000 ms"),
    ("10 bar", "1 MPa"),
    ("1 litre", "1000 ml"),
    ("9 GHz", "9000000000 Hz"),
    ("5 %", "5 percent"),
    ("100 °C", "212 degrees Fahrenheit"),
    ("-40 ° C", "-40 °F"),
    ("0 K", "-273.15 °C"),
    ("2 °", "2 degrees"),
  )
  expect measure(left) == measure(right)
}

test "units that only look alike are kept apart" {
  (left, right) =
    each(("1 mW", "1 MW"), ("1 nm", "1 Nm"), ("1 h", "1 H"), ("0 degrees", "0 K"), ("1 rpm", "1"))
  expect measure(left) != measure(right)
}

test "the largest numbers fit in the largest unit" {
  expect named("Gm").amount(Number.units(Int.max_value())) > 0
  expect named("Gm").amount(Number.units(Int.min_value())) < 0
}
