// Converts numbers in different units to a common scale, with no rounding.
import unicode
import ./intervals { Amount }

pub type Number = Decimal(9)

// Only amounts of the same dimension can be compared. `offset` is added before scaling, for the
// temperatures that don't start at absolute zero.
pub data Unit { dimension: Text, scale: Int, offset: Number = 0 }

// The scale of an SI unit that has no prefix.
const whole = 1_000_000_000

table Prefix | symbol: Str | scale: Int {
  nano       | "n"         | 1
  micro      | "u"         | 1_000
  milli      | "m"         | 1_000_000
  centi      | "c"         | 10_000_000
  kilo       | "k"         | whole * 1_000
  mega       | "M"         | whole * 1_000_000
  giga       | "G"         | whole * 1_000_000_000
}

table Base | symbol: Str {
  meter    | "m"
  gram     | "g"
  second   | "s"
  liter    | "L"
  hertz    | "Hz"
  newton   | "N"
  pascal   | "Pa"
  joule    | "J"
  watt     | "W"
  volt     | "V"
  ampere   | "A"
  ohm      | "Ω"
}

fn Base.times(self, scale: Int) -> Unit { Unit { dimension: @name, scale } }

// A symbol's case matters, since mW isn't MW. A name's doesn't.
pub fn known(spelling: Str) -> Unit? {
  symbol = spelling.replace("\u{b5}", "u").replace("\u{3bc}", "u").replace("l", "L")
  lower = match spelling {
    "h" => "hour"
    "K" => "kelvin"
    else => unicode.lower(spelling)
  }

  name = lower.trim_suffix("s").replace("tre", "ter")
  for base in Base.all {
    if symbol == base.symbol or name == base.name { return base.times(whole) }
    for prefix in Prefix.all {
      if symbol == "{prefix.symbol}{base.symbol}" or name == "{prefix.name}{base.name}" {
        return base.times(prefix.scale)
      }
    }
  }

  match lower {
    "in" | "inch" | "inches" => Base.meter.times(25_400_000)
    "ft" | "foot" | "feet" => Base.meter.times(304_800_000)
    "oz" | "ounce" | "ounces" => Base.gram.times(28_349_523_125)
    "lb" | "lbs" | "pound" | "pounds" => Base.gram.times(453_592_370_000)
    "min" | "minute" | "minutes" => Base.second.times(60 * whole)
    "hour" | "hours" => Base.second.times(3600 * whole)
    "bar" => Base.pascal.times(100_000 * whole)
    "kelvin" => Unit { dimension: "kelvin", scale: 9 }
    "°c" | "° c" | "degrees c" | "degrees celsius" => Unit {
      dimension: "kelvin",
      scale: 9,
      offset: 273.15,
    }
    "°f" | "° f" | "degrees f" | "degrees fahrenheit" => Unit {
      dimension: "kelvin",
      scale: 5,
      offset: 459.67,
    }
    "°" | "degree" | "degrees" => Unit { dimension: "degree", scale: 1 }
    "%" | "percent" => Unit { dimension: "percent", scale: 1 }
    else => none
  }
}

// Any other word is a dimension of its own, and so is the empty text, for a bare number.
pub fn named(spelling: Str) -> Unit { known(spelling) else Unit { dimension: spelling, scale: 1 } }

pub fn Unit.amount(self, number: Number) -> Amount { (i128(number.units) + @offset.units) * @scale }
