// Exact ranges of real numbers, whose ends may be open, closed or absent.

// A whole number of some dimension's smallest step.
pub type Amount = i128 where -(1 << 124) <= it <= 1 << 124

// Point 2n is the amount n, and point 2n + 1 stands for all the numbers between n and n + 1. So an
// open end is a closed one on the next point, and an absent end is far beyond any amount.
type Point = i128

pub type Interval { low: Point, high: Point }

pub type Comparison = at_least | more_than | at_most | less_than | exactly

pub spec fn Interval.has(self, point: Point) -> Bool { @low <= point <= @high }

pub spec fn Interval.meets(self, other: Interval) -> Bool {
  any point: Point { @has(point) and other.has(point) }
}

pub spec fn Interval.reaches_outside(self, other: Interval) -> Bool {
  any point: Point { @has(point) and not other.has(point) }
}

pub fn Interval.new(comparison: Comparison, amount: Amount) -> Interval {
  claim every point: Point {
    result.has(point) == match comparison {
      :at_least => point >= 2 * amount
      :more_than => point > 2 * amount
      :at_most => point <= 2 * amount
      :less_than => point < 2 * amount
      :exactly => point == 2 * amount
    }
  }

  end = 2 * amount
  match comparison {
    :at_least => Interval { low: end, high: i128.max_value() }
    :more_than => Interval { low: end + 1, high: i128.max_value() }
    :at_most => Interval { low: i128.min_value(), high: end }
    :less_than => Interval { low: i128.min_value(), high: end - 1 }
    :exactly => Interval { low: end, high: end }
  }
}

pub fn Interval.intersection(self, other: Interval) -> Interval {
  claim every point: Point { result.has(point) == (@has(point) and other.has(point)) }

  Interval { low: max(@low, other.low), high: min(@high, other.high) }
}

pub fn Interval.is_empty(self) -> Bool {
  claim result == every point: Point { not @has(point) }

  prove @has(@low) == (@low <= @high)
  @low > @high
}

pub fn Interval.is_within(self, other: Interval) -> Bool {
  claim result == every point: Point {
    if @has(point) { other.has(point) }
  }

  prove if @low <= @high { @has(@low) and @has(@high) }
  @low > @high or (other.low <= @low and @high <= other.high)
}

// Splits the interval into its lower limit and its upper limit.
pub fn Interval.ends(self) -> (Interval, Interval) {
  claim result.0.intersection(result.1) == self

  (Interval { low: @low, high: i128.max_value() }, Interval { low: i128.min_value(), high: @high })
}

test "an open end leaves out its own amount, and nothing more" {
  expect Interval(:more_than, 5).intersection(Interval(:at_most, 5)).is_empty()
  expect not Interval(:at_least, 5).intersection(Interval(:at_most, 5)).is_empty()
  expect not Interval(:more_than, 5).intersection(Interval(:less_than, 6)).is_empty()
  expect not Interval(:more_than, 5).is_within(Interval(:at_least, 6))
}
