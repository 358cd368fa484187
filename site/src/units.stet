// The figures that a pilot types, and the exact sums that are made of them. The rules use no
// floating point, so a rounding error can't carry a point across a limit.

// `range` is how its field says what it takes, and `keypad` is the one that a phone shows for it.
pub trait Figure {
  const range: Str
  const keypad: Literal? = "decimal"
}

// A weight can't be zero, or a zero could stand in for a weight that isn't known yet.
pub type Pounds = Decimal(1) where 0 < it < 100_000

pub Pounds is Figure {
  range = "a number from 0.1 to 99,999.9, with at most one decimal"
}

// An arm is measured aft of the aircraft's datum, so it's negative ahead of it. A phone's number
// pads have no minus sign.
pub type Inches = Decimal(2) where -1000 < it < 1000

pub Inches is Figure {
  range = "a number from -999.99 to 999.99, with at most two decimals"
  keypad = none
}

pub type Gallons = Decimal(1) where 0 <= it < 10_000

pub Gallons is Figure {
  range = "a number from 0 to 9,999.9, with at most one decimal"
}

// No flight burns nothing.
pub type Burn = Gallons where it > 0

pub Burn is Figure {
  range = "a number from 0.1 to 9,999.9, with at most one decimal"
}

pub type PoundsPerGallon = Decimal(2) where 5 <= it <= 8
pub PoundsPerGallon is Figure { range = "a number from 5 to 8, with at most two decimals" }

pub type Seats = Int where 0 <= it < 100

pub Seats is Figure {
  range = "a whole number from 0 to 99"
  keypad = "numeric"
}

// `weight` is in tenths of a pound, and `moment` is those times hundredths of an inch. The balance
// point is the moment divided by the weight.
pub data Mass { weight: Int, moment: Int } where weight > 0

// The balance point to the nearest hundredth of an inch. It's for showing, and decides nothing.
pub fn Mass.balance(self) -> Int {
  claim -@weight <= 2 * (@moment - result * @weight) < @weight

  (2 * @moment + @weight).floor_div(2 * @weight)
}

expect Mass { weight: 3, moment: 100 }.balance() == 33
expect Mass { weight: 3, moment: 200 }.balance() == 67
expect Mass { weight: 3, moment: -200 }.balance() == -67
