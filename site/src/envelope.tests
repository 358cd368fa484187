const light = Row { weight: 2000, forward: 30, aft: 50 }
const middle = Row { weight: 3000, forward: 34, aft: 50 }
const heavy = Row { weight: 3300, forward: 40, aft: 49 }

fn example() -> Envelope {
  Envelope.from_rows([heavy, light, middle]) else panic("the rows are good")
}

fn at(weight: Pounds, arm: Inches) -> Mass {
  Mass { weight: weight.units, moment: weight.units * arm.units }
}

test "the limits run in straight lines between rows, and a point on one is inside" {
  expect example().place(at(2250, 31)) == :inside
  expect example().place(at(2250, 30.99)) == :forward
  expect example().place(at(3150, 49.5)) == :inside
  expect example().place(at(3150, 49.51)) == :aft
}

test "the lightest row holds below its weight, and nothing holds above the heaviest" {
  expect example().place(at(900, 30)) == :inside
  expect example().place(at(900, 29.99)) == :forward
  expect example().place(at(3300, 45)) == :inside
  expect example().place(at(3300.1, 45)) == :above
}

test "a point that only rounds to the limit is outside" {
  mass = Mass { weight: 25_000, moment: 25_000 * 5000 + 1 }
  expect mass.balance() == 5000
  expect example().place(mass) == :aft
  expect example().margin(mass) == -1
}

test "a point's margin is to the nearer balance limit" {
  expect example().margin(at(2500, 33.25)) == 125
  expect example().margin(at(2500, 48)) == 200
  expect example().margin(at(4000, 45)) is none
}

test "rows that contradict themselves make no envelope" {
  expect Envelope.from_rows([]) is none
  expect Envelope.from_rows([light, heavy, Row { ..light, aft: 45 }]) is none
  expect Envelope.from_rows([Row { weight: 2000, forward: 50, aft: 30 }]) is none
}

test "the largest figures that can be typed don't overflow" {
  rows = [
    Row { weight: 0.1, forward: -999.99, aft: -999.99 },
    Row { weight: 99_999.9, forward: -999.99, aft: 999.99 },
  ]
  envelope = Envelope.from_rows(rows) else panic("the rows are good")
  expect envelope.margin(at(99_999.9, 999.99)) == 0
}
