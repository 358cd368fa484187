// The balance limits, as an aircraft's papers give them: a forward and an aft limit at each of a
// few weights, with straight lines between. The lightest row holds for that weight "or less".
import ./units { Inches, Mass, Pounds }

pub data Row { weight: Pounds, forward: Inches, aft: Inches }

pub type Envelope { pub readonly rows: List<Row> }
  claim @rows.size > 0
  claim every row in @rows { row.forward <= row.aft }
  claim every upper in 0..@rows.size {
    every lower in 0..upper { @rows[lower].weight < @rows[upper].weight }
  }

// The rows may come in any order. Returns none if there are none, if two are for the same weight,
// or if a row's limits are the wrong way round.
pub fn Envelope.from_rows(rows: [Row]) -> Envelope? {
  claim if result is some(envelope) { is_permutation(envelope.rows, rows) }
  claim (result is not none)
    == (rows.size > 0
      and (every row in rows { row.forward <= row.aft })
      and every later in 0..rows.size {
        every earlier in 0..later { rows[earlier].weight != rows[later].weight }
      })

  sorted = rows.sorted_by(row => row.weight.units)
  if sorted.is_empty() or sorted.any(row => row.forward > row.aft) { return none }
  for at in 1..sorted.size {
    if sorted[at - 1].weight == sorted[at].weight { return none }
  }

  Envelope { rows: sorted }
}

// The limits at one weight. They're exact fractions: `forward / scale` hundredths of an inch.
pub data Limits { forward: Int, aft: Int, scale: Int } where scale > 0

// Returns none above the heaviest row, where the papers allow no balance point at all.
pub fn Envelope.limits_at(self, weight: Int) -> Limits? {
  at = try @rows.find_where(row => weight <= row.weight.units)
  upper = @rows[at]
  if at == 0 {
    return Limits { forward: upper.forward.units, aft: upper.aft.units, scale: 1 }
  }

  lower = @rows[at - 1]
  (gone, left) = (weight - lower.weight.units, upper.weight.units - weight)
  Limits {
    forward: lower.forward.units * left + upper.forward.units * gone,
    aft: lower.aft.units * left + upper.aft.units * gone,
    scale: gone + left,
  }
}

pub type Place = inside | forward | aft | above

// A point that's exactly on a limit is inside.
pub fn Envelope.place(self, mass: Mass) -> Place {
  claim (result == :inside) == @holds(mass)
  claim (result == :forward) == @is_nose_heavy(mass)
  claim (result == :above) == every row in @rows { mass.weight > row.weight.units }

  // However the lines are drawn, nothing is allowed that's beyond every figure in the papers.
  claim if result == :inside {
    @rows.any(row => mass.weight <= row.weight.units)
      and any row in @rows { mass.moment >= row.forward.units * mass.weight }
      and any row in @rows { mass.moment <= row.aft.units * mass.weight }
  }

  limits = @limits_at(mass.weight) else return :above
  if mass.moment * limits.scale < limits.forward * mass.weight { return :forward }
  if mass.moment * limits.scale > limits.aft * mass.weight { return :aft }
  :inside
}

// How far the balance point is inside its nearer limit, in hundredths of an inch. It's rounded
// down, so that a point that's outside by a hair is never said to be outside by nothing.
pub fn Envelope.margin(self, mass: Mass) -> Int? {
  claim (result is some(room) and room >= 0) == (@place(mass) == :inside)
  claim (result is none) == (@place(mass) == :above)
  claim if result is some(room) {
    @leaves_room(mass, room) and not @leaves_room(mass, room + 1)
  }

  limits = try @limits_at(mass.weight)
  behind_forward = mass.moment * limits.scale - limits.forward * mass.weight
  ahead_of_aft = limits.aft * mass.weight - mass.moment * limits.scale
  room = min(behind_forward, ahead_of_aft).floor_div(limits.scale * mass.weight)

  // Only one pair of rows spans this weight.
  spec upper = @rows.find_where(row => mass.weight <= row.weight.units) else 0
  prove upper == 0 or is_between(@rows[upper - 1], @rows[upper], mass, room)
  prove upper == 0 or not is_between(@rows[upper - 1], @rows[upper], mass, room + 1)
  room
}

// The papers give no balance limits above this row, so suggestions go by its own there.
pub fn Envelope.heaviest_row(self) -> Row {
  claim @rows.has(result) and every row in @rows { row.weight <= result.weight }

  @rows[@rows.size - 1]
}

// How far the balance point is ahead of the forward limit, in hundredths of an inch, rounded up.
pub fn Row.distance_ahead(self, mass: Mass) -> Int {
  claim result >= 0 and mass.moment >= (@forward.units - result) * mass.weight
  claim result == 0 or mass.moment < (@forward.units - result + 1) * mass.weight

  max(@forward.units - mass.moment.floor_div(mass.weight), 0)
}

// Likewise, how far it's behind the aft limit.
pub fn Row.distance_behind(self, mass: Mass) -> Int {
  claim result >= 0 and mass.moment <= (@aft.units + result) * mass.weight
  claim result == 0 or mass.moment > (@aft.units + result - 1) * mass.weight

  max(mass.moment.ceil_div(mass.weight) - @aft.units, 0)
}

// The point is past no balance limit, however heavy it is.
pub spec fn Envelope.is_balanced(self, mass: Mass) -> Bool {
  opaque

  top = @heaviest_row()
  match @place(mass) {
    :inside => true
    :forward | :aft => false
    :above => top.forward.units * mass.weight <= mass.moment <= top.aft.units * mass.weight
  }
}

// What it means to be inside the envelope.
pub spec fn Envelope.holds(self, mass: Mass) -> Bool { @leaves_room(mass, 0) }

// The point would be inside if both limits were drawn in by `room` hundredths of an inch.
pub spec fn Envelope.leaves_room(self, mass: Mass, room: Int) -> Bool {
  is_under(@rows[0], mass, room)
    or any at in 1..@rows.size { is_between(@rows[at - 1], @rows[at], mass, room) }
}

// What it means to be ahead of the forward limit.
spec fn Envelope.is_nose_heavy(self, mass: Mass) -> Bool {
  (mass.weight <= @rows[0].weight.units and mass.moment < @rows[0].forward.units * mass.weight)
    or any at in 1..@rows.size { is_ahead_of_line(@rows[at - 1], @rows[at], mass) }
}

spec fn is_ahead_of_line(lower: Row, upper: Row, mass: Mass) -> Bool {
  height = upper.weight.units - lower.weight.units
  rise = mass.weight - lower.weight.units
  0 < rise <= height
    and (mass.moment - lower.forward.units * mass.weight) * height
      < (upper.forward.units - lower.forward.units) * rise * mass.weight
}

spec fn is_under(row: Row, mass: Mass, room: Int) -> Bool {
  mass.weight <= row.weight.units
    and (row.forward.units + room) * mass.weight <= mass.moment
    and mass.moment <= (row.aft.units - room) * mass.weight
}

// This compares slopes from the lower row's corners, where the code takes a weighted average.
spec fn is_between(lower: Row, upper: Row, mass: Mass, room: Int) -> Bool {
  height = upper.weight.units - lower.weight.units
  rise = mass.weight - lower.weight.units
  0 < rise <= height
    and (mass.moment - (lower.forward.units + room) * mass.weight) * height
      >= (upper.forward.units - lower.forward.units) * rise * mass.weight
    and (mass.moment - (lower.aft.units - room) * mass.weight) * height
      <= (upper.aft.units - lower.aft.units) * rise * mass.weight
}
