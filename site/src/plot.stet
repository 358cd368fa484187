// Where things go on a chart of weight against balance point. This only draws, and decides nothing.
import ./envelope { Envelope }
import ./units { Mass }

// In inches across, and pounds up.
pub data Point { x: F64, y: F64 }

pub fn point_of(mass: Mass) -> Point {
  Point { x: F64(mass.moment) / F64(mass.weight) / 100.0, y: F64(mass.weight) / 10.0 }
}

// Maps the values from `low` to `high` onto the pixels from `start` to `end`.
pub data Axis { low: F64, high: F64, start: F64, end: F64 }

// An axis that has all the values, with some room at each end.
pub fn Axis.around(values: [F64], start: F64, end: F64) -> Axis {
  (low, high) = (values.min() else 0.0, values.max() else 0.0)
  room = max((high - low) * 0.1, 0.5)
  Axis { low: low - room, high: high + room, start, end }
}

pub fn Axis.pixel(self, value: F64) -> F64 {
  exact = @start + (value - @low) / (@high - @low) * (@end - @start)
  (exact * 10.0).round() / 10.0
}

// A handful of round numbers to label.
pub fn Axis.ticks(self) -> List<Int> {
  span = whole(@high - @low)
  var power = 1
  while span > 35 * power { power *= 10 }
  step = [power, 2 * power].first_where(it => span <= 7 * it) else (5 * power)
  first = whole(@low.ceil()).ceil_div(step)
  last = whole(@high.floor()).floor_div(step)
  List.filled_by(max(last - first + 1, 0), at => (first + at) * step)
}

fn whole(value: F64) -> Int {
  value.round().to_int() else panic("a chart's values are finite")
}

expect Axis { low: 33.6, high: 50.4, start: 0.0, end: 1.0 }.ticks() == [35, 40, 45, 50]
expect Axis { low: 1895.0, high: 3755.0, start: 0.0, end: 1.0 }.ticks() == [2000, 2500, 3000, 3500]
expect Axis { low: -2.5, high: 1.5, start: 0.0, end: 1.0 }.ticks() == [-2, -1, 0, 1]

pub data Plot { across: Axis, up: Axis, corners: List<Point> }

// A plot that has room for the envelope, all the masses and lines at `levels` pounds, however far
// out they are. The envelope is drawn down to `lightest` pounds.
pub fn Plot.new(
  envelope: Envelope,
  lightest: F64,
  masses: [Mass],
  width: F64,
  height: F64,
  levels: [F64] = [],
) -> Plot {
  corners = corners_of(envelope, lightest)
  points = corners + masses.map(point_of)
  Plot {
    across: Axis.around(points.map(point => point.x), 0.0, width),
    up: Axis.around(points.map(point => point.y) + levels, height, 0.0),
    corners,
  }
}

// Up the forward limit, and then down the aft one.
fn corners_of(envelope: Envelope, lightest: F64) -> List<Point> {
  forward = envelope.rows.map(row => Point { x: F64(row.forward), y: F64(row.weight) })
  aft = envelope.rows.map(row => Point { x: F64(row.aft), y: F64(row.weight) })
  floor = min(lightest, forward[0].y)
  forward + aft.reversed() + [Point { ..aft[0], y: floor }, Point { ..forward[0], y: floor }]
}

pub fn Plot.x(self, mass: Mass) -> F64 { @across.pixel(point_of(mass).x) }
pub fn Plot.y(self, mass: Mass) -> F64 { @up.pixel(point_of(mass).y) }

// The envelope, as the points of an SVG polygon.
pub fn Plot.outline(self) -> Text {
  @corners.map(corner => "{@across.pixel(corner.x)},{@up.pixel(corner.y)}").join(" ")
}
