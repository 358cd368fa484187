// The plain model of the ways to lighten a leg. It flies the whole day again for each tenth of a
// gallon, each load and each pair, and shares only types with the rules.
import ./aircraft { Aircraft }
import ./day { Load }
import ./model { Flight, Leg, Point, entered, fly, free_seats, has_strayed, weight_in }
import ./random_sheets {
  random_mail_run, random_sheet, sheet_with_a_heavy_leg, sheet_with_strips, sheet_with_ticks,
}
import ./sheet { Sheet }
import ./shortlist
import ./suggestions
import ./units { Gallons, Inches, Pounds }
import ./verdict { Breach }
import ./ways { Way }

// `sheet` is how the way leaves it.
pub data Relief { way: Way, also_mends: List<Size>, leaves_failing: List<Size>, sheet: Sheet }

// It grows as a leg goes further past the limit.
fn reading(limit: Breach, sheet: Sheet, leg: Leg) -> Int {
  flight = entered(leg.flight)
  bays = sheet.papers.compartments
  match limit {
    :weight(:takeoff) | :balance(:takeoff, :above) => flight.takeoff.mass.weight
    :weight(:landing) | :balance(:landing, :above) => flight.landing.mass.weight
    :balance(:takeoff, _) => -entered(flight.takeoff.margin)
    :balance(:landing, _) => -entered(flight.landing.margin)
    :compartment(id) => weight_in(entered(bays.first_where(it => it.id == id)), leg.cabin)
    :seats(id) => -free_seats(entered(bays.first_where(it => it.id == id)), leg.cabin)
    :tanks => flight.takeoff.gallons
    :reserve => -flight.takeoff.gallons
  }
}

// Its excess as a distance, in hundredths of an inch, rounded away from 0.
fn overhang(point: Point) -> Int {
  distance = (point.excess.abs() + point.mass.weight - 1) / point.mass.weight
  if point.excess < 0 { -distance } else { distance }
}

// Returns none if the way doesn't work.
fn try_out(way: Way, changed: Sheet, before: [Leg], leg: Size) -> Relief? {
  now = fly(changed)
  if now[leg].verdict() != :passing { return none }
  var relief = Relief { way, also_mends: [], leaves_failing: [], sheet: changed }
  for at, earlier in before {
    if earlier.flight is none and earlier.cabin != now[at].cabin { return none }
    flight = earlier.flight else continue
    later = entered(now[at].flight)
    if has_strayed(overhang(flight.takeoff), overhang(later.takeoff)) { return none }
    if has_strayed(overhang(flight.landing), overhang(later.landing)) { return none }
    for limit in later.broken {
      if not flight.broken.has(limit) { return none }
      if reading(limit, changed, now[at]) > reading(limit, changed, earlier) { return none }
    }

    if now[at].verdict() == :failing { relief.leaves_failing.push(at) }
    if at != leg and earlier.verdict() == :failing and now[at].verdict() == :passing {
      relief.also_mends.push(at)
    }
  }

  relief
}

fn most_fuel(sheet: Sheet, leg: Size) -> Relief? {
  (before, stops) = (fly(sheet), sheet.day.stops)
  var first: Size = leg, end: Size = leg + 1
  while first > 0 and not stops[first].refuels { first -= 1 }
  while end < before.size and not stops[end].refuels { end += 1 }
  if before[first..end].any(it => it.flight is none) { return none }

  for tenths in reverse 0..entered(stops[first].fuel).units {
    var changed = copy sheet
    changed.day.stops[first].fuel = Gallons.units(tenths)
    relief = try_out(:less_fuel(first, Gallons.units(tenths)), changed, before, leg) else continue
    if not fly(changed)[first..end].any(it => entered(it.flight).broken.has(:reserve)) {
      return relief
    }
  }

  none
}

fn leave_rows(sheet: Sheet, rows: [Int], before: [Leg], leg: Size) -> Relief? {
  loads = rows.map(row => sheet.day.loads[row])
  if loads.any(load => load.kind == :pilot or not before[leg].cabin.has(load)) { return none }
  var changed = copy sheet
  for row in rows { changed.day.loads[row].is_left_behind = true }
  try_out(:leave(loads), changed, before, leg)
}

// All of them, and not just the first five.
fn leavings(sheet: Sheet, leg: Size) -> List<Relief> {
  (before, loads) = (fly(sheet), sheet.day.loads)
  var found = List<((Int, Int, Int, Int, Int), Relief)>()
  for second in 0..loads.size {
    for first in 0..=second {
      rows: List<Int> = if first == second { [first] } else { [first, second] }
      relief = leave_rows(sheet, rows, before, leg) else continue
      if first != second and rows.any(row => leave_rows(sheet, [row], before, leg) is not none) {
        continue
      }

      passengers = rows.count(row => loads[row].kind == :passenger)
      weight = rows.sum(row => entered(loads[row].weight).units)
      found.push(((passengers, relief.leaves_failing.size, weight, first, second), relief))
    }
  }

  found.sorted_by(it => it.0).map(it => it.1)
}

pub fn reliefs(sheet: Sheet, leg: Size) -> List<Relief> {
  if fly(sheet)[leg].verdict() != :failing { return [] }
  all = leavings(sheet, leg)
  [most_fuel(sheet, leg)].filter_map(it => it) + all[..min(all.size, 5)]
}

fn failing_legs(sheet: Sheet) -> List<Size> {
  legs = fly(sheet)
  List.filled_by(legs.size, at => Size(at)).filter(at => legs[at].verdict() == :failing)
}

// Its loads come in three weights, so that ways tie.
fn mail_run_with_ties(seed: Int) -> Sheet {
  var sheet = random_mail_run(seed)
  for edit load in sheet.day.loads {
    load.weight = Pounds(50 + entered(load.weight).units / 700 * 50)
  }

  sheet
}

fn sheets_of_each_kind(seed: Int) -> List<Sheet> {
  [
    random_sheet(seed),
    sheet_with_ticks(seed),
    sheet_with_strips(seed),
    sheet_with_a_heavy_leg(seed),
    mail_run_with_ties(seed),
  ]
}

test "the search finds every way that works, in order, and no other" {
  set_time_limit(120s)
  var fuels = 0, singles = 0, pairs = 0
  for sheet in List.filled_by(300, seed => seed).flat_map(sheets_of_each_kind) {
    plane = Aircraft.from_papers(sheet.papers) else continue
    for leg in failing_legs(sheet) {
      (less, leaving) = (most_fuel(sheet, leg)?.way, leavings(sheet, leg).map(it => it.way))
      expect shortlist.less_fuel(plane, sheet.day, leg) == less
      expect shortlist.loads_to_leave(plane, sheet.day, leg) == leaving
      if less is not none { fuels += 1 }
      singles += leaving.count(way => way is :leave([_]))
      pairs += leaving.count(way => way is :leave([_, _]))
    }
  }

  expect fuels > 50 and singles > 200 and pairs > 200
}

fn expect_same_ways(sheet: Sheet) {
  plane = Aircraft.from_papers(sheet.papers) else return
  for leg in sheet.day.legs() {
    listed = suggestions.ways_for(plane, sheet.day, leg).map(it => {
      :way(way) = it.remedy else panic("only ways were asked for")
      var taken = copy sheet
      taken.apply(it.remedy)
      Relief { way, also_mends: it.also_mends, leaves_failing: it.leaves_failing, sheet: taken }
    })

    expect listed == reliefs(sheet, leg)
  }
}

test "less fuel is offered first, and then five more at most, each with what it does" {
  set_time_limit(120s)
  for seed in 300..450 {
    for sheet in sheets_of_each_kind(seed) { expect_same_ways(sheet) }
  }
}

test "the ways offered are the model's, even with the wildest loads and fuel arm" (
  seed: u32,
  weights: List<Pounds>,
  arm: Inches,
) {
  var sheet = random_sheet(seed)
  sheet.papers.fuel_arm = arm
  for row, edit load in sheet.day.loads {
    if weights.get(row) is some(weight) { load.weight = weight }
  }

  expect_same_ways(sheet)
}
