// Compares the rules with a plain model, which flies a day stop by stop, putting loads on and
// taking them off. It reads the sheet as she entered it, and shares only types with the rules.
import ./aircraft { Aircraft }
import ./checking { Checks }
import ./day { Load, LoadId, Stop }
import ./findings
import ./moves
import ./papers { Compartment, CompartmentId, LimitRow, Papers }
import ./random_sheets {
  random_mail_run, random_sheet, sheet_with_a_heavy_leg, sheet_with_strips, sheet_with_ticks,
}
import ./sheet { Sheet }
import ./suggestions
import ./units { Gallons, Inches, Mass, Pounds }
import ./verdict { Breach, Verdict }
import ./weighing { Phase }

// `margin` is the room to the nearer balance limit, if there's one at this weight. If there isn't,
// `excess` is the moment by which it's behind the heaviest row's limits, or negative if it's ahead.
pub data Point { mass: Mass, gallons: Int, margin: Int?, excess: Int, broken: List<Breach> }
pub data Flight { takeoff: Point, landing: Point, broken: List<Breach> }

pub fn entered<T>(take figure: T?) -> T { figure else panic("blanks are looked for first") }

fn are_complete(typed: Papers) -> Bool {
  rows = typed.limit_rows
  var figures: List<Int?> = [
    typed.empty_weight?.units,
    typed.empty_arm?.units,
    typed.max_takeoff?.units,
    typed.max_landing?.units,
    typed.fuel_capacity?.units,
    typed.fuel_arm?.units,
    typed.fuel_density?.units,
  ]
  for row in rows {
    figures += [row.weight?.units, row.forward?.units, row.aft?.units]
  }

  for bay in typed.compartments {
    if bay.arm is none or bay.seats is none { return false }
    if bay.seats == 0 { figures.push(bay.max_weight?.units) }
  }

  if figures.has(none) or rows.is_empty() or typed.compartments.is_empty() { return false }
  rows.all(
    row => entered(row.forward) <= entered(row.aft)
      and rows.count(it => it.weight == row.weight) == 1
  )
}

// How far a mass is behind the forward limit and ahead of the aft one, in hundredths of an inch.
fn room_around(typed: Papers, mass: Mass) -> (Int, Int)? {
  rows = typed.limit_rows.map(
    row => (entered(row.weight).units, entered(row.forward).units, entered(row.aft).units)
  )
  (top, top_forward, top_aft) = try rows.filter(row => row.0 >= mass.weight).min()
  (bottom, forward, aft) =
    rows.filter(row => row.0 < mass.weight).max() else (0, top_forward, top_aft)
  (span, climbed) = (top - bottom, mass.weight - bottom)
  least = (forward * span + (top_forward - forward) * climbed) * mass.weight
  most = (aft * span + (top_aft - aft) * climbed) * mass.weight
  (moment, unit) = (mass.moment * span, mass.weight * span)
  ((moment - least).floor_div(unit), (most - moment).floor_div(unit))
}

fn point_at(phase: Phase, typed: Papers, from: Stop, cabin: [Load], gallons: Int) -> Point {
  var items: List<(Int, Int)> = [
    (entered(typed.empty_weight).units, entered(typed.empty_arm).units),
    ((gallons * entered(typed.fuel_density).units + 99) / 100, entered(typed.fuel_arm).units),
  ]
  for bay in typed.compartments { items.push((weight_in(bay, cabin), entered(bay.arm).units)) }
  mass = Mass { weight: items.sum(it => it.0), moment: items.sum(it => it.0 * it.1) }

  var broken = List<Breach>()
  limit = if phase == :takeoff { typed.max_takeoff } else { typed.max_landing }
  is_over_strip = phase == :takeoff and from.strip_limit is some(most) and mass.weight > most.units
  if mass.weight > entered(limit).units or is_over_strip { broken.push(:weight(phase)) }
  room = room_around(typed, mass)
  if room is none { broken.push(:balance(phase, :above)) }
  if room is some((behind, _)) and behind < 0 { broken.push(:balance(phase, :forward)) }
  if room is some((_, ahead)) and ahead < 0 { broken.push(:balance(phase, :aft)) }
  top = entered(typed.limit_rows.max_by(row => entered(row.weight).units))
  (least, most) = (entered(top.forward).units * mass.weight, entered(top.aft).units * mass.weight)
  excess = if room is none { mass.moment - mass.moment.clamp(least, most) } else { 0 }
  Point { mass, gallons, margin: room.map(it => min(it.0, it.1)), excess, broken }
}

pub fn weight_in(bay: Compartment, cabin: [Load]) -> Int {
  cabin.filter(load => load.compartment == bay.id).sum(load => entered(load.weight).units)
}

pub fn free_seats(bay: Compartment, cabin: [Load]) -> Int {
  var free = Int(entered(bay.seats)), has_pile = false
  for load in cabin.filter(it => it.compartment == bay.id) {
    if load.kind == :freight {
      if has_pile or bay.seats == 0 { continue }
      has_pile = true
    }

    free -= 1
  }

  free
}

fn fly_leg(
  sheet: Sheet,
  from: Stop,
  cabin: [Load],
  gallons: Int,
  left: Int,
  has_spilled: Bool,
) -> Flight {
  (takeoff, landing) = (
    point_at(:takeoff, sheet.papers, from, cabin, gallons),
    point_at(:landing, sheet.papers, from, cabin, left),
  )
  var broken = takeoff.broken + landing.broken
  for bay in sheet.papers.compartments {
    if bay.max_weight is some(limit) and weight_in(bay, cabin) > limit.units {
      broken.push(:compartment(bay.id))
    }

    if free_seats(bay, cabin) < 0 { broken.push(:seats(bay.id)) }
  }

  if has_spilled { broken.push(:tanks) }
  if left == 0 or left < entered(sheet.day.reserve).units { broken.push(:reserve) }
  Flight { takeoff, landing, broken }
}

// `flight` is none if something is missing. `drained` is the fuel that she lets out before it.
pub data Leg { cabin: List<Load>, drained: Int? = none, flight: Flight? = none }

pub fn Leg.verdict(self) -> Verdict {
  flight = @flight else return :incomplete
  if flight.broken.is_empty() { :passing } else { :failing }
}

pub fn fly(sheet: Sheet) -> List<Leg> {
  (stops, loads) = (sheet.day.stops, sheet.day.loads.filter(load => not load.is_left_behind))
  var legs = List<Leg>(), cabin = List<Load>(), boarded = 0
  var tanks: Int? = none, has_spilled = false
  for at, stop in stops[..stops.size - 1] {
    boarding = loads.filter(
      load => load.pickup == stop.id and stops[at + 1..].any(it => load.drop_off == it.id)
    )
    cabin = cabin.filter(load => load.drop_off != stop.id) + boarding
    boarded += boarding.size
    legs.push(Leg { cabin })

    landed_with = tanks
    if at == 0 or stop.refuels { (tanks, has_spilled) = (stop.fuel?.units, false) }
    gallons = tanks.take() else continue
    if landed_with is some(more) and more > gallons { legs[at].drained = more - gallons }
    if sheet.papers.fuel_capacity is some(most) and gallons > most.units { has_spilled = true }
    burn = sheet.day.burns.get((stop.id, stops[at + 1].id)) else continue
    if burn == 0 { continue }
    left = max(gallons - burn.units, 0)
    tanks = left
    if cabin.any(load => load.weight is none or load.compartment is none) { continue }
    if are_complete(sheet.papers) and sheet.day.reserve is not none {
      legs[at].flight = fly_leg(sheet, stop, cabin, gallons, left, has_spilled)
    }
  }

  // A load that never got on holds up the whole day.
  if boarded < loads.size { legs.map(leg => Leg { ..leg, flight: none }) } else { legs }
}

pub data Mend {
  load: LoadId,
  to: CompartmentId,
  margin: Int,
  also_mends: List<Size>,
  leaves_failing: List<Size>,
  sheet: Sheet,
}

// Tries every load in every compartment, and gives the best first.
pub fn mends(sheet: Sheet, leg: Size) -> List<Mend> {
  before = fly(sheet)
  if before[leg].verdict() != :failing { return [] }
  others = List
    .filled_by(before.size, at => Size(at))
    .filter(at => at != leg and before[at].verdict() == :failing)
  var found = List<Mend>()
  for row, load in sheet.day.loads {
    for bay in sheet.papers.compartments {
      var moved = copy sheet
      moved.day.loads[row].compartment = bay.id
      now = fly(moved)
      if now[leg].verdict() != :passing or is_held_back(load, bay, before, now) { continue }
      flight = entered(now[leg].flight)
      found.push(Mend {
        load: load.id,
        to: bay.id,
        margin: min(entered(flight.takeoff.margin), entered(flight.landing.margin)),
        also_mends: others.filter(at => now[at].verdict() == :passing),
        leaves_failing: others.filter(at => now[at].verdict() == :failing),
        sheet: moved,
      })
    }
  }

  found.sorted_by(it => (-it.also_mends.size, -it.margin))
}

fn is_held_back(load: Load, bay: Compartment, before: [Leg], now: [Leg]) -> Bool {
  for at, leg in before {
    if leg.cabin.has(load) {
      if leg.flight is none { return true }
      if free_seats(bay, now[at].cabin) < min(free_seats(bay, leg.cabin), 0) { return true }
    }

    flight = leg.flight else continue
    if entered(now[at].flight).broken.any(limit => not flight.broken.has(limit)) { return true }
    if leg.cabin.has(load) and adds_to_a_fault(load, bay, flight, entered(now[at].flight)) {
      return true
    }
  }

  load.kind == :pilot or (load.kind == :freight and bay.max_weight is none)
}

fn adds_to_a_fault(load: Load, bay: Compartment, before: Flight, now: Flight) -> Bool {
  for (earlier, later) in [(before.takeoff, now.takeoff), (before.landing, now.landing)] {
    if later.margin is some(room) and room < 0 and room < entered(earlier.margin) { return true }
    if has_strayed(earlier.excess, later.excess) { return true }
  }

  before.broken.has(:compartment(bay.id))
}

// It's out on a side where it wasn't, or further out.
pub fn has_strayed(earlier: Int, later: Int) -> Bool {
  later != 0 and ((later > 0) != (earlier > 0) or later.abs() > earlier.abs())
}

fn many_sheets() -> List<Sheet> {
  List.filled_by(300, seed => random_mail_run(seed))
    + List.filled_by(700, seed => random_sheet(seed))
    + List.filled_by(300, seed => sheet_with_ticks(seed))
    + List.filled_by(300, seed => sheet_with_strips(seed))
    + List.filled_by(300, seed => sheet_with_a_heavy_leg(seed))
}

fn expect_same_legs(sheet: Sheet) {
  checks = Checks(sheet)
  for at, leg in fly(sheet) {
    expect checks.verdict(at) == leg.verdict()
    expect checks.of_leg(at)?.breaches == leg.flight?.broken
    expect findings.of_leg(sheet, at).is_empty() == (leg.verdict() == :passing)
    plane = checks.plane else continue
    expect verdict.passes(plane, sheet.day, at) == (leg.verdict() == :passing)
    (some(checked), some(flight)) = (checks.of_leg(at), leg.flight) else continue
    for (mass, point) in [
      (checked.weighed.takeoff, flight.takeoff),
      (checked.weighed.landing, flight.landing),
    ] {
      expect mass == point.mass and plane.envelope.margin(mass) == point.margin
    }
  }
}

test "the rules and the model agree on each leg's totals, broken limits and result" {
  for sheet in many_sheets() { expect_same_legs(sheet) }
}

test "the random sheets have every result, and each limit is somewhere the only one broken" {
  legs = many_sheets().flat_map(fly)
  for outcome in Verdict.all { expect legs.count(leg => leg.verdict() == outcome) > 200 }

  // Each limit is somewhere the only one that's broken, so that it decides a result.
  alone = legs.filter_map(leg => if leg.flight?.broken is some([breach]) { breach } else { none })
  for phase in Phase.all {
    expect alone.has(:weight(phase))
    expect alone.has(:balance(phase, :forward)) and alone.has(:balance(phase, :aft))
  }

  expect alone.has(:balance(:takeoff, :above))
  expect alone.has(:tanks) and alone.has(:reserve)
  expect alone.any(it => it is :seats(_)) and alone.any(it => it is :compartment(_))

  // Strip limits fail legs that would pass without them.
  failed_by_strips = List
    .filled_by(300, seed => seed)
    .sum(
      seed => fly(random_sheet(seed)).count(leg => leg.verdict() == :passing)
        - fly(sheet_with_strips(seed)).count(leg => leg.verdict() == :passing)
    )
  expect failed_by_strips > 30
}

test "no move breaks a leg" {
  var offered = 0
  for sheet in many_sheets() {
    plane = Aircraft.from_papers(sheet.papers) else continue
    before = fly(sheet).map(leg => leg.verdict() == :passing)
    for leg in sheet.day.legs().filter(leg => not before[leg]) {
      for move in moves.mending(plane, sheet.day, leg) {
        now = fly(Sheet { ..sheet, day: moves.after(sheet.day, move) })
          .map(it => it.verdict() == :passing)
        expect now[leg] and sheet.day.legs().all(other => now[other] or not before[other])
        offered += 1
      }
    }
  }

  expect offered > 200
}

fn expect_same_moves(sheet: Sheet) {
  plane = Aircraft.from_papers(sheet.papers) else return
  for leg in sheet.day.legs() {
    listed = suggestions.moves_for(plane, sheet.day, leg).map(it => {
      :move(move) = it.remedy else panic("only moves were asked for")
      var moved = copy sheet
      moved.apply(it.remedy)
      Mend {
        load: move.load.id,
        to: move.to.id,
        margin: it.margin,
        also_mends: it.also_mends,
        leaves_failing: it.leaves_failing,
        sheet: moved,
      }
    })

    expect listed == mends(sheet, leg)
  }
}

test "every move that works is listed, in order, and no other" {
  var all = List<Mend>()
  for sheet in many_sheets() {
    expect_same_moves(sheet)
    all += sheet.day.legs().flat_map(leg => mends(sheet, leg))
  }

  expect all.count(it => not it.also_mends.is_empty()) > 200
  expect all.count(it => not it.leaves_failing.is_empty()) > 200
}

type Slip =
  | empty(Pounds, Inches)
  | fuel(Gallons, Inches)
  | weight(row: u8, Pounds)
  | strip(stop: u8, Pounds)
  | arm(row: u8, Inches)
  | limits(row: u8, Pounds, Inches, Inches)

test "the rules and the model agree on the wildest figures that she can type" (
  seed: u32,
  slips: List<Slip>,
) {
  var sheet = random_sheet(seed)
  for slip in slips {
    var typed = copy sheet.papers, run = copy sheet.day
    match slip {
      :empty(weight, arm) => (typed.empty_weight, typed.empty_arm) = (weight, arm)
      :fuel(gallons, arm) => (run.stops[0].fuel, typed.fuel_arm) = (gallons, arm)
      :weight(row, weight) => run.loads[Int(row) % run.loads.size].weight = weight
      :strip(stop, limit) => run.stops[Int(stop) % run.stops.size].strip_limit = limit
      :arm(row, arm) => typed.compartments[Int(row) % typed.compartments.size].arm = arm
      :limits(row, weight, one, other) => {
        edit limits = typed.limit_rows[Int(row) % typed.limit_rows.size]
        limits = LimitRow { id: limits.id, weight, forward: min(one, other), aft: max(one, other) }
      }
    }

    sheet = Sheet { papers: typed, day: run }
    expect_same_legs(sheet)
  }

  expect_same_moves(sheet)
}
