// Sheets to test with. Their figures are near enough to real ones that some legs pass, and that
// some of the rest can be mended.
import random { Rng }
import ./day { Day, Load, LoadId, Stop, StopId }
import ./papers { Compartment, CompartmentId, LimitRow, Papers }
import ./sample
import ./sheet { Sheet }
import ./units { Gallons, Inches, Pounds, PoundsPerGallon }

// The Jackalope on its mail run, with other loads.
pub fn random_mail_run(seed: Int) -> Sheet {
  var rng = random.new(seed)
  var run = sample.mail_run()
  run.stops[0].fuel = Gallons(50 + rng.below(33))
  run.loads.truncate(1)
  for id in 2..6 + rng.below(7) {
    from = rng.below(4)
    run.loads.push(Load {
      id: LoadId(id),
      kind: if rng.below(6) == 0 { :passenger } else { :freight },
      weight: Pounds(20 + rng.below(200)),
      compartment: CompartmentId(1 + rng.below(5)),
      pickup: run.stops[from].id,
      drop_off: run.stops[from + 1 + rng.below(4 - from)].id,
    })
  }

  Sheet { papers: sample.jackalope, day: run }
}

// An aircraft and a route of its own. One sheet in three has a blank or a contradiction.
pub fn random_sheet(seed: Int) -> Sheet {
  var rng = random.new(seed)
  var typed = random_papers(edit rng)
  var run = random_day(edit rng, typed)
  if rng.below(3) == 0 {
    if rng.below(4) == 0 {
      spoil_papers(edit rng, edit typed)
    } else {
      spoil_day(edit rng, edit run)
    }
  }

  Sheet { papers: typed, day: run }
}

// The same, with about one load in four left behind, some of them with blanks.
pub fn sheet_with_ticks(seed: Int) -> Sheet {
  var rng = random.new(-seed), sheet = random_sheet(seed)
  for edit load in sheet.day.loads {
    if load.kind == :pilot or rng.below(4) > 0 { continue }
    load.is_left_behind = true
    match rng.below(8) {
      0 => load.weight = none
      1 => load.compartment = none
      2 => load.pickup = none
      3 => load.drop_off = none
      else => {}
    }
  }

  sheet
}

// The same, with a strip limit at about half of its stops. Some are above the aircraft's limit.
pub fn sheet_with_strips(seed: Int) -> Sheet {
  var rng = random.new(-seed), sheet = random_sheet(seed)
  for edit stop in sheet.day.stops {
    if rng.below(2) == 0 { stop.strip_limit = pounds(edit rng, 2300, 3200) }
  }

  sheet
}

// A mail run with one very heavy leg, which is often above the envelope and out of balance too.
// Strip limits fail some of the others.
pub fn sheet_with_a_heavy_leg(seed: Int) -> Sheet {
  var rng = random.new(-seed), sheet = random_mail_run(seed)
  leg = rng.below(4)
  sheet.day.loads.push(Load {
    id: LoadId(99),
    kind: :freight,
    weight: pounds(edit rng, 900, 1300),
    compartment: [sample.front, sample.pod, sample.middle][rng.below(3)],
    pickup: sheet.day.stops[leg].id,
    drop_off: sheet.day.stops[leg + 1].id,
  })

  for edit stop in sheet.day.stops {
    if rng.below(3) == 0 { stop.strip_limit = pounds(edit rng, 2600, 3200) }
  }

  sheet
}

// Tries one seed after another, until `look` finds something.
pub fn first_found<T>(first_seed: Int, look: fn(Int) -> T?) -> T {
  for seed in first_seed..first_seed + 1000 {
    if look(seed) is some(found) { return found }
  }

  panic("the random sheets aren't varied enough")
}

fn pounds(edit rng: Rng, low: Int, high: Int) -> Pounds {
  Pounds.units(rng.between(low * 10, high * 10))
}

fn inches(edit rng: Rng, low: Int, high: Int) -> Inches {
  Inches.units(rng.between(low * 100, high * 100))
}

fn gallons(edit rng: Rng, low: Int, high: Int) -> Gallons {
  Gallons.units(rng.between(low * 10, high * 10))
}

// An id says nothing about where its row is.
fn shuffled_ids(edit rng: Rng, fewest: Size, most: Size) -> List<Int> {
  var ids = List.filled_by(rng.between(fewest, most), at => 2 * at + 1)
  rng.shuffle(edit ids)
  ids
}

fn random_papers(edit rng: Rng) -> Papers {
  // With the datum at the wing or behind it, arms and moments are negative.
  wing = [40, 140, 0, -60][rng.below(4)]
  var typed = Papers {
    empty_weight: pounds(edit rng, 1900, 2200),
    empty_arm: inches(edit rng, wing - 4, wing + 2),
    max_takeoff: pounds(edit rng, 2800, 3700),
    max_landing: pounds(edit rng, 2700, 3600),
    fuel_capacity: gallons(edit rng, 72, 95),
    fuel_arm: inches(edit rng, wing - 20, wing + 20),
    fuel_density: PoundsPerGallon.units(rng.between(570, 690)),
  }

  for at, id in shuffled_ids(edit rng, 2, 6) {
    seats = if at == 0 { rng.between(1, 2) } else { max(rng.between(-2, 5), 0) }
    typed.compartments.push(Compartment {
      id: CompartmentId(id),
      name: "Bay {id}",
      arm: inches(edit rng, wing - 30, wing + if at == 0 { 0 } else { 95 }),
      seats,
      max_weight: if seats == 0 or rng.below(3) > 0 { pounds(edit rng, 200, 450) } else { none },
    })
  }

  top = rng.between(2900, 3800)
  for at, id in shuffled_ids(edit rng, 1, 4) {
    typed.limit_rows.push(LimitRow {
      id,
      weight: pounds(edit rng, top - 400 * at - 200, top - 400 * at),
      forward: inches(edit rng, wing - 8, wing - 2),
      aft: inches(edit rng, wing + 4, wing + 10),
    })
  }

  rng.shuffle(edit typed.limit_rows)
  typed
}

fn random_day(edit rng: Rng, typed: Papers) -> Day {
  var stops = List<Stop>()
  for id in shuffled_ids(edit rng, 2, 7) {
    // A stop keeps its figure even when she doesn't refuel there.
    stops.push(Stop { id: StopId(id), refuels: rng.below(4) == 0, fuel: gallons(edit rng, 30, 80) })
  }

  var run = Day { stops, reserve: if rng.below(4) == 0 { 0 } else { gallons(edit rng, 0, 15) } }
  last = stops.size - 1
  for at in 0..last {
    run.burns[(stops[at].id, stops[at + 1].id)] = gallons(edit rng, 0, 22)
  }

  for at, id in shuffled_ids(edit rng, 1, 11) {
    is_pilot = at == 0
    from = if is_pilot { 0 } else { rng.below(last) }
    to = if is_pilot { last } else { rng.between(from + 1, last) }
    bay = if is_pilot { 0 } else { rng.below(typed.compartments.size) }
    run.loads.push(Load {
      id: LoadId(id),
      kind: if is_pilot { :pilot } else if rng.below(5) == 0 { :passenger } else { :freight },
      name: "Load {id}",
      weight: pounds(edit rng, 10, 220),
      compartment: typed.compartments[bay].id,
      pickup: stops[from].id,
      drop_off: stops[to].id,
    })
  }

  rng.shuffle(edit run.loads)
  run
}

fn spoil_papers(edit rng: Rng, edit typed: Papers) {
  (bay, row) = (rng.below(typed.compartments.size), rng.below(typed.limit_rows.size))
  match rng.below(15) {
    0 => typed.empty_weight = none
    1 => typed.empty_arm = none
    2 => typed.max_takeoff = none
    3 => typed.max_landing = none
    4 => typed.fuel_capacity = none
    5 => typed.fuel_arm = none
    6 => typed.fuel_density = none
    7 => typed.compartments[bay].arm = none
    8 => typed.compartments[bay].seats = none
    9 => typed.compartments[bay].max_weight = none
    10 => typed.limit_rows[row].weight = none
    11 => typed.limit_rows[row].forward = none
    12 => typed.limit_rows[row].aft = none
    13 => typed.limit_rows[row].forward = 999
    else => typed.limit_rows.push(LimitRow { ..typed.limit_rows[row], id: 0 })
  }
}

fn spoil_day(edit rng: Rng, edit run: Day) {
  leg = rng.below(run.stops.size - 1)
  edit load = run.loads[rng.below(run.loads.size)]

  // A sheet's pilot always has a route.
  match rng.below(if load.kind == :pilot { 6 } else { 9 }) {
    0 => load.weight = none
    1 => load.compartment = none
    2 => run.stops[if run.stops[leg].refuels { leg } else { 0 }].fuel = none
    3 => _ = run.burns.swap_remove((run.stops[leg].id, run.stops[leg + 1].id))
    4 => run.reserve = none
    5 => run.burns[(run.stops[leg].id, run.stops[leg + 1].id)] = 0
    6 => load.pickup = none
    7 => load.drop_off = none
    else => load.drop_off = run.stops[leg].id
  }
}
