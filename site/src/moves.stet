// Finds the ways to mend a failing leg by moving one load to another compartment. A load has one
// compartment for its whole ride, so a move also changes the other legs that it rides.
import ./aircraft { Aircraft, Station }
import ./day { Day, Load }
import ./envelope { Place }
import ./fuel
import ./units { Mass }
import ./verdict {
  Breach, Checked, check_leg, is_broken, passes, seats_needed, seats_taken, tenths_stowed,
  verdict_of, weight_in,
}
import ./weighing { Phase, Weighed, is_filled_in, known_weight, weigh }

pub data Move { load: Load, to: Station }

pub fn after(day: Day, move: Move) -> Day {
  // Nothing changes but that load's compartment.
  claim identical(result, Day { ..day, loads: result.loads })
    and result.loads.size == day.loads.size
  claim every at, load in day.loads {
    stowed = if load.id == move.load.id { some(move.to.id) } else { load.compartment }
    result.loads.get(at) == Load { ..load, compartment: stowed }
  }

  Day { ..copy day, loads: day.loads.map(load => move.applied_to(load)) }
}

fn Move.applied_to(self, load: Load) -> Load {
  if load.id == @load.id { Load { ..load, compartment: @to.id } } else { load }
}

pub fn mending(aircraft: Aircraft, day: Day, leg: Size) -> List<Move> {
  claim every move in result { passes(aircraft, after(day, move), leg) }

  // No leg that passes now is broken.
  claim every move in result {
    every other in 0..day.leg_count() {
      if passes(aircraft, day, other) { passes(aircraft, after(day, move), other) }
    }
  }

  // Nor is one that fails taken any further out of balance, or any further overloaded.
  claim every move in result {
    every other in 0..day.leg_count() { is_no_worse(aircraft, day, after(day, move), other) }
  }

  // Freight is only sent where there's a limit to check its weight against.
  claim every move in result {
    if move.load.kind == :freight { move.to.max_weight is not none }
  }

  claim every move in result { works(aircraft, day, leg, move) }
  claim every move in result {
    day.aboard(leg).has(move.load) and aircraft.stations.has(move.to)
  }

  // None that works is left out.
  claim every load in day.aboard(leg) {
    every to in aircraft.stations {
      if works(aircraft, day, leg, Move { load, to }) { result.has(Move { load, to }) }
    }
  }

  tried = candidates(day.aboard(leg), aircraft.stations)
  working = tried.filter(move => works(aircraft, day, leg, move))

  // Without this step, the proof that none is left out takes over a minute to find.
  prove every move: Move {
    if tried.has(move) and works(aircraft, day, leg, move) { working.has(move) }
  }

  working
}

fn candidates(loads: [Load], stations: [Station]) -> List<Move> {
  claim every move in result { loads.has(move.load) and stations.has(move.to) }
  claim every load in loads {
    every to in stations { result.has(Move { load, to }) }
  }

  loads.flat_map(load => stations.map(to => Move { load, to }))
}

pub fn works(aircraft: Aircraft, day: Day, leg: Size, move: Move) -> Bool {
  claim if result { passes(aircraft, after(day, move), leg) }
  claim every other in 0..day.leg_count() {
    if result { breaks_nothing(aircraft, day, after(day, move), other) }
  }

  // These are the only reasons to hold a move back.
  claim result
    == (move.load.kind != :pilot
      and move.load.compartment != move.to.id
      and (move.load.kind != :freight or move.to.max_weight is not none)
      and passes(aircraft, after(day, move), leg)
      and every other in 0..day.leg_count() {
        keeps_its_limits(aircraft, day, after(day, move), other)
          and is_no_worse(aircraft, day, after(day, move), other)
          and if day.counts_on(move.load, other) { is_filled_in(aircraft, day, other) }
      })

  if move.load.kind == :pilot or move.load.compartment == move.to.id { return false }
  if move.load.kind == :freight and move.to.max_weight is none { return false }
  moved = after(day, move)
  if not passes(aircraft, moved, leg) { return false }
  for other in 0..day.leg_count() {
    // There's no telling what a move would do to a leg that can't be weighed yet.
    if day.carries(move.load, other) and weigh(aircraft, day, other) is none { return false }
    if not breaks_nothing(aircraft, day, moved, other) { return false }
    if deepens_a_breach(aircraft, day, moved, other) { return false }
  }

  true
}

// Even a leg that already fails mustn't break a limit that it keeps now.
fn breaks_nothing(aircraft: Aircraft, day: Day, moved: Day, leg: Size) -> Bool {
  claim if result and passes(aircraft, day, leg) { passes(aircraft, moved, leg) }
  claim result == keeps_its_limits(aircraft, day, moved, leg)

  has_no_new_breach(check_leg(aircraft, day, leg), check_leg(aircraft, moved, leg))
}

fn has_no_new_breach(before: Checked?, now: Checked?) -> Bool {
  claim if result and verdict_of(before) == :passing { verdict_of(now) == :passing }

  earlier = before else return true
  later = now else return false
  later.breaches.all(breach => earlier.breaches.has(breach))
}

// Nor may a leg go further past a limit. A move changes neither the total weight nor the fuel.
fn deepens_a_breach(aircraft: Aircraft, day: Day, moved: Day, leg: Size) -> Bool {
  claim result == not is_no_worse(aircraft, day, moved, leg)

  before = weigh(aircraft, day, leg) else return false
  checked = check_leg(aircraft, moved, leg) else return true
  (now, broken) = (checked.weighed, checked.breaches)
  if tilts_further(aircraft, before.takeoff, now.takeoff) { return true }
  if tilts_further(aircraft, before.landing, now.landing) { return true }

  for at, station in aircraft.stations {
    invariant every done in aircraft.stations[..at] {
      fits_as_well(done, before.aboard, now.aboard)
    }

    id = station.id
    if broken.has(:compartment(id)) and weight_in(id, now.aboard) > weight_in(id, before.aboard) {
      return true
    }

    if seats_taken(station, now.aboard) > max(station.seats, seats_taken(station, before.aboard)) {
      return true
    }
  }

  false
}

fn tilts_further(aircraft: Aircraft, before: Mass, now: Mass) -> Bool {
  claim result == not balances_as_well(aircraft, before, now)

  (top, shift) = (aircraft.envelope.heaviest_row(), now.moment - before.moment)
  match aircraft.envelope.place(now) {
    :inside => false
    :aft => shift > 0
    :forward => shift < 0
    :above =>
      (shift > 0 and top.distance_behind(now) > 0) or (shift < 0 and top.distance_ahead(now) > 0)
  }
}

// If the leg could be weighed it still can, and any limit that it breaks was broken before.
spec fn keeps_its_limits(aircraft: Aircraft, day: Day, moved: Day, leg: Size) -> Bool {
  before = weigh(aircraft, day, leg) else return true
  weigh(aircraft, moved, leg) is some(now) and every limit: Breach {
    if is_broken(limit, aircraft, now) { is_broken(limit, aircraft, before) }
  }
}

// Each figure that a move can change ends up within its limit, or no further past it than it was.
spec fn is_no_worse(aircraft: Aircraft, day: Day, moved: Day, leg: Size) -> Bool {
  opaque

  before = weigh(aircraft, day, leg) else return true
  now = weigh(aircraft, moved, leg) else return false
  balances_as_well(aircraft, before.takeoff, now.takeoff)
    and balances_as_well(aircraft, before.landing, now.landing)
    and every station in aircraft.stations { fits_as_well(station, before.aboard, now.aboard) }
}

spec fn fits_as_well(station: Station, before: [Load], now: [Load]) -> Bool {
  seats_needed(station, now) <= max(station.seats, seats_needed(station, before))
    and if station.max_weight is some(limit) {
      tenths_stowed(station.id, now) <= max(limit.units, tenths_stowed(station.id, before))
    }
}

// At one weight, a larger moment is further aft. Unlike a margin, it isn't rounded.
spec fn balances_as_well(aircraft: Aircraft, before: Mass, now: Mass) -> Bool {
  match aircraft.envelope.place(now) {
    :aft => now.moment <= before.moment
    :forward => now.moment >= before.moment
    :above => {
      top = aircraft.envelope.heaviest_row()
      min(top.forward.units * now.weight, before.moment)
        <= now.moment
        <= max(top.aft.units * now.weight, before.moment)
    }
    :inside => true
  }
}

// A move that works puts no leg out of balance, even one that's too heavy to fly as it is.
pub proof fn unbalances_no_leg(
  aircraft: Aircraft,
  day: Day,
  leg: Size,
  move: Move,
  other: Size,
  phase: Phase,
) {
  require other < day.leg_count() and works(aircraft, day, leg, move)
  claim if weigh(aircraft, day, other) is some(before)
      and weigh(aircraft, after(day, move), other) is some(now)
      and aircraft.envelope.is_balanced(before.mass(phase)) {
    aircraft.envelope.is_balanced(now.mass(phase))
  }

  weighs_the_same(aircraft, day, move, other)
  if weigh(aircraft, day, other) is some(before)
      and weigh(aircraft, after(day, move), other) is some(now) {
    keeps_balance(aircraft, before, now, phase)
  }
}

proof fn keeps_balance(aircraft: Aircraft, before: Weighed, now: Weighed, phase: Phase) {
  require every limit: Breach {
    if is_broken(limit, aircraft, now) { is_broken(limit, aircraft, before) }
  }

  require now.mass(phase).weight == before.mass(phase).weight
  require balances_as_well(aircraft, before.mass(phase), now.mass(phase))

  claim if aircraft.envelope.is_balanced(before.mass(phase)) {
    aircraft.envelope.is_balanced(now.mass(phase))
  }

  prove every side: Place {
    if side != :inside and aircraft.envelope.place(now.mass(phase)) == side {
      is_broken(:balance(phase, side), aircraft, now)
        and is_broken(:balance(phase, side), aircraft, before)
    }
  }
}

proof fn weighs_the_same(aircraft: Aircraft, day: Day, move: Move, leg: Size) {
  require leg < day.leg_count()
  claim if weigh(aircraft, day, leg) is some(before)
      and weigh(aircraft, after(day, move), leg) is some(now) {
    now.takeoff.weight == before.takeoff.weight and now.landing.weight == before.landing.weight
  }

  moved = after(day, move)
  fuel.ignores_the_loads(day, moved, leg)
  filter_sum(day.loads, load => day.counts_on(load, leg), known_weight)
  filter_sum(moved.loads, load => moved.counts_on(load, leg), known_weight)
  prove day.loads.map(load => if day.counts_on(load, leg) { known_weight(load) } else { 0 })
    == moved.loads.map(load => if moved.counts_on(load, leg) { known_weight(load) } else { 0 })
  prove day.aboard(leg).sum(known_weight) == moved.aboard(leg).sum(known_weight)
}
