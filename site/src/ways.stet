// The ways to lighten a leg, and whether one works. Each changes the other legs that carry its
// fuel or its loads too, and taking weight off can put those out of balance.
import ./aircraft { Aircraft }
import ./day { Day, Load, Stop }
import ./envelope { Place }
import ./fuel
import ./units { Gallons, Mass }
import ./verdict {
  Breach, Checked, check_leg, is_broken, passes, seats_needed, seats_taken, tenths_stowed,
  weight_in,
}
import ./weighing { Phase, Weighed, is_filled_in, weigh }

// `stop` is the position of the stop whose fuel figure is lowered.
pub type Way = less_fuel(stop: Size, gallons: Gallons) | leave(List<Load>)

pub fn after(day: Day, way: Way) -> Day {
  // Nothing changes but that figure, or those loads' ticks.
  claim identical(result, Day { ..day, stops: result.stops, loads: result.loads })
    and result.stops.size == day.stops.size
    and result.loads.size == day.loads.size
  claim every at, stop in day.stops {
    gallons = if way is :less_fuel(lowered, less) and lowered == at {
      some(less)
    } else {
      stop.fuel
    }

    result.stops.get(at) == Stop { ..stop, fuel: gallons }
  }

  claim every at, load in day.loads {
    is_named = way is :leave(loads) and any named in loads { named.id == load.id }
    result.loads.get(at) == Load { ..load, is_left_behind: load.is_left_behind or is_named }
  }

  var next = copy day
  match way {
    :less_fuel(stop, gallons) => next.stops[stop].fuel = gallons
    :leave(loads) => next.loads = day.loads.map(load => ticked_if_among(load, loads))
  }

  next
}

fn ticked_if_among(load: Load, loads: [Load]) -> Load {
  if loads.any(it => it.id == load.id) { Load { ..load, is_left_behind: true } } else { load }
}

pub fn works(aircraft: Aircraft, day: Day, leg: Size, way: Way) -> Bool {
  claim result
    == (is_open_to(day, leg, way)
      and passes(aircraft, after(day, way), leg)
      and every other in 0..day.leg_count() { is_safe_for(aircraft, day, way, other) })

  // No leg that passes now is broken.
  claim every other in 0..day.leg_count() {
    if result and passes(aircraft, day, other) { passes(aircraft, after(day, way), other) }
  }

  if not is_open_to(day, leg, way) or not passes(aircraft, after(day, way), leg) { return false }
  for other in 0..day.leg_count() {
    invariant every done in 0..other { is_safe_for(aircraft, day, way, done) }
    invariant every done in 0..other {
      if passes(aircraft, day, done) { passes(aircraft, after(day, way), done) }
    }

    if not spares(aircraft, day, way, other) { return false }
  }

  true
}

fn is_open_to(day: Day, leg: Size, way: Way) -> Bool {
  claim result == match way {
    :less_fuel(stop, gallons) => stop == fuel.last_fill(day, leg)
      and day.stops.get(stop)?.fuel is some(entered)
      and gallons < entered
    :leave(loads) => 1 <= loads.size <= 2 and every load in loads {
      day.loads.has(load) and day.counts_on(load, leg) and load.kind != :pilot
    }
  }

  match way {
    :less_fuel(stop, gallons) => stop == fuel.last_fill(day, leg)
      and day.stops[stop].fuel is some(entered)
      and gallons < entered
    :leave(loads) =>
      1 <= loads.size <= 2 and loads.all(load => day.aboard(leg).has(load) and load.kind != :pilot)
  }
}

fn spares(aircraft: Aircraft, day: Day, way: Way, leg: Size) -> Bool {
  claim result == is_safe_for(aircraft, day, way, leg)
  claim if result and passes(aircraft, day, leg) { passes(aircraft, after(day, way), leg) }

  lightened = after(day, way)
  if not harms_nothing(aircraft, day, lightened, leg) { return false }

  // There's no telling what a way would do to a leg that can't be weighed yet.
  is_complete = weigh(aircraft, day, leg) is not none
  match way {
    :less_fuel(stop, _) => fuel.last_fill(day, leg) != stop
      or (is_complete and lands_with_reserve(aircraft, lightened, leg))
    :leave(loads) => is_complete or not loads.any(load => day.carries(load, leg))
  }
}

fn lands_with_reserve(aircraft: Aircraft, day: Day, leg: Size) -> Bool {
  claim result
    == (weigh(aircraft, day, leg) is some(now) and not is_broken(:reserve, aircraft, now))

  check_leg(aircraft, day, leg) is some(now) and not now.breaches.has(:reserve)
}

fn harms_nothing(aircraft: Aircraft, day: Day, lightened: Day, leg: Size) -> Bool {
  claim result == is_no_worse_off(aircraft, day, lightened, leg)
  claim if result and passes(aircraft, day, leg) { passes(aircraft, lightened, leg) }

  before = check_leg(aircraft, day, leg) else return true
  now = check_leg(aircraft, lightened, leg) else return false
  is_fine = is_unharmed(aircraft, before, now)
  prove is_fine == every limit: Breach {
    if is_broken(limit, aircraft, now.weighed) {
      is_broken(limit, aircraft, before.weighed)
        and is_no_further_past(limit, aircraft, before.weighed, now.weighed)
    }
  }

  // Without this step, it takes a minute to prove that a leg that passes still does.
  prove if is_fine and before.breaches.is_empty() { now.breaches.is_empty() }
  is_fine
}

// Each limit that the leg breaks was broken before, and by at least as much.
pub fn is_unharmed(aircraft: Aircraft, before: Checked, now: Checked) -> Bool {
  claim result == every limit in now.breaches {
    before.breaches.has(limit) and is_no_further_past(limit, aircraft, before.weighed, now.weighed)
  }

  for limit in now.breaches {
    if not before.breaches.has(limit) { return false }
    if goes_further(limit, aircraft, before.weighed, now.weighed) { return false }
  }

  true
}

fn goes_further(limit: Breach, aircraft: Aircraft, before: Weighed, now: Weighed) -> Bool {
  claim result == not is_no_further_past(limit, aircraft, before, now)

  match limit {
    :weight(phase) => now.mass(phase).weight > before.mass(phase).weight
    :balance(phase, :above) => {
      (top, earlier, later) =
        (aircraft.envelope.heaviest_row(), before.mass(phase), now.mass(phase))
      later.weight > earlier.weight
        or top.distance_ahead(later) > top.distance_ahead(earlier)
        or top.distance_behind(later) > top.distance_behind(earlier)
    }
    :balance(phase, _) => margin(aircraft, now.mass(phase)) < margin(aircraft, before.mass(phase))
    :compartment(id) => weight_in(id, now.aboard) > weight_in(id, before.aboard)
    :seats(id) => aircraft.stations.any(
      row => row.id == id
        and seats_taken(row, now.aboard) > max(row.seats, seats_taken(row, before.aboard))
    )
    :tanks => now.fuel.filled > before.fuel.filled
    :reserve => now.fuel.takeoff.units - now.fuel.burn.units
      < before.fuel.takeoff.units - before.fuel.burn.units
  }
}

fn margin(aircraft: Aircraft, mass: Mass) -> Int {
  aircraft.envelope.margin(mass) else panic("a point that's forward or aft is under the top")
}

// What a way owes to each leg of the day.
pub spec fn is_safe_for(aircraft: Aircraft, day: Day, way: Way, leg: Size) -> Bool {
  opaque

  lightened = after(day, way)
  is_no_worse_off(aircraft, day, lightened, leg) and match way {
    :less_fuel(stop, _) => if fuel.last_fill(day, leg) == stop {
      is_filled_in(aircraft, day, leg)
        and weigh(aircraft, lightened, leg) is some(now)
        and not is_broken(:reserve, aircraft, now)
    }
    :leave(loads) => every load in loads {
      if day.counts_on(load, leg) { is_filled_in(aircraft, day, leg) }
    }
  }
}

// If the leg could be weighed it still can, and it breaks no new limit, and no old one by more.
spec fn is_no_worse_off(aircraft: Aircraft, day: Day, lightened: Day, leg: Size) -> Bool {
  opaque

  before = weigh(aircraft, day, leg) else return true
  now = weigh(aircraft, lightened, leg) else return false
  every limit: Breach {
    if is_broken(limit, aircraft, now) {
      is_broken(limit, aircraft, before) and is_no_further_past(limit, aircraft, before, now)
    }
  }
}

// Moments at two weights can't be compared, so balance goes by the margins that the page shows.
spec fn is_no_further_past(
  limit: Breach,
  aircraft: Aircraft,
  before: Weighed,
  now: Weighed,
) -> Bool {
  opaque

  match limit {
    :weight(phase) => now.mass(phase).weight <= before.mass(phase).weight
    :balance(phase, :above) => {
      (top, earlier, later) =
        (aircraft.envelope.heaviest_row(), before.mass(phase), now.mass(phase))
      later.weight <= earlier.weight
        and top.distance_ahead(later) <= top.distance_ahead(earlier)
        and top.distance_behind(later) <= top.distance_behind(earlier)
    }
    :balance(phase, _) => aircraft.envelope.margin(now.mass(phase)) is some(later)
      and aircraft.envelope.margin(before.mass(phase)) is some(earlier)
      and later >= earlier
    :compartment(id) => tenths_stowed(id, now.aboard) <= tenths_stowed(id, before.aboard)
    :seats(id) => every row in aircraft.stations {
      if row.id == id {
        seats_needed(row, now.aboard) <= max(row.seats, seats_needed(row, before.aboard))
      }
    }
    :tanks => now.fuel.filled <= before.fuel.filled
    :reserve => now.fuel.takeoff.units + before.fuel.burn.units
      >= before.fuel.takeoff.units + now.fuel.burn.units
  }
}

// A way that works puts no leg out of balance, even one that's too heavy to fly as it is.
pub proof fn unbalances_no_leg(
  aircraft: Aircraft,
  day: Day,
  leg: Size,
  way: Way,
  other: Size,
  phase: Phase,
) {
  require other < day.leg_count() and works(aircraft, day, leg, way)
  claim if weigh(aircraft, day, other) is some(before)
      and weigh(aircraft, after(day, way), other) is some(now)
      and aircraft.envelope.is_balanced(before.mass(phase)) {
    aircraft.envelope.is_balanced(now.mass(phase))
  }

  prove is_safe_for(aircraft, day, way, other)
  prove is_no_worse_off(aircraft, day, after(day, way), other)

  if weigh(aircraft, day, other) is some(before)
      and weigh(aircraft, after(day, way), other) is some(now) {
    keeps_balance(aircraft, before, now, phase)
  }
}

proof fn keeps_balance(aircraft: Aircraft, before: Weighed, now: Weighed, phase: Phase) {
  require every limit: Breach {
    if is_broken(limit, aircraft, now) {
      is_broken(limit, aircraft, before) and is_no_further_past(limit, aircraft, before, now)
    }
  }

  claim if aircraft.envelope.is_balanced(before.mass(phase)) {
    aircraft.envelope.is_balanced(now.mass(phase))
  }

  prove every side: Place {
    if side != :inside and aircraft.envelope.place(now.mass(phase)) == side {
      is_broken(:balance(phase, side), aircraft, now)
        and is_broken(:balance(phase, side), aircraft, before)
    }
  }
}
