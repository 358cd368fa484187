// The ways to lighten a leg, and whether one works. Each changes the other legs that carry its
// fuel or its loads too, and taking weight off can put those out of balance.
import ./aircraft { Aircraft }
import ./day { Day, Load, Stop }
import ./fuel
import ./moves { fits_as_well, keeps_its_limits }
import ./units { Gallons, Mass }
import ./verdict { Breach, Checked, check_leg, is_broken, passes, seats_taken, weight_in }
import ./weighing { Weighed, is_filled_in, weigh }

// `stop` is the position of the stop whose fuel figure is lowered.
pub type Way = less_fuel(stop: Size, gallons: Gallons) | leave(List<Load>)

pub fn after(day: Day, way: Way) -> Day {
  // Nothing changes but that figure, or those loads' ticks.
  claim identical(result, Day { ..day, stops: result.stops, loads: result.loads })
    and result.stops.size == day.stops.size
    and result.loads.size == day.loads.size
  claim every at, stop in day.stops {
    gallons = if way is :less_fuel(lowered, less) and lowered == at {
      some(less)
    } else {
      stop.fuel
    }

    result.stops.get(at) == Stop { ..stop, fuel: gallons }
  }

  claim every at, load in day.loads {
    is_named = way is :leave(loads) and any named in loads { named.id == load.id }
    result.loads.get(at) == Load { ..load, is_left_behind: load.is_left_behind or is_named }
  }

  var next = copy day
  match way {
    :less_fuel(stop, gallons) => next.stops[stop].fuel = gallons
    :leave(loads) => next.loads = day.loads.map(load => ticked_if_among(load, loads))
  }

  next
}

fn ticked_if_among(load: Load, loads: [Load]) -> Load {
  if loads.any(it => it.id == load.id) { Load { ..load, is_left_behind: true } } else { load }
}

pub fn works(aircraft: Aircraft, day: Day, leg: Size, way: Way) -> Bool {
  claim result
    == (is_open_to(day, leg, way)
      and passes(aircraft, after(day, way), leg)
      and every other in 0..day.leg_count() { is_safe_for(aircraft, day, way, other) })

  // No leg that passes now is broken.
  claim every other in 0..day.leg_count() {
    if result and passes(aircraft, day, other) { passes(aircraft, after(day, way), other) }
  }

  if not is_open_to(day, leg, way) or not passes(aircraft, after(day, way), leg) { return false }
  for other in 0..day.leg_count() {
    if not spares(aircraft, day, way, other) { return false }
  }

  true
}

fn is_open_to(day: Day, leg: Size, way: Way) -> Bool {
  claim result == match way {
    :less_fuel(stop, gallons) => stop == fuel.last_fill(day, leg)
      and day.stops.get(stop)?.fuel is some(entered)
      and gallons < entered
    :leave(loads) => 1 <= loads.size <= 2 and every load in loads {
      day.loads.has(load) and day.counts_on(load, leg) and load.kind != :pilot
    }
  }

  match way {
    :less_fuel(stop, gallons) => stop == fuel.last_fill(day, leg)
      and day.stops[stop].fuel is some(entered)
      and gallons < entered
    :leave(loads) =>
      1 <= loads.size <= 2 and loads.all(load => day.aboard(leg).has(load) and load.kind != :pilot)
  }
}

fn spares(aircraft: Aircraft, day: Day, way: Way, leg: Size) -> Bool {
  claim result == is_safe_for(aircraft, day, way, leg)
  claim if result and passes(aircraft, day, leg) { passes(aircraft, after(day, way), leg) }

  is_changed = match way {
    :less_fuel(stop, _) => fuel.last_fill(day, leg) == stop
    :leave(loads) => loads.any(load => day.carries(load, leg))
  }

  // There's no telling what a way would do to a leg that can't be weighed yet.
  before = check_leg(aircraft, day, leg) else return not is_changed
  now = check_leg(aircraft, after(day, way), leg) else return false
  if way is :less_fuel(_, _) and is_changed and now.breaches.has(:reserve) { return false }
  is_unharmed(aircraft, before, now)
}

// Each limit that the leg breaks was broken before, and by at least as much.
pub fn is_unharmed(aircraft: Aircraft, before: Checked, now: Checked) -> Bool {
  now.breaches.all(
    limit => before.breaches.has(limit)
      and not goes_further(limit, aircraft, before.weighed, now.weighed)
  )
}

fn goes_further(limit: Breach, aircraft: Aircraft, before: Weighed, now: Weighed) -> Bool {
  match limit {
    :weight(phase) | :balance(phase, :above) => now.mass(phase).weight > before.mass(phase).weight
    :balance(phase, _) => aircraft.envelope.margin(now.mass(phase)) is some(later)
      and aircraft.envelope.margin(before.mass(phase)) is some(earlier)
      and later < earlier
    :compartment(id) => weight_in(id, now.aboard) > weight_in(id, before.aboard)
    :seats(id) => aircraft.stations.any(
      row => row.id == id
        and seats_taken(row, now.aboard) > max(row.seats, seats_taken(row, before.aboard))
    )
    :tanks => now.fuel.filled > before.fuel.filled
    :reserve => now.fuel.takeoff.units - now.fuel.burn.units
      < before.fuel.takeoff.units - before.fuel.burn.units
  }
}

// What a way owes to each leg of the day.
pub spec fn is_safe_for(aircraft: Aircraft, day: Day, way: Way, leg: Size) -> Bool {
  opaque

  lightened = after(day, way)
  keeps_its_limits(aircraft, day, lightened, leg)
    and (if weigh(aircraft, day, leg) is some(before)
        and weigh(aircraft, lightened, leg) is some(now) {
          is_no_further_out(aircraft, before, now)
        })
    and match way {
      :less_fuel(stop, _) => if fuel.last_fill(day, leg) == stop {
        is_filled_in(aircraft, day, leg)
          and weigh(aircraft, lightened, leg) is some(now)
          and not is_broken(:reserve, aircraft, now)
      }
      :leave(loads) => every load in loads {
        if day.counts_on(load, leg) { is_filled_in(aircraft, day, leg) }
      }
    }
}

// Each figure ends up within its limit, or no further past it than it was.
spec fn is_no_further_out(aircraft: Aircraft, before: Weighed, now: Weighed) -> Bool {
  now.takeoff.weight <= max(aircraft.max_takeoff.units, before.takeoff.weight)
    and now.landing.weight <= max(aircraft.max_landing.units, before.landing.weight)
    and is_as_near_the_envelope(aircraft, before.takeoff, now.takeoff)
    and is_as_near_the_envelope(aircraft, before.landing, now.landing)
    and now.fuel.filled.units <= max(aircraft.fuel_capacity.units, before.fuel.filled.units)
    and now.fuel.takeoff.units - now.fuel.burn.units
      >= min(max(now.reserve.units, 1), before.fuel.takeoff.units - before.fuel.burn.units)
    and every station in aircraft.stations { fits_as_well(station, before.aboard, now.aboard) }
}

// Moments at two weights can't be compared, so this goes by the margins that the page shows.
spec fn is_as_near_the_envelope(aircraft: Aircraft, before: Mass, now: Mass) -> Bool {
  room = aircraft.envelope.margin(now) else return now.weight <= before.weight
  room >= 0 or (aircraft.envelope.margin(before) is some(earlier) and room >= earlier)
}
