// The ways to lighten a leg, and whether one works. Each changes the other legs that carry its
// fuel or its loads too, and taking weight off can put those out of balance.
import ./aircraft { Aircraft }
import ./day { Day, Load, Stop }
import ./fuel
import ./harm { spares_leg, spares_leg_spec }
import ./units { Gallons }
import ./verdict { check_leg, is_broken, passes }
import ./weighing { Phase, is_filled_in, weigh }

// `stop` is the position of the stop whose fuel figure is lowered.
pub type Way = less_fuel(stop: Size, gallons: Gallons) | leave(List<Load>)

pub fn after(day: Day, way: Way) -> Day {
  // Nothing changes but that figure, or those loads' ticks.
  claim identical(result, Day { ..day, stops: result.stops, loads: result.loads })
    and result.stops.size == day.stops.size
    and result.loads.size == day.loads.size
  claim every at, stop in day.stops {
    gallons = if way is :less_fuel(lowered, less) and lowered == at {
      some(less)
    } else {
      stop.fuel
    }

    result.stops.get(at) == Stop { ..stop, fuel: gallons }
  }

  claim every at, load in day.loads {
    is_named = way is :leave(loads) and any named in loads { named.id == load.id }
    result.loads.get(at) == Load { ..load, is_left_behind: load.is_left_behind or is_named }
  }

  var next = copy day
  match way {
    :less_fuel(stop, gallons) => next.stops[stop].fuel = gallons
    :leave(loads) => next.loads = day.loads.map(load => ticked_if_among(load, loads))
  }

  next
}

fn ticked_if_among(load: Load, loads: [Load]) -> Load {
  if loads.any(it => it.id == load.id) { Load { ..load, is_left_behind: true } } else { load }
}

pub fn works(aircraft: Aircraft, day: Day, leg: Size, way: Way) -> Bool {
  claim result
    == (is_open_to(day, leg, way)
      and passes(aircraft, after(day, way), leg)
      and every other in 0..day.leg_count() {
        spares_leg_spec(aircraft, day, after(day, way), other, :hundredths)
          and may_lighten_spec(aircraft, day, way, other)
      })

  // No leg that passes now is broken.
  claim every other in 0..day.leg_count() {
    if result and passes(aircraft, day, other) { passes(aircraft, after(day, way), other) }
  }

  if not is_open_to(day, leg, way) { return false }
  lightened = after(day, way)
  if not passes(aircraft, lightened, leg) { return false }
  for other in 0..day.leg_count() {
    invariant every done in 0..other {
      spares_leg_spec(aircraft, day, lightened, done, :hundredths)
        and may_lighten_spec(aircraft, day, way, done)
    }

    invariant every done in 0..other {
      if passes(aircraft, day, done) { passes(aircraft, lightened, done) }
    }

    if not spares_leg(aircraft, day, lightened, other, :hundredths) { return false }
    if not may_lighten(aircraft, day, way, other) { return false }
  }

  true
}

fn is_open_to(day: Day, leg: Size, way: Way) -> Bool {
  claim result == match way {
    :less_fuel(stop, gallons) => stop == fuel.last_fill(day, leg)
      and day.stops.get(stop)?.fuel is some(entered)
      and gallons < entered
    :leave(loads) => 1 <= loads.size <= 2 and every load in loads {
      day.loads.has(load) and day.counts_on(load, leg) and load.kind != :pilot
    }
  }

  match way {
    :less_fuel(stop, gallons) => stop == fuel.last_fill(day, leg)
      and day.stops[stop].fuel is some(entered)
      and gallons < entered
    :leave(loads) =>
      1 <= loads.size <= 2 and loads.all(load => day.aboard(leg).has(load) and load.kind != :pilot)
  }
}

// There's no telling what a way would do to a leg that can't be weighed yet. Less fuel also has to
// leave each leg on that fuel its reserve, even one that was short of it already.
fn may_lighten(aircraft: Aircraft, day: Day, way: Way, leg: Size) -> Bool {
  claim result == may_lighten_spec(aircraft, day, way, leg)

  is_complete = weigh(aircraft, day, leg) is not none
  match way {
    :less_fuel(stop, _) => fuel.last_fill(day, leg) != stop
      or (is_complete and lands_with_reserve(aircraft, after(day, way), leg))
    :leave(loads) => is_complete or not loads.any(load => day.carries(load, leg))
  }
}

fn lands_with_reserve(aircraft: Aircraft, day: Day, leg: Size) -> Bool {
  claim result
    == (weigh(aircraft, day, leg) is some(now) and not is_broken(:reserve, aircraft, now))

  check_leg(aircraft, day, leg) is some(now) and not now.breaches.has(:reserve)
}

spec fn may_lighten_spec(aircraft: Aircraft, day: Day, way: Way, leg: Size) -> Bool {
  opaque

  match way {
    :less_fuel(stop, _) => if fuel.last_fill(day, leg) == stop {
      is_filled_in(aircraft, day, leg)
        and weigh(aircraft, after(day, way), leg) is some(now)
        and not is_broken(:reserve, aircraft, now)
    }
    :leave(loads) => every load in loads {
      if day.counts_on(load, leg) { is_filled_in(aircraft, day, leg) }
    }
  }
}

// A way that works puts no leg out of balance, even one that's too heavy to fly as it is.
pub proof fn unbalances_no_leg(
  aircraft: Aircraft,
  day: Day,
  leg: Size,
  way: Way,
  other: Size,
  phase: Phase,
) {
  require other < day.leg_count() and works(aircraft, day, leg, way)
  claim if weigh(aircraft, day, other) is some(before)
      and weigh(aircraft, after(day, way), other) is some(now)
      and aircraft.envelope.is_balanced(before.mass(phase)) {
    aircraft.envelope.is_balanced(now.mass(phase))
  }

  prove spares_leg_spec(aircraft, day, after(day, way), other, :hundredths)

  if weigh(aircraft, day, other) is some(before)
      and weigh(aircraft, after(day, way), other) is some(now) {
    harm.keeps_balance(aircraft, before, now, :hundredths, phase)
  }
}
