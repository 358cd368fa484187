// Searches for the ways to lighten a leg. Sixty loads make over 1,700 pairs, which is too many to
// weigh a whole day for at each edit. So this takes each way's weight off the totals that the legs
// have now. It only proposes, and `ways.works` decides what's offered.
import ./aircraft { Aircraft }
import ./day { Day, Load, Ride }
import ./fuel { Fuel }
import ./harm { spares_limits }
import ./units { Gallons, Mass }
import ./verdict { Checked, check_leg, check_weighed }
import ./ways { Way }
import ./weighing { Weighed, known_moment, known_weight }

// The most fuel that works, if any does.
pub fn less_fuel(aircraft: Aircraft, day: Day, leg: Size) -> Way? {
  stop = fuel.last_fill(day, leg)
  var on_that_fuel = List<Checked>()
  for other in day.legs() {
    if fuel.last_fill(day, other) == stop {
      on_that_fuel.push(try starting_point(aircraft, day, other))
    }
  }

  this_leg = on_that_fuel[leg - stop]
  last = on_that_fuel[on_that_fuel.size - 1].weighed
  spare = last.fuel.landing().units - max(last.reserve.units, 1)

  // The figures that work needn't be next to each other, so each tenth is tried in turn.
  for tenths in 1..=spare {
    if not with_less_fuel(aircraft, this_leg.weighed, tenths).breaches.is_empty() { continue }
    if on_that_fuel.all(
      it => spares_limits(aircraft, it, with_less_fuel(aircraft, it.weighed, tenths), :hundredths)
    ) {
      return :less_fuel(stop, last.fuel.filled - Gallons.units(tenths))
    }
  }

  none
}

fn with_less_fuel(aircraft: Aircraft, weighed: Weighed, tenths: Int) -> Checked {
  (before, less) = (weighed.fuel, Gallons.units(tenths))
  now = Fuel { ..before, filled: before.filled - less, takeoff: before.takeoff - less }
  check_weighed(aircraft, Weighed {
    ..weighed,
    fuel: now,
    takeoff: drained(aircraft, weighed.takeoff, before.takeoff, now.takeoff),
    landing: drained(aircraft, weighed.landing, before.landing(), now.landing()),
  })
}

// Fuel's weight is rounded, so it's the two weights that are subtracted, and not the gallons.
fn drained(aircraft: Aircraft, mass: Mass, from: Gallons, to: Gallons) -> Mass {
  weight = fuel.weight(from, aircraft.fuel_density) - fuel.weight(to, aircraft.fuel_density)
  Mass { weight: mass.weight - weight, moment: mass.moment - weight * aircraft.fuel_arm.units }
}

// A load that might be left, with what that would take off each leg that it rides.
data Piece { load: Load, ride: Ride, weight: Int, moment: Int }

data Choice { pieces: List<Piece>, legs_failing: Int }

// Each load that works, and each pair of which neither does, with the best first.
pub fn loads_to_leave(aircraft: Aircraft, day: Day, leg: Size) -> List<Way> {
  legs = day.legs().map(it => starting_point(aircraft, day, it))
  pieces = day.aboard(leg).filter(load => load.kind != :pilot).map(load => Piece {
    load,
    ride: day.ride(load) else panic("a load that's aboard has a route"),
    weight: known_weight(load),
    moment: known_moment(aircraft, load),
  })

  // Only the compartments that are overfull on some leg need checking again.
  stations = aircraft.stations.filter(
    station => legs.any(it => it is some(checked) and checked.is_overfull(station.id))
  )
  plane = Aircraft { ..aircraft, stations }

  alone = pieces.map(piece => try_leaving(plane, legs, leg, [piece]))
  var found = List<Choice>()
  for first in 0..pieces.size {
    if alone[first] is some(choice) {
      found.push(choice)
      continue
    }

    for second in first + 1..pieces.size {
      if alone[second] is not none { continue }
      found.push(try_leaving(plane, legs, leg, [pieces[first], pieces[second]]) else continue)
    }
  }

  // They were found in the grid's order, which the sort keeps for ties.
  found.sort_by(
    it => (
      it.pieces.count(piece => piece.load.kind == :passenger),
      it.legs_failing,
      it.pieces.sum(piece => piece.weight),
    )
  )
  found.map(it => Way.leave(it.pieces.map(piece => piece.load)))
}

// Returns none if that wouldn't work.
fn try_leaving(aircraft: Aircraft, legs: [Checked?], leg: Size, pieces: [Piece]) -> Choice? {
  if not without(aircraft, (try legs[leg]).weighed, pieces).breaches.is_empty() { return none }
  var legs_failing = 0
  for other, checked in legs {
    gone = pieces.filter(piece => piece.ride.from <= other < piece.ride.to)
    if checked is none and gone.is_empty() { continue }
    before = try checked
    now = without(aircraft, before.weighed, gone)
    if not spares_limits(aircraft, before, now, :hundredths) { return none }
    if not now.breaches.is_empty() { legs_failing += 1 }
  }

  Choice { pieces, legs_failing }
}

fn without(aircraft: Aircraft, weighed: Weighed, gone: [Piece]) -> Checked {
  (weight, moment) = (gone.sum(piece => piece.weight), gone.sum(piece => piece.moment))
  (takeoff, landing) = (weighed.takeoff, weighed.landing)
  check_weighed(aircraft, Weighed {
    ..weighed,
    aboard: weighed.aboard.filter(load => not gone.any(piece => piece.load.id == load.id)),
    takeoff: Mass { weight: takeoff.weight - weight, moment: takeoff.moment - moment },
    landing: Mass { weight: landing.weight - weight, moment: landing.moment - moment },
  })
}

// The leg as it is, but listing only the loads in overfull compartments. No way can overfill one of
// the others, so there's no need to add those up again.
fn starting_point(aircraft: Aircraft, day: Day, leg: Size) -> Checked? {
  checked = try check_leg(aircraft, day, leg)
  aboard =
    checked.weighed.aboard.filter(load => load.compartment is some(id) and checked.is_overfull(id))
  check_weighed(aircraft, Weighed { ..checked.weighed, aboard })
}
