// Adds up a leg's weight and moment, at its takeoff and at its landing.
import ./aircraft { Aircraft, Station }
import ./day { Day, Load }
import ./fuel { Fuel }
import ./units { Gallons, Mass, Pounds }

pub table Phase | label: Str {
  takeoff       | "Takeoff"
  landing       | "Landing"
}

// Something that has to be entered before a leg can be weighed.
pub type Gap =
  | route(Load)
  | weight(Load)
  | compartment(Load)
  | pilot
  | takeoff_fuel
  | burn
  | reserve

pub fn gaps(aircraft: Aircraft, day: Day, leg: Size) -> List<Gap> {
  var found = day.loads.filter_map(load => gap_in(aircraft, day, leg, load))
  if not day.aboard(leg).any(load => load.kind == :pilot) { found.push(:pilot) }
  if fuel.at_takeoff(day, leg) is none { found.push(:takeoff_fuel) }
  if fuel.burn(day, leg) is none { found.push(:burn) }
  if day.reserve is none { found.push(:reserve) }
  found
}

// A load that has no route might turn out to ride any leg, so it holds up all of them.
fn gap_in(aircraft: Aircraft, day: Day, leg: Size, load: Load) -> Gap? {
  if load.is_left_behind { return none }
  if day.ride(load) is none { return :route(load) }
  if not day.carries(load, leg) { return none }
  if load.weight is none { return :weight(load) }
  if station_for(aircraft, load) is none { return :compartment(load) }
  none
}

pub fn station_for(aircraft: Aircraft, load: Load) -> Station? {
  claim match result {
    some(station) => aircraft.stations.has(station) and load.compartment == station.id
    none => every station in aircraft.stations { load.compartment != station.id }
  }

  aircraft.stations.first_where(station => load.compartment == station.id)
}

// `strip_limit` is that of the stop that the leg takes off from.
pub data Weighed {
  aboard: List<Load>,
  fuel: Fuel,
  reserve: Gallons,
  strip_limit: Pounds?,
  takeoff: Mass,
  landing: Mass,
}

pub fn Weighed.mass(self, phase: Phase) -> Mass {
  claim result == if phase == :takeoff { @takeoff } else { @landing }

  match phase {
    :takeoff => @takeoff
    :landing => @landing
  }
}

// The smaller of the takeoff's and the landing's margins, in hundredths of an inch.
pub fn Weighed.balance_margin(self, aircraft: Aircraft) -> Int? {
  min(try aircraft.envelope.margin(@takeoff), try aircraft.envelope.margin(@landing))
}

// Returns none if the leg has a gap.
pub fn weigh(aircraft: Aircraft, day: Day, leg: Size) -> Weighed? {
  claim (result is not none) == is_filled_in(aircraft, day, leg)
  claim if result is some(weighed) {
    fuel.on_leg(day, leg) == weighed.fuel
      and day.reserve == weighed.reserve
      and day.stops.get(leg)?.strip_limit == weighed.strip_limit
      and weighed.aboard == day.aboard(leg)
      and is_total(weighed.takeoff, aircraft, day, leg, weighed.fuel.takeoff)
      and is_total(weighed.landing, aircraft, day, leg, weighed.fuel.landing())
  }

  if not gaps(aircraft, day, leg).is_empty() { return none }
  (aboard, tanks) = (day.aboard(leg), try fuel.on_leg(day, leg))
  Weighed {
    takeoff: total(aircraft, aboard, tanks.takeoff),
    landing: total(aircraft, aboard, tanks.landing()),
    fuel: tanks,
    reserve: try day.reserve,
    strip_limit: day.stops[leg].strip_limit,
    aboard,
  }
}

fn total(aircraft: Aircraft, aboard: [Load], gallons: Gallons) -> Mass {
  empty = aircraft.empty_weight.units
  fuel_weight = fuel.weight(gallons, aircraft.fuel_density)
  Mass {
    weight: empty + fuel_weight + aboard.sum(known_weight),
    moment: empty * aircraft.empty_arm.units
      + fuel_weight * aircraft.fuel_arm.units
      + aboard.sum(load => known_moment(aircraft, load)),
  }
}

// A blank adds nothing here, which is why `weigh` looks for gaps before it adds anything up.
pub fn known_weight(load: Load) -> Int {
  claim if load.weight is some(weight) { result == weight.units } else { result == 0 }

  load.weight?.units else 0
}

pub fn known_moment(aircraft: Aircraft, load: Load) -> Int {
  claim if load.weight is some(weight) and station_for(aircraft, load) is some(station) {
    result == weight.units * station.arm.units
  }

  known_weight(load) * (station_for(aircraft, load)?.arm.units else 0)
}

pub spec fn is_filled_in(aircraft: Aircraft, day: Day, leg: Size) -> Bool {
  fuel.on_leg(day, leg) is not none
    and day.reserve is not none
    and (every load in day.loads { load.is_left_behind or day.ride(load) is not none })
    and (any load in day.loads { day.counts_on(load, leg) and load.kind == :pilot })
    and every load in day.loads {
      if day.counts_on(load, leg) {
        load.weight is not none and station_for(aircraft, load) is not none
      }
    }
}

// The mass is that of the empty aircraft, the fuel, and just the loads that were picked up
// and are between their stops.
pub spec fn is_total(
  mass: Mass,
  aircraft: Aircraft,
  day: Day,
  leg: Size,
  gallons: Gallons,
) -> Bool {
  counted = day.loads.filter(load => day.counts_on(load, leg))
  fuel_weight = fuel.weight(gallons, aircraft.fuel_density)
  mass.weight == aircraft.empty_weight.units + fuel_weight + counted.sum(known_weight)
    and mass.moment
      == aircraft.empty_weight.units * aircraft.empty_arm.units
        + fuel_weight * aircraft.fuel_arm.units
        + counted.sum(load => known_moment(aircraft, load))
}
