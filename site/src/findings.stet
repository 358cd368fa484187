// Says in sentences why a leg doesn't pass, and what it takes for granted.
import ./aircraft { Aircraft, Station }
import ./day { Day, Load }
import ./envelope { Place }
import ./fuel { Fuel }
import ./papers { CompartmentId }
import ./sheet { Sheet }
import ./units { Gallons, Mass }
import ./verdict { Breach, check_leg, people_in, seats_taken, weight_in, weight_limit }
import ./weighing { Gap, Weighed, gaps }
import ./words { compartment_name, gallons, inches, load_name, pounds, stop_name }

pub fn of_leg(sheet: Sheet, leg: Size) -> List<Text> {
  plane = Aircraft.from_papers(sheet.papers) else return ["The aircraft's figures aren't complete."]
  match check_leg(plane, sheet.day, leg) {
    some(checked) =>
      checked.breaches.map(breach => of_breach(breach, sheet, leg, plane, checked.weighed))
    none => gaps(plane, sheet.day, leg).map(gap => of_gap(gap, sheet.day, leg))
  }
}

// A leg is weighed as if she had done this, so it fails none.
pub fn draining(day: Day, leg: Size) -> Text? {
  :drain(amount) = try fuel.change_before(day, leg) else return none
  "Drain {gallons(amount.units)} at {stop_name(day, leg)} before takeoff."
}

fn of_gap(gap: Gap, day: Day, leg: Size) -> Text {
  match gap {
    :route(load) => "{load_name(load)}: choose a pickup, and a drop-off after it."
    :weight(load) => "{load_name(load)}: enter a weight."
    :compartment(load) => "{load_name(load)}: choose a compartment."
    :pilot => "No pilot is aboard."
    :takeoff_fuel if fuel.is_entered_for(day, leg) => "Enter the fuel aboard at takeoff."
    :takeoff_fuel => "Fill in the fuel for the earlier legs, since it carries over."
    :burn => "Enter the fuel burned on this leg."
    :reserve => "Enter your fuel reserve."
  }
}

fn of_breach(breach: Breach, sheet: Sheet, leg: Size, plane: Aircraft, weighed: Weighed) -> Text {
  match breach {
    :weight(phase) => {
      limit = weight_limit(plane, weighed.strip_limit, phase)
      whose = if limit.is_strip_limit { "{stop_name(sheet.day, leg)}'s" } else { "the" }
      "{phase.label} is {over(weighed.mass(phase).weight, limit.most.units, whose: whose)}."
    }
    :balance(phase, place) => "{phase.label} {imbalance(plane, weighed.mass(phase), place)}."
    :compartment(id) => {
      limit = station(plane, id).max_weight else panic("only a limit can be broken")
      "{compartment_name(sheet.papers, id)}: {over(weight_in(id, weighed.aboard), limit.units)}."
    }
    :seats(id) =>
      "{compartment_name(sheet.papers, id)}: {crowding(station(plane, id), weighed.aboard)}."
    :tanks => overfilling(weighed.fuel, plane)
    :reserve => shortage(weighed.fuel, weighed.reserve)
  }
}

fn station(plane: Aircraft, id: CompartmentId) -> Station {
  plane.stations.first_where(it => it.id == id) else panic("a breach names a real compartment")
}

fn over(weight: Int, limit: Int, whose: Str = "the") -> Text {
  "{pounds(weight - limit)} over {whose} limit of {pounds(limit)}"
}

fn crowding(row: Station, aboard: [Load]) -> Text {
  (count, needed) = (people_in(row.id, aboard), seats_taken(row, aboard))
  people = count.with_noun("person", "people")
  if needed == count { return "{people} and {row.seats.with_noun("seat", "seats")}" }
  "{people} and freight need {needed} seats, and the row has {row.seats}"
}

fn imbalance(plane: Aircraft, mass: Mass, place: Place) -> Text {
  margin = plane.envelope.margin(mass) else return "is heavier than the top of the envelope"
  side = if place == :aft { "behind the aft" } else { "ahead of the forward" }
  "balances {inches(-margin)} {side} limit"
}

fn overfilling(tanks: Fuel, plane: Aircraft) -> Text {
  (capacity, filled) = (gallons(plane.fuel_capacity.units), gallons(tanks.filled.units))
  if tanks.takeoff == tanks.filled { return "The tanks hold {capacity}, not {filled}." }
  "The tanks hold {capacity}, not the {filled} that this leg's fuel is left from."
}

fn shortage(tanks: Fuel, reserve: Gallons) -> Text {
  if tanks.landing() == 0 {
    return "The tanks run dry, with {gallons(tanks.takeoff.units)} aboard and {gallons(tanks.burn.units)} to burn."
  }

  "Lands with {gallons(tanks.landing().units)}, under your reserve of {gallons(reserve.units)}."
}
