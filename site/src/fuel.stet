// The fuel on each leg. Most villages have none to sell, so unless she refuels at a stop, a leg
// takes off with what the one before it landed with.
import ./day { Day }
import ./units { Gallons, PoundsPerGallon }

pub data Fuel { takeoff: Gallons, burn: Gallons }

// A leg that burns more than it carries is weighed with empty tanks, and fails for that.
pub fn Fuel.landing(self) -> Gallons {
  if @burn < @takeoff { @takeoff - @burn } else { 0 }
}

// Returns none if a figure is missing, on this leg or on one whose fuel carries over to it.
pub fn on_leg(day: Day, leg: Size) -> Fuel? {
  Fuel { takeoff: try at_takeoff(day, leg), burn: try burn(day, leg) }
}

pub fn at_takeoff(day: Day, leg: Size) -> Gallons? {
  if leg == 0 or day.stops[leg].refuels { return day.stops[leg].fuel }
  (try on_leg(day, leg - 1)).landing()
}

pub fn burn(day: Day, leg: Size) -> Gallons? {
  day.burns.get((day.stops[leg].id, day.stops[leg + 1].id))
}

// The tenths of a gallon to add before a leg. It's negative if some would have to be drained.
pub fn added_before(day: Day, leg: Size) -> Int? {
  if leg == 0 { return none }
  (try at_takeoff(day, leg)).units - (try on_leg(day, leg - 1)).landing().units
}

// In tenths of a pound, rounded up.
pub fn weight(gallons: Gallons, density: PoundsPerGallon) -> Int {
  claim 0 <= result * 100 - gallons.units * density.units < 100

  (gallons.units * density.units).ceil_div(100)
}
