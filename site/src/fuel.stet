// The fuel on each leg. Most villages have none to sell, so unless she refuels at a stop, a leg
// takes off with what the one before it landed with.
import ./day { Day }
import ./units { Burn, Gallons, PoundsPerGallon }

// `filled` is what was in the tanks when she last refueled, or else at the first stop.
pub data Fuel { filled: Gallons, takeoff: Gallons, burn: Burn }

// A leg that burns more than it carries is weighed with empty tanks, and fails for that.
pub fn Fuel.landing(self) -> Gallons {
  claim result.units == max(@takeoff.units - @burn.units, 0)

  if @burn < @takeoff { @takeoff - @burn } else { 0 }
}

// Returns none if a figure is missing, on this leg or on one whose fuel carries over to it.
pub fn on_leg(day: Day, leg: Size) -> Fuel? {
  claim (result is none) == (tenths_aboard(day, leg) is none or tenths_burned(day, leg) is none)
  claim if result is some(tanks) {
    tenths_aboard(day, leg) == tanks.takeoff.units and tenths_burned(day, leg) == tanks.burn.units
  }

  claim if result is some(tanks) {
    day.stops.get(last_fill(day, leg))?.fuel == tanks.filled
      and tanks.takeoff <= tanks.filled
      and has_always_fitted(day, leg, tanks.filled)
  }

  stop = last_fill(day, leg)
  proof never_rises(day, stop, leg)
  Fuel {
    filled: try day.stops[stop].fuel,
    takeoff: try at_takeoff(day, leg),
    burn: try burn(day, leg),
  }
}

// The stop where a leg's fuel was put in.
pub fn last_fill(day: Day, leg: Size) -> Size {
  claim result <= leg and (result == 0 or day.stops.get(result)?.refuels == true)
  claim is_carried_over(day, result, leg)

  day.stops[..=leg].find_last_where(stop => stop.refuels) else 0
}

// Whether a leg takes off with a figure that she enters, and not with what's carried over.
pub fn is_entered_for(day: Day, leg: Size) -> Bool { leg == 0 or day.stops[leg].refuels }

pub fn at_takeoff(day: Day, leg: Size) -> Gallons? {
  claim result?.units == tenths_aboard(day, leg)

  if is_entered_for(day, leg) { return day.stops[leg].fuel }
  (try on_leg(day, leg - 1)).landing()
}

// A saved sheet may have a burn of 0, which counts as missing.
pub fn burn(day: Day, leg: Size) -> Burn? {
  claim result?.units == tenths_burned(day, leg)

  Burn.of(try day.burns.get((day.stops[leg].id, day.stops[leg + 1].id)))
}

pub type FuelChange = add(Gallons) | drain(Gallons)

// What she has to do to the tanks before a leg. Returns none if that's nothing, or it isn't known.
pub fn change_before(day: Day, leg: Size) -> FuelChange? {
  claim if tenths_aboard(day, leg) is some(wanted)
      and tenths_aboard(day, leg - 1) is some(before)
      and tenths_burned(day, leg - 1) is some(burned) {
    left = max(before - burned, 0)
    match result {
      some(:add(gallons)) => wanted > left and gallons.units == wanted - left
      some(:drain(gallons)) => wanted < left and gallons.units == left - wanted
      none => wanted == left
    }
  } else {
    result is none
  }

  if leg == 0 { return none }
  (wanted, left) = (try at_takeoff(day, leg), (try on_leg(day, leg - 1)).landing())
  if wanted > left { return :add(wanted - left) }
  if wanted < left { return :drain(left - wanted) }
  none
}

// In tenths of a pound, rounded up.
pub fn weight(gallons: Gallons, density: PoundsPerGallon) -> Int {
  claim 0 <= result * 100 - gallons.units * density.units < 100

  (gallons.units * density.units).ceil_div(100)
}

// The tanks could hold this leg's fuel at every takeoff since she last refueled.
pub spec fn has_always_fitted(day: Day, leg: Int, capacity: Gallons) -> Bool {
  every earlier in 0..=leg {
    if is_carried_over(day, earlier, leg) {
      tenths_aboard(day, earlier) is some(tenths) and tenths <= capacity.units
    }
  }
}

spec fn is_carried_over(day: Day, from: Int, to: Int) -> Bool {
  every at in from + 1..=to { day.stops.get(at)?.refuels == false }
}

pub proof fn ignores_the_loads(day: Day, other: Day, leg: Size) {
  require identical(other, Day { ..day, loads: other.loads })
  claim tenths_aboard(other, leg) == tenths_aboard(day, leg)
    and tenths_burned(other, leg) == tenths_burned(day, leg)

  if leg > 0 { ignores_the_loads(day, other, leg - 1) }
}

proof fn never_rises(day: Day, from: Size, to: Size) {
  require from <= to and is_carried_over(day, from, to)
  claim if tenths_aboard(day, to) is not none {
    tenths_aboard(day, from) is some(first)
      and every leg in from..=to { tenths_aboard(day, leg) is some(tenths) and tenths <= first }
  }

  if from < to { never_rises(day, from, to - 1) }
}

// The tenths of a gallon that a leg takes off with, going by her figures alone.
spec fn tenths_aboard(day: Day, leg: Int) -> Int? {
  // It's never more than she said was in the tanks, here or at a stop before.
  claim if result is some(tenths) {
    any at in 0..=leg {
      day.stops.get(at)?.fuel is some(entered) and tenths <= entered.units
    }
  }

  stop = try day.stops.get(leg)
  if leg == 0 or stop.refuels { return stop.fuel?.units }
  (before, burned) = (try tenths_aboard(day, leg - 1), try tenths_burned(day, leg - 1))
  max(before - burned, 0)
}

spec fn tenths_burned(day: Day, leg: Int) -> Int? {
  (from, to) = (try day.stops.get(leg), try day.stops.get(leg + 1))
  tenths = (try day.burns.get((from.id, to.id))).units
  if tenths == 0 { none } else { tenths }
}
