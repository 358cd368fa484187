// The ways that she's offered for lightening a leg, with what each would do.
import ./aircraft { Aircraft }
import ./day { Day }
import ./shortlist
import ./suggestions { failing_besides, is_failing }
import ./verdict { passes }
import ./ways { Way, is_safe_for }
import ./weighing { Weighed, weigh }

const most_ways_to_leave = 5

pub data Offer { way: Way, weighed: Weighed, also_mends: List<Size>, leaves_failing: List<Size> }

// Less fuel comes first.
pub fn for_leg(aircraft: Aircraft, day: Day, leg: Size) -> List<Offer> {
  claim every offer in result { passes(aircraft, ways.after(day, offer.way), leg) }

  // No leg that passes now is broken.
  claim every offer in result {
    every other in 0..day.leg_count() {
      if passes(aircraft, day, other) { passes(aircraft, ways.after(day, offer.way), other) }
    }
  }

  // Nor does one that fails break another limit, or go further past one.
  claim every offer in result {
    every other in 0..day.leg_count() { is_safe_for(aircraft, day, offer.way, other) }
  }

  claim every offer in result {
    ways.works(aircraft, day, leg, offer.way) and tells_the_truth(offer, aircraft, day, leg)
  }

  if not is_failing(aircraft, day, leg) { return [] }
  var proposed = shortlist.loads_to_leave(aircraft, day, leg)
  proposed.truncate(most_ways_to_leave)
  if shortlist.less_fuel(aircraft, day, leg) is some(way) { proposed.insert(0, way) }
  working = proposed.filter(way => ways.works(aircraft, day, leg, way))
  offered = describe_each(aircraft, day, leg, working)
  prove every offer in offered {
    every other in 0..day.leg_count() { is_safe_for(aircraft, day, offer.way, other) }
  } by {
    prove working.has(offer.way)
    prove ways.works(aircraft, day, leg, offer.way)
  }

  offered
}

fn describe_each(aircraft: Aircraft, day: Day, leg: Size, working: [Way]) -> List<Offer> {
  claim every offer in result {
    working.has(offer.way) and tells_the_truth(offer, aircraft, day, leg)
  }

  others = failing_besides(aircraft, day, leg)
  working.map(way => describe(aircraft, day, leg, way, others))
}

fn describe(aircraft: Aircraft, day: Day, leg: Size, way: Way, others: [Size]) -> Offer {
  proved require every other in 0..day.leg_count() {
    others.has(other) == (other != leg and is_failing(aircraft, day, other))
  }

  claim result.way == way and tells_the_truth(result, aircraft, day, leg)

  lightened = ways.after(day, way)
  weighed = weigh(aircraft, lightened, leg) else panic("a leg that passes has been weighed")
  (also_mends, leaves_failing) = sort_out(aircraft, lightened, others)
  Offer { way, weighed, also_mends, leaves_failing }
}

// The legs that pass, and those that don't.
fn sort_out(aircraft: Aircraft, day: Day, legs: [Size]) -> (List<Size>, List<Size>) {
  claim every leg: Size {
    result.0.has(leg) == (legs.has(leg) and passes(aircraft, day, leg))
      and result.1.has(leg) == (legs.has(leg) and not passes(aircraft, day, leg))
  }

  (
    legs.filter(leg => passes(aircraft, day, leg)),
    legs.filter(leg => not passes(aircraft, day, leg)),
  )
}

// The preview is of the lightened leg, and each other leg that fails now is in the right list.
spec fn tells_the_truth(offer: Offer, aircraft: Aircraft, day: Day, leg: Size) -> Bool {
  opaque

  lightened = ways.after(day, offer.way)
  weigh(aircraft, lightened, leg) == offer.weighed and every other in 0..day.leg_count() {
    is_listed = other != leg and is_failing(aircraft, day, other)
    offer.also_mends.has(other) == (is_listed and passes(aircraft, lightened, other))
      and offer.leaves_failing.has(other) == (is_listed and not passes(aircraft, lightened, other))
  }
}
