// The ways that she's offered for lightening a leg, with what each would do.
import ./aircraft { Aircraft }
import ./day { Day }
import ./shortlist
import ./suggestions { failing_besides, is_failing }
import ./verdict { passes }
import ./ways { Way, is_safe_for }
import ./weighing { Weighed, weigh }

const most_ways_to_leave = 5

pub data Offer { way: Way, weighed: Weighed, also_mends: List<Size>, leaves_failing: List<Size> }

// Less fuel comes first.
pub fn for_leg(aircraft: Aircraft, day: Day, leg: Size) -> List<Offer> {
  claim every offer in result { passes(aircraft, ways.after(day, offer.way), leg) }

  // No leg that passes now is broken.
  claim every offer in result {
    every other in 0..day.leg_count() {
      if passes(aircraft, day, other) { passes(aircraft, ways.after(day, offer.way), other) }
    }
  }

  // Nor does one that fails break another limit, or go further past one.
  claim every offer in result {
    every other in 0..day.leg_count() { is_safe_for(aircraft, day, offer.way, other) }
  }

  claim every offer in result {
    ways.works(aircraft, day, leg, offer.way) and tells_the_truth(offer, aircraft, day, leg)
  }

  if not is_failing(aircraft, day, leg) { return [] }
  var proposed = shortlist.loads_to_leave(aircraft, day, leg)
  proposed.truncate(most_ways_to_leave)
  if shortlist.less_fuel(aircraft, day, leg) is some(way) { proposed.insert(0, way) }
  working = proposed.filter(way => ways.works(aircraft, day, leg, way))
  working.map(way => describe(aircraft, day, leg, way))
}

fn describe(aircraft: Aircraft, day: Day, leg: Size, way: Way) -> Offer {
  claim result.way == way and tells_the_truth(result, aircraft, day, leg)

  (lightened, others) = (ways.after(day, way), failing_besides(aircraft, day, leg))
  Offer {
    way,
    weighed: weigh(aircraft, lightened, leg) else panic("a leg that passes has been weighed"),
    also_mends: others.filter(other => passes(aircraft, lightened, other)),
    leaves_failing: others.filter(other => not passes(aircraft, lightened, other)),
  }
}

// The preview is of the lightened leg, and each other leg that fails now is in the right list.
spec fn tells_the_truth(offer: Offer, aircraft: Aircraft, day: Day, leg: Size) -> Bool {
  opaque

  lightened = ways.after(day, offer.way)
  weigh(aircraft, lightened, leg) == offer.weighed and every other in 0..day.leg_count() {
    is_listed = other != leg and is_failing(aircraft, day, other)
    offer.also_mends.has(other) == (is_listed and passes(aircraft, lightened, other))
      and offer.leaves_failing.has(other) == (is_listed and not passes(aircraft, lightened, other))
  }
}
