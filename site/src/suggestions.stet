// What she's offered for a leg that fails, with what each suggestion would do. A suggestion is
// either a move or a way to lighten the leg.
import ./aircraft { Aircraft }
import ./day { Day }
import ./harm { spares_leg_spec }
import ./moves { Move }
import ./shortlist
import ./verdict { check_leg, is_within_limits, passes, verdict_of }
import ./ways { Way }
import ./weighing { Weighed, weigh }

const most_ways_to_leave = 5

pub type Remedy = move(Move) | way(Way)

// `weighed` and `margin` are the leg's, once the remedy has been applied.
pub data Suggestion {
  remedy: Remedy,
  weighed: Weighed,
  margin: Int,
  also_mends: List<Size>,
  leaves_failing: List<Size>,
}

// Ways are offered only when no move works.
pub fn for_leg(aircraft: Aircraft, day: Day, leg: Size) -> List<Suggestion> {
  claim result
    == if moves.mending(aircraft, day, leg).is_empty() {
      ways_for(aircraft, day, leg)
    } else {
      moves_for(aircraft, day, leg)
    }

  found = moves_for(aircraft, day, leg)
  if found.is_empty() { ways_for(aircraft, day, leg) } else { found }
}

// Those that mend the most legs come first, and then those that leave the widest margin.
pub fn moves_for(aircraft: Aircraft, day: Day, leg: Size) -> List<Suggestion> {
  claim every it in result {
    it.remedy is :move(move) and moves.mending(aircraft, day, leg).has(move)
  }

  claim if is_failing(aircraft, day, leg) {
    every move in moves.mending(aircraft, day, leg) { result.any(it => it.remedy == :move(move)) }
  }

  claim every it in result { tells_the_truth(it, aircraft, day, leg) }
  claim every at in 1..result.size { may_precede(result[at - 1], result[at]) }

  if not is_failing(aircraft, day, leg) { return [] }
  working = moves.mending(aircraft, day, leg).map(move => Remedy.move(move))
  describe_each(aircraft, day, leg, working).sorted_by(it => (it.leaves_failing.size, -it.margin))
}

// Less fuel comes first.
pub fn ways_for(aircraft: Aircraft, day: Day, leg: Size) -> List<Suggestion> {
  claim every it in result { passes(aircraft, after(day, it.remedy), leg) }

  // No leg that passes now is broken.
  claim every it in result {
    every other in 0..day.leg_count() {
      if passes(aircraft, day, other) { passes(aircraft, after(day, it.remedy), other) }
    }
  }

  // Nor does one that fails break another limit, or go further past one.
  claim every it in result {
    every other in 0..day.leg_count() {
      spares_leg_spec(aircraft, day, after(day, it.remedy), other, :hundredths)
    }
  }

  claim every it in result {
    it.remedy is :way(way) and ways.works(aircraft, day, leg, way)
  }

  claim every it in result { tells_the_truth(it, aircraft, day, leg) }

  if not is_failing(aircraft, day, leg) { return [] }
  var proposed = shortlist.loads_to_leave(aircraft, day, leg)
  proposed.truncate(most_ways_to_leave)
  if shortlist.less_fuel(aircraft, day, leg) is some(way) { proposed.insert(0, way) }
  working = proposed.filter(way => ways.works(aircraft, day, leg, way)).map(way => Remedy.way(way))
  offered = describe_each(aircraft, day, leg, working)
  prove every it in offered {
    it.remedy is :way(way) and ways.works(aircraft, day, leg, way)
  }

  offered
}

pub fn after(day: Day, remedy: Remedy) -> Day {
  claim match remedy {
    :move(move) => identical(result, moves.after(day, move))
    :way(way) => identical(result, ways.after(day, way))
  }

  match remedy {
    :move(move) => moves.after(day, move)
    :way(way) => ways.after(day, way)
  }
}

fn describe_each(aircraft: Aircraft, day: Day, leg: Size, working: [Remedy]) -> List<Suggestion> {
  claim every it in result {
    working.has(it.remedy) and tells_the_truth(it, aircraft, day, leg)
  }

  claim every remedy in working { result.any(it => it.remedy == remedy) }

  others = failing_besides(aircraft, day, leg)
  working.map(remedy => describe(aircraft, day, leg, remedy, others))
}

fn failing_besides(aircraft: Aircraft, day: Day, leg: Size) -> List<Size> {
  claim every other in 0..day.leg_count() {
    result.has(other) == (other != leg and is_failing(aircraft, day, other))
  }

  legs = day.legs()
  legs.filter(other => other != leg and is_failing(aircraft, day, other))
}

fn is_failing(aircraft: Aircraft, day: Day, leg: Size) -> Bool {
  claim result
    == (weigh(aircraft, day, leg) is some(weighed) and not is_within_limits(aircraft, weighed))

  verdict_of(check_leg(aircraft, day, leg)) == :failing
}

fn describe(
  aircraft: Aircraft,
  day: Day,
  leg: Size,
  remedy: Remedy,
  others_failing: [Size],
) -> Suggestion {
  proved require every other in 0..day.leg_count() {
    others_failing.has(other) == (other != leg and is_failing(aircraft, day, other))
  }

  claim result.remedy == remedy
  claim tells_the_truth(result, aircraft, day, leg)

  changed = after(day, remedy)
  weighed = weigh(aircraft, changed, leg) else panic("a leg that passes has been weighed")
  margin = weighed.balance_margin(aircraft) else panic("a leg that passes is in the envelope")
  (also_mends, leaves_failing) = sort_out(aircraft, changed, others_failing)
  Suggestion { remedy, weighed, margin, also_mends, leaves_failing }
}

// The legs that pass, and those that don't.
fn sort_out(aircraft: Aircraft, day: Day, legs: [Size]) -> (List<Size>, List<Size>) {
  claim every leg: Size {
    result.0.has(leg) == (legs.has(leg) and passes(aircraft, day, leg))
      and result.1.has(leg) == (legs.has(leg) and not passes(aircraft, day, leg))
  }

  (
    legs.filter(leg => passes(aircraft, day, leg)),
    legs.filter(leg => not passes(aircraft, day, leg)),
  )
}

// The preview is of the leg as it would be, and each other leg that fails now is in the right list.
spec fn tells_the_truth(suggestion: Suggestion, aircraft: Aircraft, day: Day, leg: Size) -> Bool {
  opaque

  changed = after(day, suggestion.remedy)
  weigh(aircraft, changed, leg) == suggestion.weighed and every other in 0..day.leg_count() {
    is_listed = other != leg and is_failing(aircraft, day, other)
    is_mended = passes(aircraft, changed, other)
    suggestion.also_mends.has(other) == (is_listed and is_mended)
      and suggestion.leaves_failing.has(other) == (is_listed and not is_mended)
  }
}

spec fn may_precede(first: Suggestion, second: Suggestion) -> Bool {
  first.leaves_failing.size < second.leaves_failing.size
    or (first.leaves_failing.size == second.leaves_failing.size and first.margin >= second.margin)
}
