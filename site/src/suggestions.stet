// Puts the moves that work in order, with what each would do.
import ./aircraft { Aircraft }
import ./day { Day }
import ./moves { Move }
import ./verdict { check_leg, is_within_limits, passes, verdict_of }
import ./weighing { Weighed, weigh }

pub data Suggestion {
  move: Move,
  weighed: Weighed,
  margin: Int,
  also_mends: List<Size>,
  leaves_failing: List<Size>,
}

// Those that mend the most legs come first, and then those that leave the widest margin.
pub fn for_leg(aircraft: Aircraft, day: Day, leg: Size) -> List<Suggestion> {
  claim every suggestion in result { moves.mending(aircraft, day, leg).has(suggestion.move) }
  claim if is_failing(aircraft, day, leg) {
    every move in moves.mending(aircraft, day, leg) { result.any(it => it.move == move) }
  }

  claim every suggestion in result { tells_the_truth(suggestion, aircraft, day, leg) }
  claim every at in 1..result.size { may_precede(result[at - 1], result[at]) }

  if not is_failing(aircraft, day, leg) { return [] }
  found = describe_each(aircraft, day, leg, moves.mending(aircraft, day, leg))
  found.sorted_by(it => (it.leaves_failing.size, -it.margin))
}

fn describe_each(aircraft: Aircraft, day: Day, leg: Size, working: [Move]) -> List<Suggestion> {
  claim every it in result {
    working.has(it.move) and tells_the_truth(it, aircraft, day, leg)
  }

  claim every move in working { result.any(it => it.move == move) }

  others = failing_besides(aircraft, day, leg)
  working.map(move => describe(aircraft, day, leg, move, others))
}

pub fn failing_besides(aircraft: Aircraft, day: Day, leg: Size) -> List<Size> {
  claim every other in 0..day.leg_count() {
    result.has(other) == (other != leg and is_failing(aircraft, day, other))
  }

  legs = day.legs()
  legs.filter(other => other != leg and is_failing(aircraft, day, other))
}

pub fn is_failing(aircraft: Aircraft, day: Day, leg: Size) -> Bool {
  claim result
    == (weigh(aircraft, day, leg) is some(weighed) and not is_within_limits(aircraft, weighed))

  verdict_of(check_leg(aircraft, day, leg)) == :failing
}

fn describe(
  aircraft: Aircraft,
  day: Day,
  leg: Size,
  move: Move,
  others_failing: [Size],
) -> Suggestion {
  proved require every other in 0..day.leg_count() {
    others_failing.has(other) == (other != leg and is_failing(aircraft, day, other))
  }

  claim result.move == move
  claim tells_the_truth(result, aircraft, day, leg)

  moved = moves.after(day, move)
  weighed = weigh(aircraft, moved, leg) else panic("a leg that passes has been weighed")
  Suggestion {
    move,
    margin: weighed.balance_margin(aircraft) else panic("a leg that passes is in the envelope"),
    weighed,
    also_mends: others_failing.filter(other => passes(aircraft, moved, other)),
    leaves_failing: others_failing.filter(other => not passes(aircraft, moved, other)),
  }
}

// The preview is of the leg after the move, and each other leg that fails now is in the right list.
spec fn tells_the_truth(suggestion: Suggestion, aircraft: Aircraft, day: Day, leg: Size) -> Bool {
  opaque

  moved = moves.after(day, suggestion.move)
  weigh(aircraft, moved, leg) == suggestion.weighed and every other in 0..day.leg_count() {
    is_listed = other != leg and is_failing(aircraft, day, other)
    suggestion.also_mends.has(other) == (is_listed and passes(aircraft, moved, other))
      and suggestion.leaves_failing.has(other) == (is_listed and not passes(aircraft, moved, other))
  }
}

spec fn may_precede(first: Suggestion, second: Suggestion) -> Bool {
  first.leaves_failing.size < second.leaves_failing.size
    or (first.leaves_failing.size == second.leaves_failing.size and first.margin >= second.margin)
}
