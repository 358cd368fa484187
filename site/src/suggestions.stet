// Puts the moves that work in order, with what each would do.
import ./aircraft { Aircraft }
import ./day { Day }
import ./moves { Move }
import ./verdict { check_leg, passes, verdict_of }
import ./weighing { Weighed, weigh }

pub data Suggestion {
  move: Move,
  weighed: Weighed,
  margin: Int,
  also_mends: List<Size>,
  leaves_failing: List<Size>,
}

// Those that mend the most legs come first, and then those that leave the widest margin.
pub fn for_leg(aircraft: Aircraft, day: Day, leg: Size) -> List<Suggestion> {
  claim every suggestion in result { moves.mending(aircraft, day, leg).has(suggestion.move) }
  claim if is_failing(aircraft, day, leg) {
    every move in moves.mending(aircraft, day, leg) { result.any(it => it.move == move) }
  }

  if not is_failing(aircraft, day, leg) { return [] }
  others = day.legs().filter(other => other != leg and is_failing(aircraft, day, other))
  found = moves.mending(aircraft, day, leg).map(move => describe(aircraft, day, leg, move, others))
  found.sorted_by(it => (it.leaves_failing.size, -it.margin))
}

fn is_failing(aircraft: Aircraft, day: Day, leg: Size) -> Bool {
  verdict_of(check_leg(aircraft, day, leg)) == :failing
}

fn describe(
  aircraft: Aircraft,
  day: Day,
  leg: Size,
  move: Move,
  others_failing: [Size],
) -> Suggestion {
  claim result.move == move

  moved = moves.after(day, move)
  weighed = weigh(aircraft, moved, leg) else panic("a leg that passes has been weighed")
  Suggestion {
    move,
    margin: weighed.balance_margin(aircraft) else panic("a leg that passes is in the envelope"),
    weighed,
    also_mends: others_failing.filter(other => passes(aircraft, moved, other)),
    leaves_failing: others_failing.filter(other => not passes(aircraft, moved, other)),
  }
}
