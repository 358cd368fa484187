// Finds the moves that mend a failing leg. A move puts one load in another compartment for its
// whole ride, so it also changes the other legs that the load rides.
import ./aircraft { Aircraft, Station }
import ./day { Day, Load }
import ./fuel
import ./harm { spares_leg, spares_leg_spec }
import ./verdict { passes }
import ./weighing { Phase, is_filled_in, known_weight, weigh }

pub data Move { load: Load, to: Station }

pub fn after(day: Day, move: Move) -> Day {
  // Nothing changes but that load's compartment.
  claim identical(result, Day { ..day, loads: result.loads })
    and result.loads.size == day.loads.size
  claim every at, load in day.loads {
    stowed = if load.id == move.load.id { some(move.to.id) } else { load.compartment }
    result.loads.get(at) == Load { ..load, compartment: stowed }
  }

  Day { ..copy day, loads: day.loads.map(load => move.applied_to(load)) }
}

fn Move.applied_to(self, load: Load) -> Load {
  if load.id == @load.id { Load { ..load, compartment: @to.id } } else { load }
}

pub fn mending(aircraft: Aircraft, day: Day, leg: Size) -> List<Move> {
  claim every move in result { passes(aircraft, after(day, move), leg) }

  // No leg that passes now is broken.
  claim every move in result {
    every other in 0..day.leg_count() {
      if passes(aircraft, day, other) { passes(aircraft, after(day, move), other) }
    }
  }

  // Nor does one that fails break another limit, or go further past one.
  claim every move in result {
    every other in 0..day.leg_count() {
      spares_leg_spec(aircraft, day, after(day, move), other, :moments)
    }
  }

  // Freight is only sent where there's a limit to check its weight against.
  claim every move in result {
    if move.load.kind == :freight { move.to.max_weight is not none }
  }

  claim every move in result { works(aircraft, day, leg, move) }
  claim every move in result {
    day.aboard(leg).has(move.load) and aircraft.stations.has(move.to)
  }

  // None that works is left out.
  claim every load in day.aboard(leg) {
    every to in aircraft.stations {
      if works(aircraft, day, leg, Move { load, to }) { result.has(Move { load, to }) }
    }
  }

  tried = candidates(day.aboard(leg), aircraft.stations)
  working = tried.filter(move => works(aircraft, day, leg, move))

  // Without this step, the proof that none is left out takes over a minute to find.
  prove every move: Move {
    if tried.has(move) and works(aircraft, day, leg, move) { working.has(move) }
  }

  working
}

fn candidates(loads: [Load], stations: [Station]) -> List<Move> {
  claim every move in result { loads.has(move.load) and stations.has(move.to) }
  claim every load in loads {
    every to in stations { result.has(Move { load, to }) }
  }

  loads.flat_map(load => stations.map(to => Move { load, to }))
}

pub fn works(aircraft: Aircraft, day: Day, leg: Size, move: Move) -> Bool {
  claim if result { passes(aircraft, after(day, move), leg) }
  claim every other in 0..day.leg_count() {
    if result and passes(aircraft, day, other) { passes(aircraft, after(day, move), other) }
  }

  // These are the only reasons to hold a move back.
  claim result
    == (move.load.kind != :pilot
      and move.load.compartment != move.to.id
      and (move.load.kind != :freight or move.to.max_weight is not none)
      and passes(aircraft, after(day, move), leg)
      and every other in 0..day.leg_count() {
        spares_leg_spec(aircraft, day, after(day, move), other, :moments)
          and if day.counts_on(move.load, other) { is_filled_in(aircraft, day, other) }
      })

  if move.load.kind == :pilot or move.load.compartment == move.to.id { return false }
  if move.load.kind == :freight and move.to.max_weight is none { return false }
  moved = after(day, move)
  if not passes(aircraft, moved, leg) { return false }
  for other in 0..day.leg_count() {
    // There's no telling what a move would do to a leg that can't be weighed yet.
    if day.carries(move.load, other) and weigh(aircraft, day, other) is none { return false }
    if not spares_leg(aircraft, day, moved, other, :moments) { return false }
  }

  true
}

// A move that works puts no leg out of balance, even one that's too heavy to fly as it is.
pub proof fn unbalances_no_leg(
  aircraft: Aircraft,
  day: Day,
  leg: Size,
  move: Move,
  other: Size,
  phase: Phase,
) {
  require other < day.leg_count() and works(aircraft, day, leg, move)
  claim if weigh(aircraft, day, other) is some(before)
      and weigh(aircraft, after(day, move), other) is some(now)
      and aircraft.envelope.is_balanced(before.mass(phase)) {
    aircraft.envelope.is_balanced(now.mass(phase))
  }

  weighs_the_same(aircraft, day, move, other)
  if weigh(aircraft, day, other) is some(before)
      and weigh(aircraft, after(day, move), other) is some(now) {
    harm.keeps_balance(aircraft, before, now, :moments, phase)
  }
}

proof fn weighs_the_same(aircraft: Aircraft, day: Day, move: Move, leg: Size) {
  require leg < day.leg_count()
  claim if weigh(aircraft, day, leg) is some(before)
      and weigh(aircraft, after(day, move), leg) is some(now) {
    now.takeoff.weight == before.takeoff.weight and now.landing.weight == before.landing.weight
  }

  moved = after(day, move)
  fuel.ignores_the_loads(day, moved, leg)
  filter_sum(day.loads, load => day.counts_on(load, leg), known_weight)
  filter_sum(moved.loads, load => moved.counts_on(load, leg), known_weight)
  prove day.loads.map(load => if day.counts_on(load, leg) { known_weight(load) } else { 0 })
    == moved.loads.map(load => if moved.counts_on(load, leg) { known_weight(load) } else { 0 })
  prove day.aboard(leg).sum(known_weight) == moved.aboard(leg).sum(known_weight)
}
