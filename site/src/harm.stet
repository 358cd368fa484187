// No suggestion may harm another leg: it may break no new limit there, and go no further past one
// that's already broken. Here moves and ways differ only in the gauge that they compare balance by.
// Their other conditions are in `moves.works` and `ways.works`.
//
// A spec function has the name of the code that it checks, with "_spec" after it.
import ./aircraft { Aircraft }
import ./day { Day }
import ./envelope { Envelope, Place }
import ./units { Mass }
import ./verdict {
  Breach, Checked, check_leg, is_broken, passes, seats_needed, seats_taken, tenths_stowed,
  weight_in,
}
import ./weighing { Phase, Weighed, weigh }

// A move changes no leg's weight, so it's judged by `moments`, which aren't rounded. A way lightens
// legs, and moments at two weights can't be compared, so it's judged by `hundredths` of an inch.
pub type Gauge = moments | hundredths

pub fn spares_leg(aircraft: Aircraft, day: Day, changed: Day, leg: Size, gauge: Gauge) -> Bool {
  claim result == spares_leg_spec(aircraft, day, changed, leg, gauge)
  claim if result and passes(aircraft, day, leg) { passes(aircraft, changed, leg) }

  before = check_leg(aircraft, day, leg) else return true
  now = check_leg(aircraft, changed, leg) else return false
  is_spared = spares_limits(aircraft, before, now, gauge)
  prove is_spared == every limit: Breach {
    if is_broken(limit, aircraft, now.weighed) {
      is_broken(limit, aircraft, before.weighed)
        and is_no_further_spec(limit, aircraft, before.weighed, now.weighed, gauge)
    }
  }

  is_spared
}

// The same rule, for a leg that has been checked both before and after the change.
pub fn spares_limits(aircraft: Aircraft, before: Checked, now: Checked, gauge: Gauge) -> Bool {
  claim result == every limit in now.breaches {
    before.breaches.has(limit)
      and is_no_further_spec(limit, aircraft, before.weighed, now.weighed, gauge)
  }

  claim if result and before.breaches.is_empty() { now.breaches.is_empty() }

  for limit in now.breaches {
    if not before.breaches.has(limit) { return false }
    if not is_no_further(limit, aircraft, before.weighed, now.weighed, gauge) { return false }
  }

  true
}

// The leg is no further past a limit that it breaks both before and now.
fn is_no_further(
  limit: Breach,
  aircraft: Aircraft,
  before: Weighed,
  now: Weighed,
  gauge: Gauge,
) -> Bool {
  claim result == is_no_further_spec(limit, aircraft, before, now, gauge)

  match limit {
    :weight(phase) => now.mass(phase).weight <= before.mass(phase).weight
    :balance(phase, place) => {
      (earlier, later) = (before.mass(phase), now.mass(phase))
      if place == :above and later.weight > earlier.weight { return false }
      match gauge {
        :moments => balances_by_moments(aircraft.envelope, place, earlier, later)
        :hundredths => balances_by_hundredths(aircraft.envelope, place, earlier, later)
      }
    }
    :compartment(id) => weight_in(id, now.aboard) <= weight_in(id, before.aboard)
    :seats(id) => aircraft.stations.all(
      row => row.id != id
        or seats_taken(row, now.aboard) <= max(row.seats, seats_taken(row, before.aboard))
    )
    :tanks => now.fuel.filled <= before.fuel.filled
    :reserve => now.fuel.takeoff.units - now.fuel.burn.units
      >= before.fuel.takeoff.units - before.fuel.burn.units
  }
}

// A point that stays at `place`, outside the envelope, balances at least as well as it did.
fn balances_by_moments(envelope: Envelope, place: Place, before: Mass, now: Mass) -> Bool {
  claim result == balances_by_moments_spec(envelope, place, before, now)

  (top, shift) = (envelope.heaviest_row(), now.moment - before.moment)
  match place {
    :inside => true
    :aft => shift <= 0
    :forward => shift >= 0
    :above =>
      (shift <= 0 or top.distance_behind(now) == 0) and (shift >= 0 or top.distance_ahead(now) == 0)
  }
}

fn balances_by_hundredths(envelope: Envelope, place: Place, before: Mass, now: Mass) -> Bool {
  claim result == balances_by_hundredths_spec(envelope, place, before, now)

  if place != :above { return margin(envelope, now) >= margin(envelope, before) }
  top = envelope.heaviest_row()
  top.distance_ahead(now) <= top.distance_ahead(before)
    and top.distance_behind(now) <= top.distance_behind(before)
}

fn margin(envelope: Envelope, mass: Mass) -> Int {
  claim envelope.leaves_room(mass, result)
  claim every room: Int { envelope.leaves_room(mass, room) == (room <= result) }

  envelope.margin(mass) else panic("a point that's forward or aft is under the top")
}

// If the leg could be weighed it still can, and it breaks no new limit, and no old one by more.
pub spec fn spares_leg_spec(
  aircraft: Aircraft,
  day: Day,
  changed: Day,
  leg: Size,
  gauge: Gauge,
) -> Bool {
  opaque

  before = weigh(aircraft, day, leg) else return true
  now = weigh(aircraft, changed, leg) else return false
  every limit: Breach {
    if is_broken(limit, aircraft, now) {
      is_broken(limit, aircraft, before) and is_no_further_spec(limit, aircraft, before, now, gauge)
    }
  }
}

spec fn is_no_further_spec(
  limit: Breach,
  aircraft: Aircraft,
  before: Weighed,
  now: Weighed,
  gauge: Gauge,
) -> Bool {
  opaque

  match limit {
    :weight(phase) => now.mass(phase).weight <= before.mass(phase).weight
    :balance(phase, place) => {
      (earlier, later) = (before.mass(phase), now.mass(phase))
      (if place == :above { later.weight <= earlier.weight }) and match gauge {
        :moments => balances_by_moments_spec(aircraft.envelope, place, earlier, later)
        :hundredths => balances_by_hundredths_spec(aircraft.envelope, place, earlier, later)
      }
    }
    :compartment(id) => tenths_stowed(id, now.aboard) <= tenths_stowed(id, before.aboard)
    :seats(id) => every row in aircraft.stations {
      if row.id == id {
        seats_needed(row, now.aboard) <= max(row.seats, seats_needed(row, before.aboard))
      }
    }
    :tanks => now.fuel.filled <= before.fuel.filled
    :reserve => now.fuel.takeoff.units + before.fuel.burn.units
      >= before.fuel.takeoff.units + now.fuel.burn.units
  }
}

// At one weight, a larger moment is further aft. Above the envelope, the point ends within the
// heaviest row's limits, or no further past the same one.
spec fn balances_by_moments_spec(
  envelope: Envelope,
  place: Place,
  before: Mass,
  now: Mass,
) -> Bool {
  match place {
    :aft => now.moment <= before.moment
    :forward => now.moment >= before.moment
    :above => {
      top = envelope.heaviest_row()
      min(top.forward.units * now.weight, before.moment)
        <= now.moment
        <= max(top.aft.units * now.weight, before.moment)
    }
    :inside => true
  }
}

// Under the top of the envelope, this goes by the margins that the page shows. Above it there are
// none, so the point ends within the heaviest row's limits, or no further past the same one than
// it was, by a distance that's rounded up.
spec fn balances_by_hundredths_spec(
  envelope: Envelope,
  place: Place,
  before: Mass,
  now: Mass,
) -> Bool {
  if place == :above {
    top = envelope.heaviest_row()
    foremost = min(top.forward.units, before.moment.floor_div(before.weight))
    aftmost = max(top.aft.units, before.moment.ceil_div(before.weight))
    foremost * now.weight <= now.moment <= aftmost * now.weight
  } else {
    every room: Int {
      if envelope.leaves_room(before, room) { envelope.leaves_room(now, room) }
    }
  }
}

// A leg that's spared isn't put out of balance, even if it's too heavy to fly as it is.
pub proof fn keeps_balance(
  aircraft: Aircraft,
  before: Weighed,
  now: Weighed,
  gauge: Gauge,
  phase: Phase,
) {
  require every limit: Breach {
    if is_broken(limit, aircraft, now) {
      is_broken(limit, aircraft, before) and is_no_further_spec(limit, aircraft, before, now, gauge)
    }
  }

  require if gauge == :moments { now.mass(phase).weight == before.mass(phase).weight }
  claim if aircraft.envelope.is_balanced(before.mass(phase)) {
    aircraft.envelope.is_balanced(now.mass(phase))
  }

  prove every side: Place {
    if side != :inside and aircraft.envelope.place(now.mass(phase)) == side {
      is_broken(:balance(phase, side), aircraft, now)
        and is_broken(:balance(phase, side), aircraft, before)
        and is_no_further_spec(:balance(phase, side), aircraft, before, now, gauge)
    }
  }
}
