// Decides whether a leg passes.
import ./aircraft { Aircraft, Station }
import ./day { Day, Load }
import ./envelope { Place }
import ./fuel { has_always_fitted }
import ./papers { CompartmentId }
import ./units { Pounds }
import ./weighing { Phase, Weighed, is_filled_in, known_weight, weigh }

pub table Verdict | label: Str {
  passing         | "Passes"
  failing         | "Fails"
  incomplete      | "Incomplete"
}

// A limit that's broken.
pub type Breach =
  | weight(Phase)
  | balance(Phase, Place)
  | compartment(CompartmentId)
  | seats(CompartmentId)
  | tanks
  | reserve

// Only `check_weighed` makes one of these, and no other file can add a breach to it or drop one.
pub type Checked { pub readonly weighed: Weighed, pub readonly breaches: List<Breach> }

pub fn Checked.is_too_heavy(self, phase: Phase) -> Bool {
  @breaches.has(:weight(phase)) or @breaches.has(:balance(phase, :above))
}

pub fn Checked.is_out_of_balance(self, phase: Phase) -> Bool {
  @breaches.has(:balance(phase, :forward)) or @breaches.has(:balance(phase, :aft))
}

// It holds more weight than its limit, or needs more seats than it has.
pub fn Checked.is_overfull(self, compartment: CompartmentId) -> Bool {
  @breaches.has(:compartment(compartment)) or @breaches.has(:seats(compartment))
}

// Returns none if the leg can't be weighed yet.
pub fn check_leg(aircraft: Aircraft, day: Day, leg: Size) -> Checked? {
  claim result?.weighed == weigh(aircraft, day, leg)
  claim if result is some(checked) {
    checked.breaches.is_empty() == is_within_limits(aircraft, checked.weighed)
      and every breach: Breach {
        checked.breaches.has(breach) == is_broken(breach, aircraft, checked.weighed)
      }
  }

  check_weighed(aircraft, try weigh(aircraft, day, leg))
}

pub fn check_weighed(aircraft: Aircraft, take weighed: Weighed) -> Checked {
  Checked { breaches: breaches(aircraft, weighed), weighed }
}

pub fn verdict_of(checked: Checked?) -> Verdict {
  claim (result == :incomplete) == (checked is none)
  claim (result == :passing) == (checked is some(it) and it.breaches.is_empty())

  found = checked else return :incomplete
  if found.breaches.is_empty() { :passing } else { :failing }
}

pub fn passes(aircraft: Aircraft, day: Day, leg: Size) -> Bool {
  claim result
    == (weigh(aircraft, day, leg) is some(weighed) and is_within_limits(aircraft, weighed))

  // Nobody takes off on a pass with something aboard that hasn't been weighed.
  claim if result { is_filled_in(aircraft, day, leg) }
  claim every load in day.loads {
    if day.counts_on(load, leg) and load.weight is none { not result }
  }

  // Nor with fuel that can't be there.
  claim if result { has_always_fitted(day, leg, aircraft.fuel_capacity) }

  // Nor heavier than she said she would from that strip.
  claim if result and day.stops.get(leg)?.strip_limit is some(limit) {
    weigh(aircraft, day, leg) is some(weighed) and weighed.takeoff.weight <= limit.units
  }

  // Nor on a landing that was weighed with all the fuel that the leg took off with.
  claim if result {
    weigh(aircraft, day, leg) is some(weighed) and weighed.fuel.landing() < weighed.fuel.takeoff
  }

  verdict_of(check_leg(aircraft, day, leg)) == :passing
}

fn breaches(aircraft: Aircraft, weighed: Weighed) -> List<Breach> {
  claim result.is_empty() == is_within_limits(aircraft, weighed)
  claim every breach: Breach { result.has(breach) == is_broken(breach, aircraft, weighed) }

  var found = breaches_at(aircraft, weighed, :takeoff) + breaches_at(aircraft, weighed, :landing)

  // Without the steps here, the proof takes minutes to find.
  prove every breach: Breach {
    found.has(breach)
      == (breach is :weight(_) | :balance(_, _) and is_broken(breach, aircraft, weighed))
  }

  overfull = aircraft.stations.flat_map(station => breaches_in(station, weighed.aboard))

  prove every breach in overfull { breach is :compartment(_) | :seats(_) }
  prove every id: CompartmentId {
    overfull.has(:compartment(id)) == is_broken(:compartment(id), aircraft, weighed)
  }

  prove every id: CompartmentId {
    overfull.has(:seats(id)) == is_broken(:seats(id), aircraft, weighed)
  }

  found += overfull
  if weighed.fuel.filled > aircraft.fuel_capacity { found.push(:tanks) }
  if weighed.fuel.landing() == 0 or weighed.fuel.landing() < weighed.reserve {
    found.push(:reserve)
  }

  found
}

fn breaches_at(aircraft: Aircraft, weighed: Weighed, phase: Phase) -> List<Breach> {
  claim every breach: Breach {
    result.has(breach) == match breach {
      :weight(when) => when == phase
        and weighed.mass(phase).weight
          > weight_limit(aircraft, weighed.strip_limit, phase).most.units
      :balance(when, side) =>
        when == phase and side != :inside and aircraft.envelope.place(weighed.mass(phase)) == side
      else => false
    }
  }

  var found = List<Breach>()
  mass = weighed.mass(phase)
  limit = weight_limit(aircraft, weighed.strip_limit, phase)
  if mass.weight > limit.most.units { found.push(:weight(phase)) }
  place = aircraft.envelope.place(mass)
  if place != :inside { found.push(:balance(phase, place)) }
  found
}

fn breaches_in(station: Station, aboard: [Load]) -> List<Breach> {
  claim every breach in result {
    breach == :compartment(station.id) or breach == :seats(station.id)
  }

  claim result.has(:seats(station.id)) == (seats_needed(station, aboard) > station.seats)
  claim result.has(:compartment(station.id))
    == (station.max_weight is some(most) and tenths_stowed(station.id, aboard) > most.units)

  // Freight never passes on somebody's lap.
  claim every load in aboard {
    if load.kind == :freight
        and load.compartment == station.id
        and not result.has(:seats(station.id)) {
      people_stowed(station.id, aboard) < max(station.seats, 1)
    }
  }

  var found = List<Breach>()
  if station.max_weight is some(limit) and weight_in(station.id, aboard) > limit.units {
    found.push(:compartment(station.id))
  }

  if seats_taken(station, aboard) > station.seats { found.push(:seats(station.id)) }
  found
}

pub data WeightLimit { most: Pounds, is_strip_limit: Bool }

// The limit that a takeoff or a landing is judged by. A strip limit can't raise the aircraft's, and
// is the one that's named if the two are equal.
pub fn weight_limit(aircraft: Aircraft, strip_limit: Pounds?, phase: Phase) -> WeightLimit {
  claim if phase == :takeoff and strip_limit is some(limit) {
    result.most.units == min(limit.units, aircraft.max_takeoff.units)
  } else {
    result.most == if phase == :takeoff { aircraft.max_takeoff } else { aircraft.max_landing }
  }

  claim result.is_strip_limit == (phase == :takeoff and strip_limit == result.most)

  match phase {
    :takeoff if strip_limit is some(most) and most <= aircraft.max_takeoff => WeightLimit {
      most,
      is_strip_limit: true,
    }
    :takeoff => WeightLimit { most: aircraft.max_takeoff, is_strip_limit: false }
    :landing => WeightLimit { most: aircraft.max_landing, is_strip_limit: false }
  }
}

pub fn weight_in(compartment: CompartmentId, aboard: [Load]) -> Int {
  claim result == tenths_stowed(compartment, aboard)

  aboard.filter(load => load.compartment == compartment).sum(known_weight)
}

pub fn people_in(compartment: CompartmentId, aboard: [Load]) -> Int {
  claim result == people_stowed(compartment, aboard)

  aboard.count(load => load.compartment == compartment and load.kind != :freight)
}

pub fn seats_taken(station: Station, aboard: [Load]) -> Int {
  claim result == seats_needed(station, aboard)

  has_freight = aboard.any(load => load.compartment == station.id and load.kind == :freight)
  people_in(station.id, aboard) + if has_freight and station.seats > 0 { 1 } else { 0 }
}

pub spec fn is_within_limits(aircraft: Aircraft, weighed: Weighed) -> Bool {
  weighed.takeoff.weight <= aircraft.max_takeoff.units
    and (if weighed.strip_limit is some(limit) { weighed.takeoff.weight <= limit.units })
    and weighed.landing.weight <= aircraft.max_landing.units
    and aircraft.envelope.holds(weighed.takeoff)
    and aircraft.envelope.holds(weighed.landing)
    and weighed.fuel.filled <= aircraft.fuel_capacity
    and weighed.fuel.burn < weighed.fuel.takeoff
    and weighed.fuel.burn.units + weighed.reserve.units <= weighed.fuel.takeoff.units
    and every station in aircraft.stations {
      seats_needed(station, weighed.aboard) <= station.seats
        and if station.max_weight is some(limit) {
          tenths_stowed(station.id, weighed.aboard) <= limit.units
        }
    }
}

pub spec fn is_broken(breach: Breach, aircraft: Aircraft, weighed: Weighed) -> Bool {
  match breach {
    :weight(:takeoff) => weighed.takeoff.weight > aircraft.max_takeoff.units
      or (weighed.strip_limit is some(limit) and weighed.takeoff.weight > limit.units)
    :weight(:landing) => weighed.landing.weight > aircraft.max_landing.units
    :balance(phase, place) =>
      place != :inside and aircraft.envelope.place(weighed.mass(phase)) == place
    :compartment(id) => any station in aircraft.stations {
      station.id == id
        and station.max_weight is some(limit)
        and tenths_stowed(id, weighed.aboard) > limit.units
    }
    :seats(id) => any station in aircraft.stations {
      station.id == id and seats_needed(station, weighed.aboard) > station.seats
    }
    :tanks => weighed.fuel.filled > aircraft.fuel_capacity
    :reserve => weighed.fuel.takeoff.units - weighed.fuel.burn.units < max(weighed.reserve.units, 1)
  }
}

// People count toward a compartment's weight limit, as freight does.
pub spec fn tenths_stowed(compartment: CompartmentId, aboard: [Load]) -> Int {
  aboard.sum(load => if load.compartment == compartment and load.weight is some(weight) {
    weight.units
  } else {
    0
  })
}

// A row's freight takes one seat, however many pieces there are. A cargo hold's takes none.
pub spec fn seats_needed(station: Station, aboard: [Load]) -> Int {
  people = people_stowed(station.id, aboard)
  if station.seats == 0 { return people }
  if any load in aboard { load.kind == :freight and load.compartment == station.id } {
    people + 1
  } else {
    people
  }
}

spec fn people_stowed(compartment: CompartmentId, aboard: [Load]) -> Int {
  aboard.count(load => load.kind is :pilot | :passenger and load.compartment == compartment)
}
