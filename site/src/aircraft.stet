// An aircraft whose papers have been entered in full. Only one of these can be weighed.
import ./envelope { Envelope, Row }
import ./papers { Compartment, CompartmentId, LimitRow, Papers }
import ./units { Gallons, Inches, Pounds, PoundsPerGallon, Seats }

// Papers often give no weight limit for a row of seats, but a cargo hold always has one.
pub data Station { id: CompartmentId, arm: Inches, seats: Seats, max_weight: Pounds? }
  where seats > 0 or max_weight is not none

pub data Aircraft {
  empty_weight: Pounds,
  empty_arm: Inches,
  max_takeoff: Pounds,
  max_landing: Pounds,
  fuel_capacity: Gallons,
  fuel_arm: Inches,
  fuel_density: PoundsPerGallon,
  stations: List<Station>,
  envelope: Envelope,
}

// Returns none while a figure is missing, or the balance limits contradict themselves.
pub fn Aircraft.from_papers(papers: Papers) -> Aircraft? {
  // Every figure is one that she entered, and none is a default.
  claim if result is some(aircraft) {
    papers.empty_weight == aircraft.empty_weight
      and papers.empty_arm == aircraft.empty_arm
      and papers.max_takeoff == aircraft.max_takeoff
      and papers.max_landing == aircraft.max_landing
      and papers.fuel_capacity == aircraft.fuel_capacity
      and papers.fuel_arm == aircraft.fuel_arm
      and papers.fuel_density == aircraft.fuel_density
  }

  claim if result is some(aircraft) {
    envelope_of(papers) == aircraft.envelope
      and aircraft.stations == papers.compartments.filter_map(station_of)
      and aircraft.stations.size == papers.compartments.size
  }

  // So is every figure of every compartment.
  claim if result is some(aircraft) {
    every at, compartment in papers.compartments {
      aircraft.stations.get(at) is some(station) and station.is_copy_of(compartment)
    }
  }

  claim (result is not none) == (has_every_figure(papers) and envelope_of(papers) is not none)

  stations = papers.compartments.filter_map(station_of)
  if stations.is_empty() or stations.size < papers.compartments.size { return none }

  Aircraft {
    empty_weight: try papers.empty_weight,
    empty_arm: try papers.empty_arm,
    max_takeoff: try papers.max_takeoff,
    max_landing: try papers.max_landing,
    fuel_capacity: try papers.fuel_capacity,
    fuel_arm: try papers.fuel_arm,
    fuel_density: try papers.fuel_density,
    stations,
    envelope: try envelope_of(papers),
  }
}

pub fn station_of(compartment: Compartment) -> Station? {
  claim (result is not none) == is_complete(compartment)
  claim if result is some(station) { station.is_copy_of(compartment) }

  (arm, seats) = (try compartment.arm, try compartment.seats)
  if seats == 0 and compartment.max_weight is none { return none }
  Station { id: compartment.id, arm, seats, max_weight: compartment.max_weight }
}

// A half-filled row isn't skipped, since the envelope might be narrower with it.
pub fn envelope_of(papers: Papers) -> Envelope? {
  claim (result is not none) == are_usable(papers.limit_rows)

  // It has all the rows that she entered, and no others.
  claim if result is some(envelope) {
    envelope.rows.size == papers.limit_rows.size
      and (every entered in papers.limit_rows {
        any row in envelope.rows { is_same_row(row, entered) }
      })
      and every row in envelope.rows {
        any entered in papers.limit_rows { is_same_row(row, entered) }
      }
  }

  rows = papers.limit_rows.filter_map(row_of)
  if rows.size < papers.limit_rows.size { return none }
  Envelope.from_rows(rows)
}

pub fn row_of(row: LimitRow) -> Row? {
  claim (result is none) == (row.weight is none or row.forward is none or row.aft is none)
  claim if result is some(copied) { is_same_row(copied, row) }

  Row { weight: try row.weight, forward: try row.forward, aft: try row.aft }
}

spec fn Station.is_copy_of(self, entered: Compartment) -> Bool {
  entered.id == @id
    and entered.arm == @arm
    and entered.seats == @seats
    and entered.max_weight == @max_weight
}

spec fn is_same_row(row: Row, entered: LimitRow) -> Bool {
  entered.weight == row.weight and entered.forward == row.forward and entered.aft == row.aft
}

spec fn has_every_figure(papers: Papers) -> Bool {
  papers.empty_weight is not none
    and papers.empty_arm is not none
    and papers.max_takeoff is not none
    and papers.max_landing is not none
    and papers.fuel_capacity is not none
    and papers.fuel_arm is not none
    and papers.fuel_density is not none
    and papers.compartments.size > 0
    and every compartment in papers.compartments { is_complete(compartment) }
}

spec fn is_complete(compartment: Compartment) -> Bool {
  compartment.arm is not none
    and compartment.seats is some(seats)
    and (seats > 0 or compartment.max_weight is not none)
}

// There's a row, and each has a weight of its own and a forward limit that isn't behind its aft
// one.
spec fn are_usable(rows: [LimitRow]) -> Bool {
  rows.size > 0
    and (every row in rows {
      row.weight is not none
        and row.forward is some(forward)
        and row.aft is some(aft)
        and forward <= aft
    })
    and every later in 0..rows.size {
      every earlier in 0..later { rows[earlier].weight != rows[later].weight }
    }
}
