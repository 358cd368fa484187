// An aircraft whose papers have been entered in full. Only one of these can be weighed.
import ./envelope { Envelope, Row }
import ./papers { Compartment, CompartmentId, LimitRow, Papers }
import ./units { Gallons, Inches, Pounds, PoundsPerGallon, Seats }

// Papers often give no weight limit for a row of seats, but a cargo hold always has one.
pub data Station { id: CompartmentId, arm: Inches, seats: Seats, max_weight: Pounds? }
  where seats > 0 or max_weight is not none

pub data Aircraft {
  empty_weight: Pounds,
  empty_arm: Inches,
  max_takeoff: Pounds,
  max_landing: Pounds,
  fuel_capacity: Gallons,
  fuel_arm: Inches,
  fuel_density: PoundsPerGallon,
  stations: List<Station>,
  envelope: Envelope,
}

// Returns none while a figure is missing, or the balance limits contradict themselves.
pub fn Aircraft.from_papers(papers: Papers) -> Aircraft? {
  // Every figure is one that she entered, and none is a default.
  claim if result is some(aircraft) {
    papers.empty_weight == aircraft.empty_weight
      and papers.empty_arm == aircraft.empty_arm
      and papers.max_takeoff == aircraft.max_takeoff
      and papers.max_landing == aircraft.max_landing
      and papers.fuel_capacity == aircraft.fuel_capacity
      and papers.fuel_arm == aircraft.fuel_arm
      and papers.fuel_density == aircraft.fuel_density
  }

  claim if result is some(aircraft) {
    envelope_of(papers) == aircraft.envelope
      and aircraft.stations == papers.compartments.filter_map(station_of)
      and aircraft.stations.size == papers.compartments.size
  }

  stations = papers.compartments.filter_map(station_of)
  if stations.is_empty() or stations.size < papers.compartments.size { return none }

  Aircraft {
    empty_weight: try papers.empty_weight,
    empty_arm: try papers.empty_arm,
    max_takeoff: try papers.max_takeoff,
    max_landing: try papers.max_landing,
    fuel_capacity: try papers.fuel_capacity,
    fuel_arm: try papers.fuel_arm,
    fuel_density: try papers.fuel_density,
    stations,
    envelope: try envelope_of(papers),
  }
}

pub fn station_of(compartment: Compartment) -> Station? {
  (arm, seats) = (try compartment.arm, try compartment.seats)
  if seats == 0 and compartment.max_weight is none { return none }
  Station { id: compartment.id, arm, seats, max_weight: compartment.max_weight }
}

// A half-filled row isn't skipped, since the envelope might be narrower with it.
pub fn envelope_of(papers: Papers) -> Envelope? {
  rows = papers.limit_rows.filter_map(row_of)
  if rows.size < papers.limit_rows.size { return none }
  Envelope.from_rows(rows)
}

pub fn row_of(row: LimitRow) -> Row? {
  Row { weight: try row.weight, forward: try row.forward, aft: try row.aft }
}
