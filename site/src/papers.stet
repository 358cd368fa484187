// What the pilot has copied from her aircraft's papers so far. Any figure may still be blank.
import ./units { Gallons, Inches, Pounds, PoundsPerGallon, Seats }

pub type CompartmentId = distinct Int

pub data Compartment {
  key id: CompartmentId,
  name: Text = "",
  arm: Inches? = none,
  seats: Seats? = none,
  max_weight: Pounds? = none,
}

pub data LimitRow {
  key id: Int,
  weight: Pounds? = none,
  forward: Inches? = none,
  aft: Inches? = none,
}

pub data Papers {
  name: Text = "",
  is_fictional: Bool = false,
  empty_weight: Pounds? = none,
  empty_arm: Inches? = none,
  max_takeoff: Pounds? = none,
  max_landing: Pounds? = none,
  fuel_capacity: Gallons? = none,
  fuel_arm: Inches? = none,
  fuel_density: PoundsPerGallon? = none,
  compartments: List<Compartment> = [],
  limit_rows: List<LimitRow> = [],
}
