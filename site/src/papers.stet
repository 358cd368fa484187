// What the pilot has copied from her aircraft's papers so far. Any figure may still be blank.
import fields
import ./ids { unused_id }
import ./units { Gallons, Inches, Pounds, PoundsPerGallon, Seats }

pub type CompartmentId = distinct Int

pub data Compartment {
  key id: CompartmentId,
  name: Text = "",
  arm: Inches? = none,
  seats: Seats? = none,
  max_weight: Pounds? = none,
}

pub data LimitRow {
  key id: Int,
  weight: Pounds? = none,
  forward: Inches? = none,
  aft: Inches? = none,
}

pub Compartment is fields.Fields
pub LimitRow is fields.Fields

pub data Papers {
  name: Text = "",
  is_fictional: Bool = false,
  empty_weight: Pounds? = none,
  empty_arm: Inches? = none,
  max_takeoff: Pounds? = none,
  max_landing: Pounds? = none,
  fuel_capacity: Gallons? = none,
  fuel_arm: Inches? = none,
  fuel_density: PoundsPerGallon? = none,
  compartments: List<Compartment> = [],
  limit_rows: List<LimitRow> = [],
}

// Papers with no figures, so that none of the sample's can be mistaken for hers. The compartments
// keep their names, and so the loads keep their places.
pub fn Papers.blanked(self) -> Papers {
  claim result == Papers { compartments: result.compartments, limit_rows: result.limit_rows }
  claim every it in result.compartments { it == Compartment { id: it.id, name: it.name } }
  claim every row in result.limit_rows { row == LimitRow { id: row.id } }

  Papers {
    compartments: @compartments.map(it => Compartment { id: it.id, name: it.name }),
    limit_rows: [LimitRow { id: 1 }, LimitRow { id: 2 }],
  }
}

pub fn Papers.add_compartment(edit self) {
  id = CompartmentId(unused_id(@compartments.map(it => Int(it.id))))
  @compartments.push(Compartment { id })
}

pub fn Papers.add_limit_row(edit self) {
  id = unused_id(@limit_rows.map(row => row.id))
  @limit_rows.push(LimitRow { id })
}
