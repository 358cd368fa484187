import ./sample { jackalope }

test "complete papers make an aircraft with the same compartments and limits" {
  aircraft = Aircraft.from_papers(jackalope) else panic("the sample is complete")
  expect aircraft.stations.size == 5
  expect aircraft.stations[1] == Station { id: sample.pod, arm: 54, seats: 0, max_weight: 250 }
  expect aircraft.envelope.rows[1] == Row { weight: 3200, forward: 38, aft: 49 }
}

test "any one blank keeps the papers from making an aircraft" {
  var typed = jackalope
  match each(0..15) {
    0 => typed.empty_weight = none
    1 => typed.empty_arm = none
    2 => typed.max_takeoff = none
    3 => typed.max_landing = none
    4 => typed.fuel_capacity = none
    5 => typed.fuel_arm = none
    6 => typed.fuel_density = none
    7 => typed.compartments[2].arm = none
    8 => typed.compartments[2].seats = none
    9 => typed.compartments[1].max_weight = none
    10 => typed.limit_rows[1].weight = none
    11 => typed.limit_rows[1].forward = none
    12 => typed.limit_rows[1].aft = none
    13 => typed.limit_rows.clear()
    else => typed.compartments.clear()
  }

  expect Aircraft.from_papers(typed) is none
}
