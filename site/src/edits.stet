// The changes to a day that take more than setting one field.
import ./day { Day, Kind, Load, LoadId }
import ./units { Gallons }

pub fn unused_id(used: [Int]) -> Int {
  claim not used.has(result)

  (used.max() else 0) + 1
}

// A new load rides all day with no weight, so no leg passes until she has said more about it.
pub fn add_load(edit day: Day, kind: Kind) {
  id = LoadId(unused_id(day.loads.map(load => Int(load.id))))
  (first, last) = (day.stops[0].id, day.stops[day.leg_count()].id)
  day.loads.push(Load { id, kind, pickup: first, drop_off: last })
}

pub fn set_burn(edit day: Day, leg: Size, burn: Gallons?) {
  ends = (day.stops[leg].id, day.stops[leg + 1].id)
  if burn is some(gallons) { day.burns[ends] = gallons } else { _ = day.burns.swap_remove(ends) }
}
