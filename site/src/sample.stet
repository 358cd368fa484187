// What the page opens with. The aircraft doesn't exist, and all of its figures are made up.
import ./papers { Compartment, CompartmentId, LimitRow, Papers }

pub const front = CompartmentId(1)
pub const pod = CompartmentId(2)
pub const middle = CompartmentId(3)
pub const rear = CompartmentId(4)
pub const tail = CompartmentId(5)

pub const jackalope = Papers {
  name: "Jackalope J-6",
  is_fictional: true,
  empty_weight: 2050,
  empty_arm: 39,
  max_takeoff: 3600,
  max_landing: 3500,
  fuel_capacity: 80,
  fuel_arm: 30,
  fuel_density: 6,
  compartments: [
    Compartment { id: front, name: "Front seats", arm: 37, seats: 2 },
    Compartment { id: pod, name: "Belly pod", arm: 54, seats: 0, max_weight: 250 },
    Compartment { id: middle, name: "Middle row", arm: 72, seats: 2, max_weight: 400 },
    Compartment { id: rear, name: "Rear row", arm: 100, seats: 2, max_weight: 400 },
    Compartment { id: tail, name: "Tail locker", arm: 130, seats: 0, max_weight: 180 },
  ],
  limit_rows: [
    LimitRow { id: 1, weight: 2400, forward: 35, aft: 49 },
    LimitRow { id: 2, weight: 3200, forward: 38, aft: 49 },
    LimitRow { id: 3, weight: 3600, forward: 42, aft: 49 },
  ],
}
