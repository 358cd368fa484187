// What the page opens with. The aircraft doesn't exist, and all of its figures are made up.
import ./day { Day, Kind, Load, LoadId, Stop, StopId }
import ./papers { Compartment, CompartmentId, LimitRow, Papers }
import ./sheet { Sheet }
import ./units { Pounds }

pub fn first_sheet() -> Sheet { Sheet { papers: jackalope, day: mail_run() } }

pub const front = CompartmentId(1)
pub const pod = CompartmentId(2)
pub const middle = CompartmentId(3)
pub const rear = CompartmentId(4)
pub const tail = CompartmentId(5)

pub const jackalope = Papers {
  name: "Jackalope J-6",
  is_fictional: true,
  empty_weight: 2050,
  empty_arm: 39,
  max_takeoff: 3600,
  max_landing: 3500,
  fuel_capacity: 80,
  fuel_arm: 30,
  fuel_density: 6,
  compartments: [
    Compartment { id: front, name: "Front seats", arm: 37, seats: 2 },
    Compartment { id: pod, name: "Belly pod", arm: 54, seats: 0, max_weight: 250 },
    Compartment { id: middle, name: "Middle row", arm: 72, seats: 2, max_weight: 400 },
    Compartment { id: rear, name: "Rear row", arm: 100, seats: 2, max_weight: 400 },
    Compartment { id: tail, name: "Tail locker", arm: 130, seats: 0, max_weight: 180 },
  ],
  limit_rows: [
    LimitRow { id: 1, weight: 2400, forward: 35, aft: 49 },
    LimitRow { id: 2, weight: 3200, forward: 38, aft: 49 },
    LimitRow { id: 3, weight: 3600, forward: 42, aft: 49 },
  ],
}

pub const bethel = StopId(1)
pub const akiachak = StopId(2)
pub const tuluksak = StopId(3)
pub const kalskag = StopId(4)
pub const home = StopId(5)

// The third leg takes off within limits, and drifts past the aft limit as its fuel burns.
pub fn mail_run() -> Day {
  var run = Day {
    stops: [
      Stop { id: bethel, name: "Bethel", fuel: 66 },
      Stop { id: akiachak, name: "Akiachak" },
      Stop { id: tuluksak, name: "Tuluksak" },
      Stop { id: kalskag, name: "Kalskag" },
      Stop { id: home, name: "Bethel" },
    ],
    loads: [
      load(1, :pilot, "Pilot", 150, front, bethel, home),
      load(2, :passenger, "Health aide", 165, front, bethel, tuluksak),
      load(3, :freight, "Mail sacks", 190, pod, bethel, akiachak),
      load(4, :freight, "Groceries", 240, middle, bethel, tuluksak),
      load(5, :freight, "Outboard", 120, tail, bethel, kalskag),
      load(6, :freight, "Generator", 145, rear, bethel, kalskag),
      load(7, :freight, "Dry fish", 110, pod, akiachak, home),
      load(8, :passenger, "Teacher", 180, rear, tuluksak, home),
    ],
    reserve: 12,
  }

  run.burns[(bethel, akiachak)] = 7
  run.burns[(akiachak, tuluksak)] = 9
  run.burns[(tuluksak, kalskag)] = 14
  run.burns[(kalskag, home)] = 16
  run
}

fn load(
  id: Int,
  kind: Kind,
  name: Str,
  weight: Pounds,
  compartment: CompartmentId,
  pickup: StopId,
  drop_off: StopId,
) -> Load {
  Load { id: LoadId(id), kind, name, weight, compartment, pickup, drop_off }
}
