import ./envelope { Envelope, Row }
import ./helpers { jackalope }
import ./sample { mail_run }
import ./units { Pounds }

fn with_groceries(weight: Pounds) -> Day {
  var run = mail_run()
  run.loads[3].weight = weight
  run
}

fn leaving(run: Day, name: Str) -> Way { :leave(run.loads.filter(load => load.name == name)) }

test "a load may be left only if it's aboard, and isn't the pilot" {
  run = with_groceries(340)
  expect works(jackalope(), run, 0, leaving(run, "Outboard"))
  expect not works(jackalope(), run, 0, leaving(run, "Pilot"))
  expect not works(jackalope(), run, 0, :leave([run.loads[4], run.loads[7]]))
}

test "a way that mends this leg but puts another out of balance doesn't work" {
  var run = with_groceries(390)
  run.loads[1].drop_off = sample.kalskag
  way = leaving(run, "Health aide")
  expect passes(jackalope(), after(run, way), 0) and not works(jackalope(), run, 0, way)
}

test "a way that takes another leg further out of balance doesn't work" {
  var run = with_groceries(340)
  way = Way.less_fuel(0, 63.6)
  expect passes(jackalope(), after(run, way), 0) and not works(jackalope(), run, 0, way)
  run.loads[7].compartment = sample.front
  expect works(jackalope(), run, 0, way)
}

test "a way takes a leg further out only if that shows in hundredths of an inch" {
  // Leg 3 lands 0.131 in aft, which shows as 0.14. These make that 0.139 and 0.143.
  var run = with_groceries(326.5)
  run.loads[7].weight = 179
  expect works(jackalope(), run, 0, :less_fuel(0, 65.8))
  expect not works(jackalope(), run, 0, :less_fuel(0, 65.7))
}

test "a leg that drops under the top of the envelope, and is aft there, has broken a new limit" {
  var run = mail_run(), plane = jackalope()
  run.loads[7].weight = 650
  plane.envelope =
    Envelope.from_rows([Row { weight: 3420, forward: 35, aft: 49 }]) else panic("the row is sound")
  way = leaving(run, "Generator")
  expect check_leg(plane, run, 2)?.breaches.has(:balance(:takeoff, :above)) == true
  expect check_leg(plane, after(run, way), 2)?.breaches.has(:balance(:takeoff, :aft)) == true
  expect passes(plane, after(run, way), 0)
  expect not spares_leg(plane, run, after(run, way), 2, :hundredths)
}

test "with less fuel, each leg on it has to land with its reserve, but not one after a refueling" {
  var run = with_groceries(340)
  (run.loads[7].compartment, run.reserve) = (sample.front, 18)
  expect not works(jackalope(), run, 0, :less_fuel(0, 63.6))
  (run.stops[3].refuels, run.stops[3].fuel) = (true, 20)
  expect not passes(jackalope(), run, 3) and works(jackalope(), run, 0, :less_fuel(0, 63.6))
}

test "no way changes a load or a fuel figure that counts on an incomplete leg" {
  var run = with_groceries(340)
  run.loads[7].weight = none
  expect works(jackalope(), run, 0, leaving(run, "Mail sacks"))
  expect not works(jackalope(), run, 0, leaving(run, "Outboard"))
  expect not works(jackalope(), run, 0, :less_fuel(0, 63.6))
}
