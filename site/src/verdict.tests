import ./helpers { jackalope }
import ./sample { mail_run }

fn breaches_on(leg: Size, plane: Aircraft, run: Day) -> List<Breach> {
  (check_leg(plane, run, leg) else panic("the leg has a gap")).breaches
}

test "a leg fails if only its landing is out of balance" {
  expect breaches_on(2, jackalope(), mail_run()) == [:balance(:landing, :aft)]
  expect not passes(jackalope(), mail_run(), 2)
  expect passes(jackalope(), mail_run(), each(0, 1, 3))
}

test "takeoff and landing each have a weight limit of their own, which may be met exactly" {
  exact = Aircraft { ..jackalope(), max_takeoff: 3456, max_landing: 3414 }
  expect breaches_on(0, exact, mail_run()) == []
  expect breaches_on(0, Aircraft { ..exact, max_takeoff: 3455.9 }, mail_run())
    == [:weight(:takeoff)]
  expect breaches_on(0, Aircraft { ..exact, max_landing: 3413.9 }, mail_run())
    == [:weight(:landing)]
}

test "a compartment's limit covers all that's in it on that leg" {
  var run = mail_run()
  run.loads[4].compartment = sample.pod
  expect breaches_on(0, jackalope(), run) == [:compartment(sample.pod)]
  expect breaches_on(1, jackalope(), run) == []
  run.loads[4].weight = 60
  expect breaches_on(0, jackalope(), run) == []
}

test "everyone needs a seat" {
  var run = mail_run()
  run.loads[7].compartment = sample.front
  run.loads[7].pickup = sample.akiachak
  expect breaches_on(1, jackalope(), run) == [:seats(sample.front)]
  expect breaches_on(2, jackalope(), run) == []
}

test "the fuel has to fit in the tanks, and leave the reserve" {
  expect breaches_on(0, Aircraft { ..jackalope(), fuel_capacity: 65.9 }, mail_run()) == [:tanks]
  expect breaches_on(3, jackalope(), Day { ..mail_run(), reserve: 20 }) == []
  expect breaches_on(3, jackalope(), Day { ..mail_run(), reserve: 20.1 }) == [:reserve]
}

test "dry tanks fail even with no reserve" {
  var run = Day { ..mail_run(), reserve: 0 }
  run.burns[(sample.kalskag, sample.home)] = 36
  expect breaches_on(3, jackalope(), run) == [:reserve]
}

test "a strip limit judges the takeoff from its stop, and no landing" {
  var run = mail_run()
  run.stops[1].strip_limit = 3334
  run.stops[4].strip_limit = 0.1
  expect [0, 1, 3].all(leg => breaches_on(leg, jackalope(), run) == [])
  run.stops[1].strip_limit = 3333.9
  expect breaches_on(1, jackalope(), run) == [:weight(:takeoff)]
  expect breaches_on(0, jackalope(), run) == []
}

test "a strip limit doesn't raise the aircraft's" {
  var run = mail_run()
  run.stops[0].strip_limit = 4000
  expect breaches_on(0, Aircraft { ..jackalope(), max_takeoff: 3455.9 }, run) == [:weight(:takeoff)]
}
