import ./helpers { jackalope }
import ./papers { CompartmentId }
import ./sample { front, mail_run, middle, pod }
import ./verdict { check_leg }

fn found(run: Day, leg: Size, plane: Aircraft = jackalope()) -> List<(Text, CompartmentId)> {
  mending(plane, run, leg).map(move => (move.load.name, move.to.id))
}

test "the sample's third leg has four moves" {
  expect found(mail_run(), 2)
    == [("Outboard", middle), ("Generator", middle), ("Teacher", front), ("Teacher", middle)]
}

test "a move that mends this leg but overloads an earlier one is left out" {
  var run = mail_run()
  to_pod = Move { load: run.loads[4], to: jackalope().stations[1] }
  expect passes(jackalope(), after(run, to_pod), 2)
  expect not found(run, 2).has(("Outboard", pod))
  run.loads[2].weight = 130
  expect found(run, 2).has(("Outboard", pod))
}

test "a leg that already fails is given no new fault, but doesn't hold up harmless moves" {
  too_heavy_at_first = Aircraft { ..jackalope(), max_takeoff: 3400 }
  expect found(mail_run(), 2, plane: too_heavy_at_first) == found(mail_run(), 2)
}

test "a move doesn't trade one broken limit for another on a leg that already fails" {
  var plane = jackalope()
  plane.stations[4].max_weight = 119
  moved = after(mail_run(), Move { load: mail_run().loads[4], to: plane.stations[1] })
  expect passes(plane, moved, 2)
  expect check_leg(plane, mail_run(), 0)?.breaches == [:compartment(sample.tail)]
  expect check_leg(plane, moved, 0)?.breaches == [:compartment(pod)]
  expect found(mail_run(), 2, plane: plane) == [("Outboard", middle)]
}

test "a load isn't moved while another leg that it rides can't be weighed" {
  var run = mail_run()
  run.loads[2].weight = none
  expect found(run, 2) == [("Teacher", front), ("Teacher", middle)]
}

test "freight goes in a row only if that has a weight limit, and a seat for its whole ride" {
  var run = mail_run(), plane = jackalope()
  run.loads[1].drop_off = sample.akiachak
  expect not found(run, 2).has(("Dry fish", front))
  plane.stations[0].max_weight = 600
  expect found(run, 2, plane: plane).has(("Dry fish", front))
  expect not found(run, 2, plane: plane).has(("Outboard", front))
}

test "a row that's short of seats on another leg takes freight only if it has some already" {
  var run = mail_run(), plane = jackalope()
  plane.stations[0].max_weight = 900
  run.loads[3].compartment = front
  expect found(run, 2, plane: plane).has(("Outboard", front))
  run.loads[3].kind = :passenger
  expect not found(run, 2, plane: plane).has(("Outboard", front))
}

test "no move mends a leg that's too heavy" {
  expect found(mail_run(), 0, plane: Aircraft { ..jackalope(), max_takeoff: 3400 }) == []
}

test "the pilot isn't asked to fly from the back" {
  var run = mail_run()
  run.loads.truncate(1)
  nose_heavy = Aircraft { ..jackalope(), empty_arm: 34 }
  expect passes(nose_heavy, after(run, Move { load: run.loads[0], to: nose_heavy.stations[3] }), 0)
  expect found(run, 0, plane: nose_heavy) == []
}
