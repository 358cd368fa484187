import ./helpers { jackalope }
import ./sample { mail_run }

fn weighed_legs(run: Day) -> List<Size> {
  run.legs().filter(leg => weigh(jackalope(), run, leg) is not none)
}

test "the sample's totals match those worked out by hand" {
  (leg, phase, pounds, pound_inches) = each(
    (0, Phase.takeoff, 3456, 161_125),
    (0, Phase.landing, 3414, 159_865),
    (1, Phase.takeoff, 3334, 155_545),
    (1, Phase.landing, 3280, 153_925),
    (2, Phase.takeoff, 3055, 148_540),
    (2, Phase.landing, 2971, 146_020),
    (3, Phase.takeoff, 2706, 115_920),
    (3, Phase.landing, 2610, 113_040),
  )
  weighed = weigh(jackalope(), mail_run(), leg) else panic("the sample has no gaps")
  expect weighed.mass(phase) == Mass { weight: pounds * 10, moment: pound_inches * 1000 }
}

test "a missing weight holds up just the legs that its load rides" {
  var run = mail_run()
  run.loads[3].weight = none
  expect weighed_legs(run) == [2, 3]
  expect gaps(jackalope(), run, 1) == [:weight(run.loads[3])]
}

test "a compartment that the aircraft doesn't have holds up just the legs that its load rides" {
  var plane = jackalope()
  plane.stations.retain(station => station.id != sample.tail)
  expect gaps(plane, mail_run(), 2) == [:compartment(mail_run().loads[4])]
  expect gaps(plane, mail_run(), 3) == []
}

test "a load with no route holds up every leg" {
  var run = mail_run()
  run.loads[2].drop_off = none
  expect weighed_legs(run) == []
}

test "a leg isn't weighed without a pilot" {
  var run = mail_run()
  run.loads[0].drop_off = sample.kalskag
  expect weighed_legs(run) == [0, 1, 2]
  expect gaps(jackalope(), run, 3) == [:pilot]
}

test "a load that's left behind weighs nothing, and its blanks hold up no leg" {
  var run = mail_run()
  run.loads[4] = Load { id: run.loads[4].id, kind: :freight, is_left_behind: true }
  expect weighed_legs(run) == [0, 1, 2, 3]
  expect weigh(jackalope(), run, 0)?.takeoff.weight == 33_360
}
