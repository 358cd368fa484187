import ./sample { akiachak, bethel, home, kalskag, mail_run }

fn legs_ridden(pickup: StopId?, drop_off: StopId?) -> List<Size> {
  load = Load { id: LoadId(99), kind: :freight, pickup, drop_off }
  mail_run().legs().filter(leg => mail_run().carries(load, leg))
}

test "a load rides from its pickup to its drop-off, and no further" {
  expect legs_ridden(bethel, akiachak) == [0]
  expect legs_ridden(akiachak, kalskag) == [1, 2]
}

test "two visits to one village are different stops" {
  expect legs_ridden(bethel, home) == [0, 1, 2, 3]
  expect legs_ridden(kalskag, home) == [3]
}

test "a load with no way from its pickup to its drop-off rides no leg" {
  expect legs_ridden(kalskag, akiachak) == []
  expect legs_ridden(kalskag, kalskag) == []
  expect legs_ridden(none, home) == []
  expect legs_ridden(bethel, StopId(77)) == []
}

test "a load that's left behind rides no leg" {
  var run = mail_run()
  run.loads[4].is_left_behind = true
  expect not run.legs().any(leg => run.carries(run.loads[4], leg))
  expect run.aboard(2).map(load => load.name) == ["Pilot", "Generator", "Dry fish", "Teacher"]
}
