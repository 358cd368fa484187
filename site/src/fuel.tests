import ./sample { akiachak, bethel, mail_run }

test "fuel carries over from leg to leg" {
  expect on_leg(mail_run(), 0) == Fuel { filled: 66, takeoff: 66, burn: 7 }
  expect on_leg(mail_run(), 3) == Fuel { filled: 66, takeoff: 36, burn: 16 }
}

test "a stop's own figure counts only if she refuels there" {
  var run = mail_run()
  run.stops[2].fuel = 70
  expect at_takeoff(run, 2) == 50
  run.stops[2].refuels = true
  expect at_takeoff(run, 3) == 56
  expect change_before(run, 2) == :add(20)
  run.stops[2].fuel = 45
  expect change_before(run, 2) == :drain(5)
  run.stops[2].fuel = 50
  expect change_before(run, 2) is none
}

test "a missing burn leaves the fuel unknown until she next refuels" {
  var run = mail_run()
  _ = run.burns.swap_remove((bethel, akiachak))
  run.stops[3].refuels = true
  run.stops[3].fuel = 40
  expect on_leg(run, each(0, 1, 2)) is none
  expect on_leg(run, 3) == Fuel { filled: 40, takeoff: 40, burn: 16 }
}

expect Fuel { filled: 10, takeoff: 10, burn: 12 }.landing() == 0
expect weight(10.1, 6.71) == 678
