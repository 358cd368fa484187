import ./sample { first_sheet }
import ./units { Pounds }

test "a leg that passes has no findings" { expect of_leg(first_sheet(), 0) == [] }

test "too much weight is given in pounds" {
  var heavy = first_sheet()
  heavy.day.loads[2].weight = 340.5
  expect of_leg(heavy, 0) == [
    "Takeoff is 6.5 lb over the limit of 3,600 lb.",
    "Takeoff is heavier than the top of the envelope.",
    "Landing is 64.5 lb over the limit of 3,500 lb.",
    "Belly pod: 90.5 lb over the limit of 250 lb.",
  ]
}

// At 2,706 lb the limit is 36.1475 in, and the balance point is 97,470 / 2,706 = 36.02 in.
test "a takeoff can be out of balance when its landing isn't" {
  var nose_heavy = first_sheet()
  nose_heavy.papers.empty_arm = 30
  expect of_leg(nose_heavy, 3) == ["Takeoff balances 0.13 in ahead of the forward limit."]
}

test "a leg's findings explain what's wrong with its fuel and its seats" {
  var odd = first_sheet()
  odd.day.stops[0].fuel = 90
  odd.day.loads[1].compartment = sample.pod
  odd.day.loads[2].weight = 10
  expect of_leg(odd, 0)
    == ["Belly pod: 1 person and 0 seats.", "The tanks hold 80 gal, not 90 gal."]
  expect of_leg(odd, 3)
    == ["The tanks hold 80 gal, not the 90 gal that this leg's fuel is left from."]
  odd.day.stops[0].fuel = 50
  expect of_leg(odd, 3) == ["Lands with 4 gal, under your reserve of 12 gal."]
  odd.day.stops[0].fuel = 40
  expect of_leg(odd, 3) == ["The tanks run dry, with 10 gal aboard and 16 gal to burn."]
}

test "an incomplete leg's findings ask for what's missing" {
  var unfinished = first_sheet()
  unfinished.day.stops[0].fuel = none
  unfinished.day.loads[2].weight = none
  expect of_leg(unfinished, 0)
    == ["Mail sacks: enter a weight.", "Enter the fuel aboard at takeoff."]
  expect of_leg(unfinished, 1) == ["Fill in the fuel for the earlier legs, since it carries over."]
}

test "a heavy takeoff is told the lower of its strip's limit and the aircraft's" {
  (limit, finding) = each(
    (Pounds(3300), "Takeoff is 34 lb over Akiachak's limit of 3,300 lb."),
    (Pounds(3320), "Takeoff is 14 lb over Akiachak's limit of 3,320 lb."),
    (Pounds(3330), "Takeoff is 14 lb over the limit of 3,320 lb."),
    (Pounds(4000), "Takeoff is 14 lb over the limit of 3,320 lb."),
  )
  var short = first_sheet()
  short.papers.max_takeoff = 3320
  short.day.stops[1].strip_limit = limit
  expect of_leg(short, 1) == [finding]
}

test "a strip with no name goes by its number, and isn't blamed for a heavy landing" {
  var short = first_sheet()
  short.papers.max_landing = 3400
  (short.day.stops[0].name, short.day.stops[0].strip_limit) = ("", 3300)
  expect of_leg(short, 0) == [
    "Takeoff is 156 lb over Stop 1's limit of 3,300 lb.",
    "Landing is 14 lb over the limit of 3,400 lb.",
  ]
}
