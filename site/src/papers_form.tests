import test_tabs { BrowserTab, css, open_tab }
import ./page_helpers { all_incomplete, enter, read_all, remove_each, results, saved_sheet }
import ./papers { LimitRow }
import ./sample

with test_tabs

fn open_papers() -> BrowserTab {
  tab = open_tab("/")
  tab.click("Aircraft")
  tab
}

fn results_now(tab: BrowserTab) -> Text {
  tab.click("The day")
  results(tab)
}

test "a changed limit changes the results, and the sample stays fictional" {
  tab = open_papers()
  enter(tab, "Aft limit in row 2", "50")
  enter(tab, "Max landing weight, lb", "3400")
  enter(tab, "Type and tail number", "Cessna 206")
  expect results_now(tab) == "Fails | Passes | Passes | Passes"
  expect tab.is_visible("Fictional aircraft · not for flight")
}

test "her own aircraft starts with none of the sample's figures" {
  tab = open_papers()
  tab.click("Enter my own aircraft")
  expect not tab.is_visible("Fictional aircraft · not for flight")
  expect tab.count(css(".missing")) == 7 + 5 * 2 + 2 * 3
  expect tab.value("Limit of Belly pod") == ""
  expect results_now(tab) == "Incomplete"
}

test "her own aircraft starts a blank day, as she's warned, and one Undo brings the sample back" {
  tab = open_papers()
  expect tab.has_text(css(".standing"), "clears the day")
  tab.click("Enter my own aircraft")
  expect results_now(tab) == "Incomplete" and tab.count(css(".load")) == 1
  expect read_all(tab, ".leg-name") == "Stop 1 → Stop 2"
  expect read_all(tab, ".stop dd") == "Pilot Front seats | Pilot Front seats"
  for field in ["Weight of Pilot", "Fuel at takeoff on leg 1", "Fuel burned on leg 1", "Reserve"] {
    expect tab.value(field) == ""
  }

  tab.click("Undo")
  expect saved_sheet(tab) == sample.first_sheet()
  expect tab.is_visible("Fictional aircraft · not for flight")
  expect tab.count(css(".stop")) == 5 and tab.count(css(".load")) == 8
}

// At the first takeoff, 1,800 × 10 + 442.2 × 20 + 315 × -5 + 240 × 40 = 34,869, over 2,797.2 lb.
test "her own figures are the ones that count" {
  set_time_limit(120s)
  tab = open_papers()
  tab.click("Enter my own aircraft")
  remove_each(tab, ["Belly pod", "Rear row", "Tail locker"])
  for (field, figure) in own_figures { enter(tab, field, figure) }
  expect tab.has_text(css(".standing"), "Every figure is in.")

  tab.click("The day")
  for _ in 0..3 { tab.click("Add stop") }
  for at, burn in [7, 9, 14, 16] { enter(tab, "Fuel burned on leg {at + 1}", "{burn}") }
  enter(tab, "Fuel at takeoff on leg 1", "66")
  enter(tab, "Reserve", "12")
  for (kind, weight, place) in [
    ("passenger", "165", "Front seats"), ("freight", "240", "Middle row"),
  ] {
    tab.click("Add {kind}")
    enter(tab, "Weight of Unnamed {kind}", weight)
    tab.type("Compartment of Unnamed {kind}", place)
    tab.type("Drop-off of Unnamed {kind}", "3 Stop 3")
  }

  expect results(tab) == all_incomplete
  enter(tab, "Weight of Pilot", "150")
  expect results(tab) == "Fails | Passes | Passes | Passes"
  expect read_all(tab, ".total-weight .takeoff") == "2,797.2 | 2,750.3 | 2,285 | 2,191.2"
  expect tab.texts(css(".balance-point .takeoff")).first() == "12.47"
}

const own_figures: List<(Text, Text)> = [
  ("Empty weight, lb", "1,800"), ("Empty arm, in", "10"),
  ("Max takeoff weight, lb", "2790"), ("Max landing weight, lb", "2750"),
  ("Usable fuel, gal", "70"), ("Fuel weight, lb a gallon", "6.7"), ("Fuel arm, in", "20"),
  ("Arm of Front seats", "-5"), ("Seats in Front seats", "2"),
  ("Arm of Middle row", "40"), ("Seats in Middle row", "0"), ("Limit of Middle row", "300"),
  ("Weight in row 1", "2800"), ("Forward limit in row 1", "11"), ("Aft limit in row 1", "20"),
  ("Weight in row 2", "2300"), ("Forward limit in row 2", "9"), ("Aft limit in row 2", "20"),
]

const changed_figures: List<(Text, Text)> = [
  ("Empty weight, lb", "901.1"), ("Empty arm, in", "38.02"),
  ("Max takeoff weight, lb", "903.3"), ("Max landing weight, lb", "902.4"),
  ("Usable fuel, gal", "75.5"), ("Fuel weight, lb a gallon", "6.76"), ("Fuel arm, in", "-3.07"),
  ("Arm of Rear row", "101.08"), ("Seats in Rear row", "3"), ("Limit of Rear row", "324.9"),
  ("Weight in row 2", "910.1"), ("Forward limit in row 2", "36.11"),
  ("Aft limit in row 2", "48.12"),
]

test "each field saves its own figure, to the last digit, and shows it again" {
  tab = open_papers()
  for (field, figure) in changed_figures { enter(tab, field, figure) }

  var wanted = sample.first_sheet()
  edit typed = wanted.papers
  (typed.empty_weight, typed.empty_arm) = (901.1, 38.02)
  (typed.max_takeoff, typed.max_landing) = (903.3, 902.4)
  (typed.fuel_capacity, typed.fuel_density, typed.fuel_arm) = (75.5, 6.76, -3.07)
  edit rear = typed.compartments[3]
  (rear.arm, rear.seats, rear.max_weight) = (101.08, 3, 324.9)
  typed.limit_rows[1] = LimitRow { id: 2, weight: 910.1, forward: 36.11, aft: 48.12 }
  expect saved_sheet(tab) == wanted

  tab.reload()
  tab.click("Aircraft")
  for (field, figure) in changed_figures { expect tab.value(field) == figure }
}

test "a new row or compartment holds everything up until it's filled in" {
  tab = open_papers()
  tab.click(each("Add row", "Add compartment"))
  expect results_now(tab) == all_incomplete
  tab.click("Finish the aircraft")
  expect tab.is_visible("Weights and fuel")
}

test "removing a row of limits leaves the others" {
  tab = open_papers()
  tab.click("Remove row 2")
  rows = sample.jackalope.limit_rows
  expect saved_sheet(tab)?.papers.limit_rows == [rows[0], rows[2]]
}

test "limits that contradict themselves draw no envelope" {
  tab = open_papers()
  expect tab.count(css(".envelope")) == 1
  enter(tab, "Weight in row 2", "2400")
  expect tab.count(css(".envelope")) == 0
}

test "the loads in a removed compartment wait for another, and don't fall into a new one" {
  tab = open_papers()
  tab.click("Remove Tail locker")
  tab.click("Add compartment")
  enter(tab, "Arm of Compartment 5", "60")
  enter(tab, "Seats in Compartment 5", "1")
  expect results_now(tab) == "Incomplete | Incomplete | Incomplete | Passes"
  expect tab.is_visible("Outboard: choose a compartment.")
}

test "each of the aircraft's figures is under its label, as its name is" {
  tab = open_papers()
  tab.resize(each(1366, 390), 850)
  name = tab.bounding_box("Type and tail number")
  for field in tab.bounding_boxes(css(".figures input")) {
    expect (field.width - name.width).abs() < 1.0 and field.height == name.height
  }
}
