import test_tabs { BrowserTab, css, open_tab }
import ./page_helpers { enter, read_all, remove_each, results }

with test_tabs

fn open_papers() -> BrowserTab {
  tab = open_tab("/")
  tab.click("Aircraft")
  tab
}

fn results_now(tab: BrowserTab) -> Text {
  tab.click("The day")
  results(tab)
}

test "a changed limit changes the results, and the sample stays fictional" {
  tab = open_papers()
  enter(tab, "Aft limit in row 2", "50")
  enter(tab, "Max landing weight, lb", "3400")
  enter(tab, "Type and tail number", "Cessna 206")
  expect results_now(tab) == "Fails | Passes | Passes | Passes"
  expect tab.is_visible("Fictional aircraft · not for flight")
}

test "her own aircraft starts with none of the sample's figures" {
  tab = open_papers()
  tab.click("Enter my own aircraft")
  expect not tab.is_visible("Fictional aircraft · not for flight")
  expect tab.count(css(".missing")) == 7 + 5 * 2 + 2 * 3
  expect tab.value("Limit of Belly pod") == ""
  expect results_now(tab) == "Incomplete | Incomplete | Incomplete | Incomplete"
}

// At the first takeoff, 1,800 × 10 + 442.2 × 20 + 315 × -5 + 240 × 40 = 34,869, over 2,797.2 lb.
test "her own figures are the ones that count" {
  tab = open_tab("/")
  remove_each(tab, ["Mail sacks", "Outboard", "Generator", "Dry fish", "Teacher"])

  tab.click("Aircraft")
  tab.click("Enter my own aircraft")
  remove_each(tab, ["Belly pod", "Rear row", "Tail locker"])
  for (field, figure) in own_figures { enter(tab, field, figure) }
  expect tab.has_text(css(".standing"), "Every figure is in.")
  expect results_now(tab) == "Incomplete | Incomplete | Incomplete | Incomplete"
  enter(tab, "Weight of Pilot", "150")
  expect results(tab) == "Fails | Passes | Passes | Passes"
  expect read_all(tab, ".total-weight .takeoff") == "2,797.2 | 2,750.3 | 2,285 | 2,191.2"
  expect tab.texts(css(".balance-point .takeoff")).first() == "12.47"
}

const own_figures: List<(Text, Text)> = [
  ("Empty weight, lb", "1,800"), ("Empty arm, in", "10"),
  ("Max takeoff weight, lb", "2790"), ("Max landing weight, lb", "2750"),
  ("Usable fuel, gal", "70"), ("Fuel weight, lb a gallon", "6.7"), ("Fuel arm, in", "20"),
  ("Arm of Front seats", "-5"), ("Seats in Front seats", "2"),
  ("Arm of Middle row", "40"), ("Seats in Middle row", "0"), ("Limit of Middle row", "300"),
  ("Weight in row 1", "2800"), ("Forward limit in row 1", "11"), ("Aft limit in row 1", "20"),
  ("Weight in row 2", "2300"), ("Forward limit in row 2", "9"), ("Aft limit in row 2", "20"),
]

test "a new row or compartment holds everything up until it's filled in" {
  tab = open_papers()
  tab.click(each("Add row", "Add compartment"))
  expect results_now(tab) == "Incomplete | Incomplete | Incomplete | Incomplete"
  tab.click("Finish the aircraft")
  expect tab.is_visible("Weights and fuel")
}

test "limits that contradict themselves draw no envelope" {
  tab = open_papers()
  expect tab.count(css(".envelope")) == 1
  enter(tab, "Weight in row 2", "2400")
  expect tab.count(css(".envelope")) == 0
}

test "the loads in a removed compartment wait for another, and don't fall into a new one" {
  tab = open_papers()
  tab.click("Remove Tail locker")
  tab.click("Add compartment")
  enter(tab, "Arm of Compartment 5", "60")
  enter(tab, "Seats in Compartment 5", "1")
  expect results_now(tab) == "Incomplete | Incomplete | Incomplete | Passes"
  expect tab.is_visible("Outboard: choose a compartment.")
}
