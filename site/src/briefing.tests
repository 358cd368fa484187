import test_tabs { css, open_tab }
import ./page_helpers { as_the_sample, choose_leg, enter, read_all }

with test_tabs

test "the page opens at the leg that fails, and says why" {
  tab = open_tab("/")
  expect read_all(tab, ".leg-tabs .verdict") == as_the_sample
  expect read_all(tab, ".findings > *")
    == "Leg 3 is out of limits | Landing balances 0.15 in behind the aft limit."
  expect read_all(tab, ".legend dd") == "3,055 lb at 48.62 in | 2,971 lb at 49.15 in"
  expect tab.attribute(css(".chart .marker.landing"), "transform")
    == "translate(275 101.2) scale(1)"
}

test "a leg that passes shows what it has to spare" {
  tab = open_tab("/")
  choose_leg(tab, 1)
  expect read_all(tab, ".margins dt")
    == "Under the takeoff limit by | Under the landing limit by | Inside the balance limits by | Fuel at landing"
  expect read_all(tab, ".margins dd") == "144 lb | 86 lb | 2.17 in | 59 gal"
  enter(tab, "Weight of Mail sacks", "400")
  expect tab.is_visible("Leg 1 is out of limits") and tab.count(css(".margins")) == 0
}

test "a result in the grid leads to its leg" {
  tab = open_tab("/")
  enter(tab, "Weight of Mail sacks", "")
  tab.click("Leg 1: Incomplete")
  expect read_all(tab, ".findings > *")
    == "Leg 1 can't be checked yet | Mail sacks: enter a weight."
  expect tab.count(css(".chart .marker")) == 0
}

test "a nose-heavy leg fails wherever its result is shown" {
  tab = open_tab("/")
  tab.click("Aircraft")
  enter(tab, "Empty arm, in", "30")
  tab.click("The day")
  tab.click("Leg 4: Fails")
  expect read_all(tab, ".leg-tabs .verdict") == "Passes | Passes | Passes | Fails"
  expect read_all(tab, ".findings > *")
    == "Leg 4 is out of limits | Takeoff balances 0.13 in ahead of the forward limit."
  expect read_all(tab, ".phase span.out") == "36.02"
  expect tab.count(css(".nose-heavy")) == 1
}

test "a leg with more people in a row than it has seats fails wherever its result is shown" {
  tab = open_tab("/")
  tab.type("Compartment of Teacher", "Front seats")
  tab.type("Pickup of Teacher", "2 Akiachak")
  tab.click("Leg 2: Fails")
  expect read_all(tab, ".leg-tabs .verdict") == "Passes | Fails | Passes | Passes"
  expect read_all(tab, ".findings > *")
    == "Leg 2 is out of limits | Front seats: 3 people and 2 seats."
  expect read_all(tab, ".compartment > .out") == "495 lb"
}
