// Suggestions for one leg, while another is heavier than the top of the envelope.
import test_tabs { BrowserTab, css, open_tab }
import ./page_helpers { choose_leg, enter, listed_ways, read_all, results }

with test_tabs

fn first_takeoff(tab: BrowserTab) -> Text {
  choose_leg(tab, 1)
  tab.texts(css(".legend dd"))[0]
}

test "no move takes a leg that's above the envelope behind the heaviest row's aft limit" {
  tab = open_tab("/")
  tab.type("Compartment of Generator", "Front seats")
  tab.type("Compartment of Mail sacks", "Middle row")
  enter(tab, "Weight of Mail sacks", "390")
  expect results(tab) == "Fails | Fails | Passes | Passes"
  expect first_takeoff(tab) == "3,656 lb at 46.45 in"
  expect tab.texts(css(".findings p")) == [
    "Takeoff is 56 lb over the limit of 3,600 lb.",
    "Takeoff is heavier than the top of the envelope.",
    "Landing is 114 lb over the limit of 3,500 lb.",
    "Landing is heavier than the top of the envelope.",
    "Front seats: 2 people and freight need 3 seats, and the row has 2.",
    "Middle row: 230 lb over the limit of 400 lb.",
  ]
  choose_leg(tab, 2)
  expect tab.is_visible("No single move works")
  expect listed_ways(tab) == "Leave Generator | Leave Health aide"
  expect read_all(tab, ".ways small") == "145 lb · leg 1 still fails | 165 lb · leg 1 still fails"
}

fn full_tanks_and_a_short_strip() -> BrowserTab {
  tab = open_tab("/")
  enter(tab, "Fuel at takeoff on leg 1", "80")
  enter(tab, "Strip limit at stop 3", "3100")
  tab
}

test "no way takes a leg that's above the envelope ahead of the heaviest row's forward limit" {
  tab = full_tanks_and_a_short_strip()
  enter(tab, "Weight of Mail sacks", "440")
  tab.type("Compartment of Groceries", "Front seats")
  choose_leg(tab, 3)
  expect listed_ways(tab)
    == "Take off from Bethel with 73.5 gal | Leave Dry fish | Leave Generator | Leave Teacher"
  tab.click("Leave behind Outboard")
  expect first_takeoff(tab) == "3,670 lb at 41.73 in"
}

test "no way takes a leg that's above the envelope further behind the heaviest row's aft limit" {
  tab = full_tanks_and_a_short_strip()
  enter(tab, "Weight of Health aide", "380")
  tab.type("Compartment of Mail sacks", "Tail locker")
  expect first_takeoff(tab) == "3,755 lb at 49.54 in"
  choose_leg(tab, 3)
  expect listed_ways(tab) == "Leave Dry fish | Leave Outboard | Leave Generator | Leave Teacher"
  enter(tab, "Fuel at takeoff on leg 1", "73.5")
  expect first_takeoff(tab) == "3,716 lb at 49.75 in"
}
