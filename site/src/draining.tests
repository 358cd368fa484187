import test_tabs { BrowserTab, css, open_tab }
import ./page_helpers { all_pass, choose_leg, enter, ground_work, read_all, results }

with test_tabs

// She lands at Akiachak with 59 gal.
fn refueling_at_a_short_strip(limit: Str) -> BrowserTab {
  tab = open_tab("/")
  tab.type("Compartment of Teacher", "Front seats")
  tab.click("Refuel before leg 2")
  enter(tab, "Fuel at takeoff on leg 2", "62")
  enter(tab, "Strip limit at stop 2", limit)
  choose_leg(tab, 2)
  tab
}

test "a way says that she must drain fuel, and so do its notice, its leg and the printout" {
  set_time_limit(120s)
  drain = "Drain 5.7 gal at Akiachak before takeoff."
  tab = refueling_at_a_short_strip("3300")
  expect tab.texts(css(".ways strong")).first() == "Take off from Akiachak with 53.3 gal"
  expect tab.texts(css(".ways small")).first() == "8.7 gal less · drain 5.7 gal"
  tab.click("Set fuel: Take off from Akiachak with 53.3 gal")
  expect tab.is_visible("Set the fuel at Akiachak to 53.3 gal. Drain 5.7 gal there.")
  expect results(tab) == all_pass
  for leg in 1..=4 {
    choose_leg(tab, leg)
    expect tab.has_text(css(".report"), if leg == 2 { drain } else { "Drain" }) == (leg == 2)
  }

  tab.set_printing(true)
  lines = tab.texts(css("ul.print-only li"))
  expect lines[1].ends_with(drain) and lines.count(line => line.contains("Drain")) == 1
}

test "taking off with what she landed with needs no draining, but a tenth less does" {
  set_time_limit(120s)
  drain = "Drain 0.1 gal at Akiachak before takeoff."
  tab = refueling_at_a_short_strip("3334")
  expect tab.texts(css(".ways small")).first() == "3 gal less"
  tab.click("Set fuel: Take off from Akiachak with 59 gal")
  expect tab.is_visible("Set the fuel at Akiachak to 59 gal.")
  expect not tab.screen().lower_ascii().contains("drain")
  enter(tab, "Fuel at takeoff on leg 2", "58.9")
  expect results(tab) == all_pass and tab.is_visible(drain)
  enter(tab, "Fuel burned on leg 1", "")
  expect results(tab) == "Incomplete | Passes | Passes | Passes"
  expect not tab.screen().lower_ascii().contains("drain")
}

test "draining comes before any word on other legs, and names the stop where it's done" {
  set_time_limit(120s)
  tab = refueling_at_a_short_strip("3300")
  enter(tab, "Strip limit at stop 3", "3010")
  choose_leg(tab, 3)
  expect tab.texts(css(".ways small")).first() == "10.5 gal less · drain 7.5 gal · also mends leg 2"
  tab.click("Set fuel: Take off from Akiachak with 51.5 gal")
  expect tab.is_visible("Set the fuel at Akiachak to 51.5 gal. Drain 7.5 gal there.")
  expect read_all(tab, ".findings p") == "Both its takeoff and its landing pass."
}

test "the grid and the cards say what to drain or add, and a leg's report only what to drain" {
  set_time_limit(120s)
  tab = open_tab("/")
  for (leg, gallons) in [(3, "45.5"), (4, "40")] {
    tab.click("Refuel before leg {leg}")
    enter(tab, "Fuel at takeoff on leg {leg}", gallons)
  }

  expect read_all(tab, ".refueling label") == "Refuel | Drain 4.5 gal | Add 8.5 gal"
  expect read_all(tab, ".refueling .warning") == "Drain 4.5 gal"
  expect ground_work(tab, 3).ends_with("Fuel | Drain 4.5 gal")
  expect ground_work(tab, 4).ends_with("Fuel | Add 8.5 gal")
  choose_leg(tab, 3)
  expect read_all(tab, ".findings p")
    == "Drain 4.5 gal at Tuluksak before takeoff. | Landing balances 0.33 in behind the aft limit."
  choose_leg(tab, 4)
  expect read_all(tab, ".findings p") == "Both its takeoff and its landing pass."
  enter(tab, "Fuel at takeoff on leg 4", "31.5")
  expect read_all(tab, ".refueling label") == "Refuel | Drain 4.5 gal | Refuel"
  expect ground_work(tab, 4) == "Off | Outboard Tail locker | Generator Rear row"
}
