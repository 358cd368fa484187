import test_tabs { BrowserTab, css, open_tab }
import ./page_helpers {
  as_the_sample, choose_leg, enter, ground_work, open_sheet, read_all, remove_each, results,
  saved_sheet,
}
import ./sample

with test_tabs

fn lift_second_stop_past_third(tab: BrowserTab) {
  tab.press_in(css(".stops > li:nth-child(2) > button"), "space")
  tab.press("right")
}

test "a stop lists what comes off and what goes on" {
  tab = open_tab("/")
  tab.click("Refuel before leg 3")
  enter(tab, "Fuel at takeoff on leg 3", "60")
  expect ground_work(tab, 3)
    == "Off | Health aide Front seats | Groceries Middle row | On | Teacher Rear row | Fuel | Add 10 gal"
}

test "the word Leave stands clear of the bar beside it" {
  tab = open_tab("/")
  tab.click("Leave behind Generator")
  word = tab.bounding_box(css(".stop dt", text: "Leave"))
  expect tab.bounding_box(css(".stop .stays")).x - (word.x + word.width) >= 6.0
}

test "the pilot flies on to a new last stop, and the loads don't" {
  tab = open_tab("/")
  tab.click("Add stop")
  expect tab.is_focused("Name of stop 6")
  expect results(tab) == "Passes | Passes | Fails | Passes | Incomplete"
  enter(tab, "Fuel burned on leg 5", "5")
  expect read_all(tab, ".total-weight .takeoff") == "3,456 | 3,334 | 3,055 | 2,706 | 2,320"
}

test "removing a stop leaves its loads to be routed again, and asks for the new leg's burn" {
  tab = open_tab("/")
  tab.click("Remove stop 2")
  expect tab.count(css(".unrouted")) == 2
  expect results(tab) == "Incomplete | Incomplete | Incomplete"
  expect tab.value("Fuel burned on leg 1") == ""
  expect tab.value("Fuel burned on leg 2") == "14.0"

  var loads = sample.mail_run().loads
  (loads[2].drop_off, loads[6].pickup) = (none, none)
  expect saved_sheet(tab)?.day.loads == loads
}

test "a new stop inherits nothing from one that was removed" {
  tab = open_tab("/")
  choose_leg(tab, 4)
  tab.click("Remove stop 5")
  expect tab.is_visible("Leg 3 can't be checked yet")
  tab.click("Add stop")
  expect tab.value("Fuel burned on leg 4") == "" and tab.count(css(".unrouted")) == 2
}

test "a new stop doesn't take a burn that a saved sheet had for no stop" {
  var stray = sample.first_sheet()
  stray.day.burns[(sample.home, StopId(6))] = 1
  tab = open_sheet(stray)
  tab.click("Add stop")
  expect results(tab) == "Passes | Passes | Fails | Passes | Incomplete"
}

test "when stops change places, loads follow their stops and the changed legs need new burns" {
  tab = open_tab("/")
  lift_second_stop_past_third(tab)
  tab.press("space")
  expect read_all(tab, "th.takeoff small") == "Bethel | Tuluksak | Akiachak | Kalskag"
  expect tab.texts(css(".load:nth-child(3) .ride")) == ["190", "190", "", ""]
  expect [1, 2, 3, 4].map(leg => tab.value("Fuel burned on leg {leg}")) == ["", "", "", "16.0"]
}

test "a stop's drag that's given up changes nothing" {
  tab = open_tab("/")
  lift_second_stop_past_third(tab)
  tab.press("escape")
  expect results(tab) == as_the_sample
}

test "the last two stops can't be removed" {
  tab = open_tab("/")
  remove_each(tab, ["stop 1", "stop 1", "stop 1"])
  expect tab.is_disabled("Remove stop 1") and tab.is_disabled("Remove stop 2")
}

test "a refueling that she took back doesn't count when its stop becomes the first" {
  tab = open_tab("/")
  tab.click("Refuel before leg 2")
  enter(tab, "Fuel at takeoff on leg 2", "75")
  tab.click("Refuel before leg 2")
  remove_each(tab, ["Health aide", "Mail sacks", "Groceries", "Outboard", "Generator", "stop 1"])
  expect results(tab) == "Incomplete | Incomplete | Incomplete"
}
