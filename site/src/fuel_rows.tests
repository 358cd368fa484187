import test_tabs { css, open_tab }
import ./page_helpers { all_incomplete, all_pass, enter, read_all, results }

with test_tabs

test "the fuel runs down through the day" {
  tab = open_tab("/")
  expect read_all(tab, ".fuel-aboard .landing") == "59 | 50 | 36 | 20"
  expect read_all(tab, ".fuel-weight .phase") == "396 | 354 | 354 | 300 | 300 | 216 | 216 | 120"
}

test "refueling asks for a figure, and says how much to add or drain" {
  tab = open_tab("/")
  tab.click("Refuel before leg 3")
  expect results(tab) == "Passes | Passes | Incomplete | Incomplete"
  enter(tab, "Fuel at takeoff on leg 3", "70")
  expect tab.is_visible("Add 20 gal")
  expect read_all(tab, ".total-weight .landing") == "3,414 | 3,280 | 3,091 | 2,730"
  expect results(tab) == all_pass
  enter(tab, "Fuel at takeoff on leg 3", "45.5")
  expect tab.is_visible("Drain 4.5 gal")
  tab.click("Refuel before leg 3")
  expect read_all(tab, ".fuel-aboard .landing") == "59 | 50 | 36 | 20"
}

test "a blank burn holds up its leg, and those that its fuel carries over to" {
  tab = open_tab("/")
  enter(tab, "Fuel burned on leg 2", "")
  expect results(tab) == "Passes | Incomplete | Incomplete | Incomplete"
}

test "landing with less than the reserve fails" {
  tab = open_tab("/")
  enter(tab, "Reserve", "25")
  expect results(tab) == "Passes | Passes | Fails | Fails"
  expect read_all(tab, ".fuel-aboard .out") == "20"
}

test "a tenth of a gallon counts, in the tanks, a burn and the reserve" {
  tab = open_tab("/")
  enter(tab, "Fuel at takeoff on leg 1", "66.7")
  enter(tab, "Fuel burned on leg 2", "9.3")
  enter(tab, "Reserve", "20.5")
  expect read_all(tab, ".fuel-aboard .landing") == "59.7 | 50.4 | 36.4 | 20.4"
  expect results(tab) == "Passes | Passes | Fails | Fails"
}

test "no leg passes on fuel that's left over from more than the tanks hold" {
  tab = open_tab("/")
  tab.click("Move Teacher to Front seats")
  enter(tab, "Fuel burned on leg 4", "44")
  enter(tab, "Fuel at takeoff on leg 1", "80")
  expect results(tab) == "Passes | Passes | Passes | Fails"
  enter(tab, "Fuel at takeoff on leg 1", "86")
  expect results(tab) == "Fails | Fails | Fails | Fails"
  tab.click("Refuel before leg 4")
  enter(tab, "Fuel at takeoff on leg 4", "60")
  expect results(tab) == "Fails | Fails | Fails | Passes"
}

test "a blank reserve is marked, and holds up every leg, even after a reload" {
  tab = open_tab("/")
  enter(tab, "Reserve", "")
  tab.reload()
  expect results(tab) == all_incomplete
  expect tab.name_of(css(".missing")) == "Reserve"
  expect read_all(tab, ".findings p") == "Enter your fuel reserve."
}

test "a burn of 0 is turned down" {
  tab = open_tab("/")
  enter(tab, "Fuel burned on leg 3", "0")
  expect results(tab) == "Passes | Passes | Incomplete | Incomplete"
  expect tab.value("Fuel burned on leg 3") == ""
  expect tab.has_text(css("[data-kind]"), "“Fuel burned on leg 3” takes a number from 0.1 to")
}
