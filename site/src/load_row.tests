import test_tabs { css, open_tab, wait }
import ./page_helpers { all_incomplete, as_the_sample, enter, listed_moves, read_all, results }

with test_tabs

test "a new load holds up its legs until it's weighed and stowed, and then counts on them" {
  tab = open_tab("/")
  tab.click("Add freight")
  expect tab.is_focused("Name of Unnamed freight")
  expect results(tab) == all_incomplete
  enter(tab, "Name of Unnamed freight", "Dog food")
  tab.type("Pickup of Dog food", "2 Akiachak")
  tab.type("Drop-off of Dog food", "3 Tuluksak")
  expect results(tab) == "Passes | Incomplete | Fails | Passes"
  enter(tab, "Weight of Dog food", "40.5")
  expect results(tab) == "Passes | Incomplete | Fails | Passes"
  tab.type("Compartment of Dog food", "Belly pod")
  expect results(tab) == as_the_sample
  expect read_all(tab, ".total-weight .phase")
    == "3,456 | 3,414 | 3,374.5 | 3,320.5 | 3,055 | 2,971 | 2,706 | 2,610"
}

test "a new passenger needs a seat, and new freight in a hold doesn't" {
  (kind, outcome) = each(("passenger", "Fails"), ("freight", "Passes"))
  tab = open_tab("/")
  tab.click("Add {kind}")
  enter(tab, "Weight of Unnamed {kind}", "40")
  tab.type("Compartment of Unnamed {kind}", "Belly pod")
  expect results(tab) == "{outcome} | {outcome} | Fails | {outcome}"
}

test "clearing a weight takes away its legs' passes and totals" {
  tab = open_tab("/")
  enter(tab, "Weight of Groceries", "")
  expect results(tab) == "Incomplete | Incomplete | Fails | Passes"
  expect read_all(tab, ".total-weight .takeoff") == "? | ? | 3,055 | 2,706"
}

test "what isn't a weight is turned down, and leaves the weight missing" {
  set_time_limit(120s)
  tab = open_tab("/")
  tab.type("Weight of Groceries", each("-5", "0", "heavy", "100000", "40.55", "0.04"))
  tab.press("tab")
  expect tab.value("Weight of Groceries") == ""
  expect read_all(tab, ".total-weight .takeoff") == "? | ? | 3,055 | 2,706"
}

test "no leg passes on a weight that she has typed over, unless she undoes that" {
  set_time_limit(120s)
  tab = open_tab("/")
  enter(tab, "Weight of Groceries", each("400 lb", "0", "12,5"))
  expect results(tab) == "Incomplete | Incomplete | Fails | Passes"
  expect listed_moves(tab) == "Teacher to Front seats | Teacher to Middle row"
  if each("reload", "undo") == "reload" {
    tab.reload()
    expect results(tab) == "Incomplete | Incomplete | Fails | Passes"
  } else {
    tab.click("Undo")
    expect tab.value("Weight of Groceries") == "240.0"
    expect results(tab) == as_the_sample
  }
}

test "a drop-off before the pickup is pointed out, and nothing passes meanwhile" {
  tab = open_tab("/")
  tab.type("Drop-off of Teacher", "1 Bethel")
  expect tab.is_visible("Choose a pickup, and a drop-off that comes after it.")
  expect results(tab) == all_incomplete
}

test "a load can be removed, but the pilot stays aboard" {
  tab = open_tab("/")
  tab.click("Remove Outboard")
  expect read_all(tab, ".total-weight .takeoff") == "3,336 | 3,214 | 2,935 | 2,706"
  expect not tab.is_visible("Remove Pilot") and tab.is_disabled("Drop-off of Pilot")
}

test "a row stays where it is while it's edited" {
  tab = open_tab("/")
  tab.click(css("th", text: "Pounds"))
  enter(tab, "Weight of Mail sacks", "1")
  expect tab.texts(css(".load:nth-child(3) .ride")) == ["1", "", "", ""]
}

test "a double click removes only one load" {
  tab = open_tab("/")
  tab.resize(1366, 850)
  tab.point_at("Remove Mail sacks", 9.0, 9.0)
  for _ in 0..2 {
    tab.pointer_down()
    tab.pointer_up()
    wait(100ms)
  }

  expect tab.count(css(".load")) == 7
}
