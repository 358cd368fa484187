import test_tabs { open_tab }
import ./page_helpers { enter, read_all, results }

with test_tabs

test "a printout counts a weight that she has typed, even if she hasn't left its field" {
  tab = open_tab("/")
  tab.type("Weight of Mail sacks", "400")
  tab.set_printing(true)
  expect results(tab) == "Fails | Passes | Fails | Passes"
}

test "what's typed in any kind of field is kept, however she leaves the page" {
  set_time_limit(120s)
  (screen, field) = each(
    ("The day", "Weight of Mail sacks"),
    ("The day", "Fuel burned on leg 2"),
    ("The day", "Reserve"),
    ("The day", "Name of stop 2"),
    ("Aircraft", "Max landing weight, lb"),
    ("Aircraft", "Limit of Belly pod"),
  )
  way = each("reload", "close", "hide")
  tab = open_tab("/")
  tab.click(screen)
  tab.type(field, "40.5")
  match way {
    "reload" => tab.reload()
    "close" => tab.close()
    else => tab.hide()
  }

  later = open_tab("/")
  later.click(screen)
  expect later.value(field) == "40.5"
}

test "the results follow a figure that she undoes or redoes in its field" {
  tab = open_tab("/")
  enter(tab, "Weight of Mail sacks", "400")
  tab.press("ctrl+z")
  expect tab.value("Weight of Mail sacks") == "190.0"
  expect read_all(tab, ".load:nth-child(3) .bar") == "190"
  tab.press("ctrl+shift+z")
  expect tab.value("Weight of Mail sacks") == "400"
  expect results(tab) == "Fails | Passes | Fails | Passes"
}

test "text that isn't a figure is left off a printout, and its correction counts" {
  tab = open_tab("/")
  enter(tab, "Weight of Mail sacks", "400 lb")
  tab.set_printing(true)
  expect tab.value("Weight of Mail sacks") == ""
  expect results(tab) == "Incomplete | Passes | Fails | Passes"
  tab.set_printing(false)

  tab.type("Weight of Mail sacks", "400")
  tab.set_printing(true)
  expect tab.is_visible("Weight of Mail sacks")
  expect results(tab) == "Fails | Passes | Fails | Passes"
  tab.set_printing(false)
  expect tab.is_focused("Weight of Mail sacks")
}

test "a figure that she enters again after Ctrl+Z counts" {
  set_time_limit(120s)
  (field, figure, undone, outcome) = each(
    ("Strip limit at stop 2", "3300", "", "Passes | Fails | Fails | Passes"),
    ("Weight of Groceries", "400", "240.0", "Fails | Passes | Fails | Passes"),
    ("Fuel burned on leg 4", "30", "16.0", "Passes | Passes | Fails | Fails"),
  )
  tab = open_tab("/")
  enter(tab, field, figure)
  tab.press("ctrl+z")
  expect tab.value(field) == undone and results(tab) == "Passes | Passes | Fails | Passes"
  enter(tab, field, figure)
  expect results(tab) == outcome
  tab.press("tab")
  expect tab.value(field) == figure and results(tab) == outcome
  tab.reload()
  expect results(tab) == outcome
}

test "so does one that she enters again after printing in the middle of an entry" {
  (field, figure, outcome) = each(
    ("Weight of Groceries", "400", "Fails | Passes | Fails | Passes"),
    ("Strip limit at stop 2", "3300", "Passes | Fails | Fails | Passes"),
  )
  tab = open_tab("/")
  enter(tab, field, figure)
  tab.type(field, "")
  tab.set_printing(true)
  tab.set_printing(false)
  expect results(tab) != outcome
  enter(tab, field, figure)
  expect results(tab) == outcome
}
