import test_tabs { BrowserTab, css, open_tab }
import ./page_helpers { enter, results, saved_sheet }
import ./sample

with test_tabs

const strip = "Strip limit at stop 2"
const groceries = "Weight of Groceries"

fn figure(tab: BrowserTab, field: Str) -> F64? { tab.value(field).to_float() }

test "Ctrl+Z after Add stop removes the stop, and Ctrl+Shift+Z brings it back" {
  tab = open_tab("/")
  enter(tab, strip, "3300")
  tab.click("Add stop")
  tab.press("ctrl+z")
  expect tab.count(css(".stop")) == 5 and figure(tab, strip) == 3300.0
  expect results(tab) == "Passes | Fails | Fails | Passes"
  tab.press("ctrl+shift+z")
  expect tab.count(css(".stop")) == 6 and figure(tab, strip) == 3300.0
}

test "after Add freight, it removes the row" {
  tab = open_tab("/")
  enter(tab, groceries, "400")
  tab.click("Add freight")
  tab.press("ctrl+z")
  expect tab.count(css(".load")) == 8 and figure(tab, groceries) == 400.0
}

test "after New day, it brings back the day" {
  tab = open_tab("/")
  enter(tab, "Weight of Pilot", "190")
  tab.click("New day")
  tab.click("Clear the day")
  tab.press("ctrl+z")
  expect tab.count(css(".load")) == 8 and figure(tab, "Weight of Pilot") == 190.0
}

test "after Enter my own aircraft, it brings back the Jackalope and its day" {
  tab = open_tab("/")
  tab.click("Aircraft")
  enter(tab, "Empty weight, lb", "2100")
  tab.click("Enter my own aircraft")
  tab.press("ctrl+z")
  expect tab.value("Type and tail number") == "Jackalope J-6"
  expect figure(tab, "Empty weight, lb") == 2100.0 and saved_sheet(tab)?.day == sample.mail_run()
}

test "after a slip, it brings back that figure, and then the one before" {
  tab = open_tab("/")
  enter(tab, groceries, "400")
  tab.type("Fuel burned on leg 2", "9o")
  tab.press("tab")
  tab.press("ctrl+z")
  expect figure(tab, "Fuel burned on leg 2") == 9.0 and figure(tab, groceries) == 400.0
  tab.press("ctrl+z")
  expect figure(tab, groceries) == 240.0
}

test "over typing that she hasn't entered, it only puts back what the sheet has" {
  tab = open_tab("/")
  enter(tab, groceries, "400")
  tab.type("Weight of Outboard", "999")
  tab.press("ctrl+z")
  expect figure(tab, "Weight of Outboard") == 120.0 and figure(tab, groceries) == 400.0
  tab.press("ctrl+z")
  expect figure(tab, groceries) == 240.0 and saved_sheet(tab) == sample.first_sheet()
}

test "what it puts back is what the sheet has now, if another tab has changed that" {
  (first, second) = (open_tab("/"), open_tab("/"))
  first.type(groceries, "999")
  enter(second, groceries, "400")
  first.press("ctrl+z")
  expect figure(first, groceries) == 400.0
  first.press("tab")
  expect saved_sheet(first)?.day.loads[3].weight == 400
}

// Ctrl+Y isn't one of the page's keys. A test can't reach the browser's Edit menu.
test "the browser's own Redo changes no field that she isn't in" {
  tab = open_tab("/")
  enter(tab, groceries, "400")
  tab.press("ctrl+z")
  tab.click("Weight of Outboard")
  tab.press("ctrl+y")
  expect saved_sheet(tab) == sample.first_sheet() and figure(tab, groceries) == 240.0
  expect tab.is_focused("Weight of Outboard")
}
