import random { Rng }
import test_tabs { BrowserTab, css, open_tab }
import ./page_helpers { all_pass, as_the_sample, enter, read_all, results, saved_sheet }
import ./sample
import ./sheet { Sheet }

with test_tabs

const strip = "Strip limit at stop 2"
const groceries = "Weight of Groceries"

fn figure(tab: BrowserTab, field: Str) -> F64? { tab.value(field).to_float() }

test "a move can be undone and redone, by button or by key" {
  tab = open_tab("/")
  expect tab.is_disabled("Undo")
  tab.click("Move Teacher to Front seats")
  tab.press("ctrl+z")
  expect results(tab) == as_the_sample
  tab.click("Redo")
  expect results(tab) == all_pass
}

test "the results follow a figure that she undoes or redoes in its field" {
  tab = open_tab("/")
  enter(tab, "Weight of Mail sacks", "400")
  tab.press("ctrl+z")
  expect tab.value("Weight of Mail sacks") == "190.0"
  expect read_all(tab, ".load:nth-child(3) .bar") == "190"
  tab.press("ctrl+shift+z")
  expect tab.value("Weight of Mail sacks") == "400.0"
  expect results(tab) == "Fails | Passes | Fails | Passes"
}

test "a figure that she enters again after Ctrl+Z counts" {
  set_time_limit(120s)
  (field, figure, undone, outcome) = each(
    ("Strip limit at stop 2", "3300", "", "Passes | Fails | Fails | Passes"),
    ("Weight of Groceries", "400", "240.0", "Fails | Passes | Fails | Passes"),
    ("Fuel burned on leg 4", "30", "16.0", "Passes | Passes | Fails | Fails"),
  )
  tab = open_tab("/")
  enter(tab, field, figure)
  tab.press("ctrl+z")
  expect tab.value(field) == undone and results(tab) == as_the_sample
  enter(tab, field, figure)
  expect results(tab) == outcome
  tab.press("tab")
  expect tab.value(field) == figure and results(tab) == outcome
  tab.reload()
  expect results(tab) == outcome
}

test "Ctrl+Z after Add stop removes the stop, and Ctrl+Shift+Z brings it back" {
  tab = open_tab("/")
  enter(tab, strip, "3300")
  tab.click("Add stop")
  tab.press("ctrl+z")
  expect tab.count(css(".stop")) == 5 and figure(tab, strip) == 3300.0
  expect results(tab) == "Passes | Fails | Fails | Passes"
  tab.press("ctrl+shift+z")
  expect tab.count(css(".stop")) == 6 and figure(tab, strip) == 3300.0
}

test "Ctrl+Z after Add freight removes the row" {
  tab = open_tab("/")
  enter(tab, groceries, "400")
  tab.click("Add freight")
  tab.press("ctrl+z")
  expect tab.count(css(".load")) == 8 and figure(tab, groceries) == 400.0
}

test "Ctrl+Z after New day brings back the day" {
  tab = open_tab("/")
  enter(tab, "Weight of Pilot", "190")
  tab.click("New day")
  tab.click("Clear the day")
  tab.press("ctrl+z")
  expect tab.count(css(".load")) == 8 and figure(tab, "Weight of Pilot") == 190.0
}

test "Ctrl+Z after Enter my own aircraft brings back the Jackalope and its day" {
  tab = open_tab("/")
  tab.click("Aircraft")
  enter(tab, "Empty weight, lb", "2100")
  tab.click("Enter my own aircraft")
  tab.press("ctrl+z")
  expect tab.value("Type and tail number") == "Jackalope J-6"
  expect figure(tab, "Empty weight, lb") == 2100.0 and saved_sheet(tab)?.day == sample.mail_run()
}

test "Ctrl+Z after a slip brings back that figure, and then the one before" {
  tab = open_tab("/")
  enter(tab, groceries, "400")
  tab.type("Fuel burned on leg 2", "9o")
  tab.press("tab")
  tab.press("ctrl+z")
  expect figure(tab, "Fuel burned on leg 2") == 9.0 and figure(tab, groceries) == 400.0
  tab.press("ctrl+z")
  expect figure(tab, groceries) == 240.0
}

test "Ctrl+Z brings a figure back after each slip, while she's still in its field" {
  set_time_limit(120s)
  tab = open_tab("/")
  for _ in 0..2 {
    enter(tab, "Weight of Groceries", "400 lb")
    expect results(tab) == "Incomplete | Incomplete | Fails | Passes"
    tab.press("ctrl+z")
    expect tab.value("Weight of Groceries") == "240.0"
    expect results(tab) == as_the_sample
  }
}

test "pressing Ctrl+Z too often after a slip lifts no limit, and makes up no figure" {
  set_time_limit(120s)
  tab = open_tab("/")
  tab.click("Aircraft")
  enter(tab, each("Limit of Middle row", "Seats in Middle row"), "abc")
  for _ in 0..3 {
    tab.press("ctrl+z")
    expect (saved_sheet(tab) else sample.first_sheet()).papers.compartments[2]
      == sample.jackalope.compartments[2]
  }
}

test "Ctrl+Z over typing that she hasn't entered only puts back what the sheet has" {
  tab = open_tab("/")
  enter(tab, groceries, "400")
  tab.type("Weight of Outboard", "999")
  tab.press("ctrl+z")
  expect figure(tab, "Weight of Outboard") == 120.0 and figure(tab, groceries) == 400.0
  tab.press("ctrl+z")
  expect figure(tab, groceries) == 240.0 and saved_sheet(tab) == sample.first_sheet()
}

test "Ctrl+Z blanks a new stop's unentered name, and only then removes the stop" {
  tab = open_tab("/")
  tab.click("Add stop")
  tab.type("Name of stop 6", "Eek")
  tab.press("ctrl+z")
  expect tab.value("Name of stop 6") == "" and tab.count(css(".stop")) == 6
  tab.press("ctrl+z")
  expect tab.count(css(".stop")) == 5
}

test "what Ctrl+Z puts back in a field is what the sheet has now, if another tab has changed that" {
  (first, second) = (open_tab("/"), open_tab("/"))
  first.type(groceries, "999")
  enter(second, groceries, "400")
  first.press("ctrl+z")
  expect figure(first, groceries) == 400.0
  first.press("tab")
  expect saved_sheet(first)?.day.loads[3].weight == 400
}

// Ctrl+Y isn't one of the page's keys. A test can't reach the browser's Edit menu.
test "the browser's own Redo changes no field that she isn't in" {
  tab = open_tab("/")
  enter(tab, groceries, "400")
  tab.press("ctrl+z")
  tab.click("Weight of Outboard")
  tab.press("ctrl+y")
  expect saved_sheet(tab) == sample.first_sheet() and figure(tab, groceries) == 240.0
  expect tab.is_focused("Weight of Outboard")
}

fn sheet_of(tab: BrowserTab) -> Sheet { saved_sheet(tab) else sample.first_sheet() }

// It leaves the focus wherever that change does.
fn change_something(tab: BrowserTab, edit rng: Rng) {
  field = ["Weight of Pilot", "Name of stop 1", "Strip limit at stop 1", "Reserve"][rng.below(4)]
  match rng.below(8) {
    0 => tab.click(["Add stop", "Add freight", "Add passenger"][rng.below(3)])
    1 => {
      tab.click("New day")
      tab.click("Clear the day")
    }
    2 => tab.type("Compartment of Pilot", ["Middle row", "Rear row"][rng.below(2)])
    else => {
      tab.type(field, ["30", "40", "", "9o"][rng.below(4)])
      tab.press(["enter", "tab"][rng.below(2)])
    }
  }
}

test "the Undo keys go through her changes one at a time, both ways, wherever the focus is" {
  set_time_limit(120s)
  var rng = random.new(each(0..4))
  tab = open_tab("/")
  var sheets: List<Sheet> = [sample.first_sheet()], at = 0
  for _ in 0..40 {
    match rng.below(5) {
      0 | 1 => {
        tab.press("ctrl+z")
        at = max(at - 1, 0)
      }
      2 => {
        tab.press("ctrl+shift+z")
        at = min(at + 1, sheets.size - 1)
      }
      else => {
        change_something(tab, edit rng)
        if sheet_of(tab) == sheets[at] { continue }
        at += 1
        sheets.truncate(at)
        sheets.push(sheet_of(tab))
      }
    }

    expect sheet_of(tab) == sheets[at]
    expect figure(tab, "Weight of Pilot") == sheets[at].day.loads[0].weight.map(it => F64(it))
    expect tab.value("Name of stop 1") == sheets[at].day.stops[0].name
  }
}

// It finds the fields by tabbing, so it also tries any that are added later.
test "in every field, the Undo keys leave the sheet alone while her typing isn't entered" {
  set_time_limit(120s)
  (screen, fields) = each(("The day", 8 * 2 + 6 + 5 * 2), ("Aircraft", 8 + 5 * 4 + 9))
  tab = open_tab("/")
  for pounds in ["160", "170"] { enter(tab, "Weight of Pilot", pounds) }
  tab.click("Undo")
  before = saved_sheet(tab)
  tab.click(screen)

  var tried = 0
  while not tab.is_focused("Bring back the sample") {
    tab.press("tab")
    field = css("input:focus:not([type])")
    if tab.count(field) == 0 { continue }
    shown = tab.value(field)
    tried += 1

    tab.press("7")
    tab.press("ctrl+shift+z")
    expect tab.value(field) == "7"
    tab.press("ctrl+z")
    expect tab.value(field) == shown and saved_sheet(tab) == before
  }

  expect tried == fields and saved_sheet(tab) == before and tab.is_enabled("Redo")
}
