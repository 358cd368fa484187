import test_tabs { BrowserTab, css, open_tab }
import ./helpers { first_format }
import ./page_helpers {
  as_the_sample, enter, read_all, results, save_unheard, saved_sheet, storage_key,
}
import ./random_sheets { random_sheet }

with test_tabs

test "the sheet is the same after a reload, blanks and all" {
  tab = open_tab("/")
  enter(tab, "Weight of Mail sacks", "")
  enter(tab, "Fuel burned on leg 4", "30")
  tab.reload()
  expect results(tab) == "Incomplete | Passes | Fails | Fails"
  expect tab.is_visible("Leg 1 can't be checked yet")
}

test "a sheet that the browser kept in the first format still opens" {
  tab = open_tab("/")
  tab.store(:local, storage_key, first_format.replace(`"reserve":12.0`, `"reserve":25.0`))
  tab.reload()
  expect results(tab) == "Passes | Passes | Fails | Fails"
}

test "undo brings back a stop, with its loads and its burns" {
  tab = open_tab("/")
  tab.click("Remove stop 3")
  tab.click("Undo")
  expect results(tab) == as_the_sample
}

test "two tabs that edit at once keep each other's work, and can't undo it" {
  (first, second) = (open_tab("/"), open_tab("/"))
  first.type("Weight of Outboard", "100")
  enter(second, "Weight of Generator", "140")
  first.press("enter")
  for tab in [first, second] {
    expect read_all(tab, ".total-weight .takeoff") == "3,431 | 3,309 | 3,030 | 2,706"
  }

  expect second.is_disabled("Undo")
}

test "a tab that slept through another's change doesn't save over it" {
  tab = open_tab("/")
  var newer = sample.first_sheet()
  newer.day.loads[2].weight = 400
  save_unheard(tab, newer)
  enter(tab, "Weight of Outboard", "100")
  expect saved_sheet(tab)?.day.loads[2].weight == 400
  expect results(tab).starts_with("Fails")
}

// It has a step to undo, and one to redo.
fn tab_that_missed(newer: Sheet) -> BrowserTab {
  tab = open_tab("/")
  enter(tab, "Reserve", "10")
  enter(tab, "Reserve", "11")
  tab.click("Undo")
  save_unheard(tab, newer)
  tab
}

test "whatever she does to an out-of-date sheet, the newer one is kept and shown, and she's told" {
  set_time_limit(120s)
  newer = random_sheet(each(0..2))
  tab = tab_that_missed(newer)
  buttons = each(
    "Undo",
    "Redo",
    "Move Teacher to Front seats",
    "Add freight",
    "Refuel before leg 4",
    "Remove stop 2",
    "Aircraft,Remove row 2",
    "New day,Clear the day",
    "Bring back the sample,Replace",
  )
  for button in buttons.split(',') { tab.click(button) }
  expect saved_sheet(tab) == newer
  expect read_all(tab, "[data-kind]")
    == "Another tab had changed the sheet. Check it, and try again. ×"
  tab.click("The day")
  expect tab.count(css(".load")) == newer.day.loads.size
}

test "a tab catches up when she comes back to it" {
  tab = tab_that_missed(random_sheet(0))
  tab.hide()
  tab.show()
  expect tab.is_visible("Your aircraft") and tab.is_disabled("Undo")
}

test "a change still counts when it can't be saved" {
  tab = open_tab("/")
  tab.set_storage_full(true)
  enter(tab, "Weight of Mail sacks", "400")
  expect results(tab) == "Fails | Passes | Fails | Passes"
}

test "changes that can't be saved aren't taken for another tab's, and dropped" {
  tab = open_tab("/")
  enter(tab, "Reserve", "10")
  tab.set_storage_full(true)
  enter(tab, "Weight of Mail sacks", "1000")
  tab.hide()
  tab.show()
  enter(tab, "Weight of Dry fish", "1000")
  expect read_all(tab, ".total-weight .takeoff") == "4,266 | 4,224 | 3,945 | 3,596"
  expect saved_sheet(tab)?.day.loads == sample.mail_run().loads
}

test "she's told if what was saved can't be read" {
  tab = open_tab("/")
  tab.store(:local, storage_key, "not a sheet")
  tab.reload()
  expect tab.is_visible("Your saved sheet couldn't be read, so this is the sample.")
}
