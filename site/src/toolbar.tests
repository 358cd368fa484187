import test_tabs { BrowserTab, css, open_tab }
import ./helpers { first_format }
import ./page_helpers { all_pass, as_the_sample, enter, read_all, results }
import ./sample

with test_tabs

fn choose_file(tab: BrowserTab, contents: [u8]) {
  tab.add_file("sheet.json", "application/json", contents)
  tab.type(css("input[type=file]"), "sheet.json")
}

test "a new day keeps the aircraft and the pilot, and can be planned from nothing" {
  tab = open_tab("/")
  tab.click("New day")
  tab.click("Clear the day")
  expect results(tab) == "Incomplete" and tab.count(css(".load")) == 1
  expect tab.is_focused("Name of stop 2")
  expect tab.value("Reserve") == "12.0"
  enter(tab, "Name of stop 2", "Eek")
  enter(tab, "Fuel at takeoff on leg 1", "40")
  enter(tab, "Fuel burned on leg 1", "10")
  expect read_all(tab, ".leg-name") == "Bethel → Eek"
  expect read_all(tab, ".total-weight .phase") == "2,440 | 2,380"
  expect results(tab) == "Passes"
}

test "New day clears nothing unless she agrees" {
  tab = open_tab("/")
  tab.click("New day")
  tab.press("escape")
  expect tab.count(css(".load")) == 8
}

test "a downloaded sheet opens on another device" {
  desk = open_tab("/")
  desk.click("Move Teacher to Front seats")
  desk.click("Download this sheet")
  phone = open_tab("/", browser: "phone")
  choose_file(phone, desk.downloads()[0].body)
  phone.click("Replace")
  expect results(phone) == all_pass
  expect phone.is_visible("Fictional aircraft · not for flight")
}

test "a downloaded sheet has its Leave behind ticks" {
  desk = open_tab("/")
  desk.click("Leave behind Outboard")
  desk.click("Download this sheet")
  phone = open_tab("/", browser: "phone")
  choose_file(phone, desk.downloads()[0].body)
  phone.click("Replace")
  expect phone.is_checked("Leave behind Outboard")
  choose_file(phone, first_format)
  phone.click("Replace")
  expect not phone.is_checked("Leave behind Outboard")
}

test "a downloaded sheet has its strip limits" {
  desk = open_tab("/")
  enter(desk, "Strip limit at stop 2", "3300")
  desk.click("Download this sheet")
  phone = open_tab("/", browser: "phone")
  choose_file(phone, desk.downloads()[0].body)
  phone.click("Replace")
  expect phone.value("Strip limit at stop 2") == "3300.0"
  expect results(phone) == "Passes | Fails | Fails | Passes"
  choose_file(phone, first_format)
  phone.click("Replace")
  expect phone.value("Strip limit at stop 2") == ""
}

test "an older file with a burn of 0 opens with that burn missing" {
  tab = open_tab("/")
  choose_file(tab, first_format.replace("[[3,4],14.0]", "[[3,4],0.0]"))
  tab.click("Replace")
  expect results(tab) == "Passes | Passes | Incomplete | Incomplete"
  expect tab.value("Fuel burned on leg 3") == ""
  expect tab.name_of(css(".missing")) == "Fuel burned on leg 3"
}

test "a file that isn't a sheet changes nothing" {
  tab = open_tab("/")
  choose_file(tab, "[1, 2]")
  expect tab.is_visible("That file isn't a load sheet, so nothing has changed.")
  expect results(tab) == as_the_sample
}

test "a load can be added to a file whose ids are as large as they can be" {
  tab = open_tab("/")
  choose_file(tab, json.encode(sample.first_sheet()).replace(`"id":8`, `"id":9223372036854775807`))
  tab.click("Replace")
  tab.click("Add freight")
  expect tab.count(css(".load")) == 9
}

test "the sample can be brought back" {
  tab = open_tab("/")
  tab.click("Remove stop 2")
  tab.click("Bring back the sample")
  tab.click("Replace")
  expect tab.is_visible("Leg 3 is out of limits")
}

test "a printout says why each leg doesn't pass, and that the aircraft is fictional" {
  tab = open_tab("/")
  enter(tab, "Weight of Mail sacks", "")
  tab.set_printing(true)
  expect tab.is_visible("Leg 1, Bethel → Akiachak: Incomplete. Mail sacks: enter a weight.")
  expect tab.is_visible(
    "Leg 3, Tuluksak → Kalskag: Fails. Takeoff 3,055 lb at 48.62 in. Landing 2,971 lb at 49.15 in. Landing balances 0.15 in behind the aft limit."
  )
  expect tab.is_visible("Fictional aircraft · not for flight")
}
