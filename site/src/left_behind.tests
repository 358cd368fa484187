import test_tabs { BrowserTab, css, open_tab }
import ./day { Load, StopId }
import ./page_helpers { all_pass, enter, ground_work, read_all, results, saved_sheet }
import ./sample

with test_tabs

fn line(tab: BrowserTab) -> Text { read_all(tab, ".briefing .left-behind") }

test "a ticked load counts on no leg, and is named by the tabs and at its pickup" {
  tab = open_tab("/")
  tab.click("Leave behind Outboard")
  expect results(tab) == all_pass
  expect read_all(tab, ".total-weight .takeoff") == "3,336 | 3,214 | 2,935 | 2,706"
  expect read_all(tab, ".load:nth-child(5) .leg") == "Left behind"
  expect read_all(tab, ".compartment span") == "Pilot | Dry fish | Generator | Teacher"
  expect line(tab) == "Left behind: Outboard, 120 lb"
  tab.reload()
  expect line(tab) == "Left behind: Outboard, 120 lb" and tab.is_checked("Leave behind Outboard")
  expect ground_work(tab, 1)
    .ends_with("Groceries Middle row | Generator Rear row | Leave | Outboard Tail locker")
  expect ground_work(tab, 4) == "Off | Generator Rear row"
}

test "the blanks of a load that's left behind hold up no leg until it's unticked" {
  tab = open_tab("/")
  tab.click("Leave behind Outboard")
  enter(tab, "Weight of Outboard", "")
  expect results(tab) == all_pass
  expect line(tab) == "Left behind: Outboard"
  tab.click("Leave behind Outboard")
  expect results(tab) == "Incomplete | Incomplete | Incomplete | Passes"
  expect tab.count(css(".left-behind")) == 0
}

test "a load that's left behind is listed at its pickup, even if it has nowhere to go" {
  tab = open_tab("/")
  tab.click("Leave behind Teacher")
  tab.type("Drop-off of Teacher", "1 Bethel")
  expect results(tab) == all_pass
  expect ground_work(tab, 3).ends_with("Groceries Middle row | Leave | Teacher Rear row")
}

test "a load that's left behind takes no seat" {
  tab = open_tab("/")
  tab.type("Compartment of Outboard", "Front seats")
  tab.click("Leave behind Health aide")
  expect results(tab) == all_pass
}

test "a Leave behind tick changes nothing else, and the pilot has none" {
  tab = open_tab("/")
  tab.click("Leave behind Groceries")
  var wanted = sample.first_sheet()
  wanted.day.loads[3].is_left_behind = true
  expect saved_sheet(tab) == wanted
  expect tab.count(css(".load [type=checkbox]")) == 7 and not tab.is_visible("Leave behind Pilot")
}

test "the Left behind line is in the grid's order, and has a total only if every weight is known" {
  tab = open_tab("/")
  for name in ["Generator", "Outboard"] { tab.click("Leave behind {name}") }
  expect line(tab) == "Left behind: Outboard and Generator, 265 lb"
  tab.click("Leave behind Mail sacks")
  expect line(tab) == "Left behind: Mail sacks, Outboard and Generator, 455 lb"
  enter(tab, "Weight of Outboard", "")
  expect line(tab) == "Left behind: Mail sacks, Outboard and Generator"
}

fn new_day_after_leaving_two() -> BrowserTab {
  tab = open_tab("/")
  for name in ["Outboard", "Teacher"] { tab.click("Leave behind {name}") }
  tab.click("New day")
  expect tab.has_text(css("dialog"), "so does any load that's left behind")
  tab.click("Clear the day")
  tab
}

test "a new day keeps what was left behind, still ticked and with no stops" {
  tab = new_day_after_leaving_two()
  yesterday = sample.mail_run().loads
  waiting = [yesterday[4], yesterday[7]].map(it => Load {
    ..it,
    pickup: none,
    drop_off: none,
    is_left_behind: true,
  })

  expect saved_sheet(tab)?.day.loads == [Load { ..yesterday[0], drop_off: StopId(2) }] + waiting
  expect line(tab) == "Left behind: Outboard and Teacher, 300 lb"
  enter(tab, "Fuel at takeoff on leg 1", "40")
  enter(tab, "Fuel burned on leg 1", "10")
  expect results(tab) == "Passes" and read_all(tab, ".total-weight .takeoff") == "2,440"
  tab.click("Leave behind Teacher")
  expect results(tab) == "Incomplete"
  tab.type("Pickup of Teacher", "1 Bethel")
  expect results(tab) == "Incomplete"
  tab.type("Drop-off of Teacher", "2 Stop 2")
  expect results(tab) == "Passes" and read_all(tab, ".total-weight .takeoff") == "2,620"
}

test "her own aircraft starts with nothing left behind" {
  tab = new_day_after_leaving_two()
  tab.click("Aircraft")
  tab.click("Enter my own aircraft")
  tab.click("The day")
  expect tab.count(css(".load")) == 1 and tab.count(css(".left-behind")) == 0
}

test "the printout has the Left behind line" {
  tab = open_tab("/")
  tab.click("Leave behind Outboard")
  tab.set_printing(true)
  expect not tab.is_visible(css(".briefing"))
  expect tab.is_visible(css(".print-only span", text: "Left behind: Outboard, 120 lb"))
}

test "four legs fit a laptop beside the Leave behind ticks" {
  tab = open_tab("/")
  tab.resize(1366, 850)
  expect not tab.overflows_horizontally(css(".load-grid"))
}
