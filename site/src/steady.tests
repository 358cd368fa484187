import random
import test_tabs { BrowserTab, css, open_tab, wait }
import ./page_helpers { as_the_sample, enter, read_all, results }

with test_tabs

const generator = "Leave behind Generator"

fn press_pointer(tab: BrowserTab) {
  tab.pointer_down()
  tab.pointer_up()
  wait(1s)
}

test "a second click on the same spot takes back a tick, and leaves no other load behind" {
  set_time_limit(120s)
  starts_ticked = each(false, true)
  tab = open_tab("/")
  tab.resize(1366, 768)
  if starts_ticked { tab.click(generator) }
  tab.scroll_by(css(".leg-tabs"), 0.0, 360.0 + tab.bounding_box(css(".masthead")).y)
  wait(1s)
  expect tab.bounding_box(css(".masthead")).y == -360.0
  tab.hover(generator)
  for _ in 0..2 { press_pointer(tab) }
  if starts_ticked {
    expect read_all(tab, ".briefing .left-behind") == "Left behind: Generator, 145 lb"
  } else {
    expect tab.count(css(".stays")) == 0 and results(tab) == as_the_sample
  }
}

test "a tick stays put as the Left behind line appears, so a second click can't tick another load" {
  set_time_limit(120s)
  tab = open_tab("/")
  tab.resize(each(1366, 1100), 1400)
  before = tab.bounding_box("Leave behind Outboard")
  tab.click("Leave behind Outboard")
  expect (tab.bounding_box("Leave behind Outboard").y - before.y).abs() < 1.0
}

fn expect_to_stay_put(tab: BrowserTab, tick: Str) {
  tab.hover(tick)
  (before, was_ticked) = (tab.bounding_box(tick), tab.is_checked(tick))
  press_pointer(tab)
  now = tab.bounding_box(tick)
  expect (now.x - before.x).abs() < 1.0 and (now.y - before.y).abs() < 1.0
  expect tab.is_checked(tick) != was_ticked
}

// In the last two windows, the page often can't be scrolled any further.
test "the tick that she clicks stays under the pointer, wherever it is in any window" {
  set_time_limit(120s)
  (width, height) =
    each((390, 844), (820, 1180), (1280, 720), (1366, 768), (700, 1800), (800, 2400))
  ticks = [
    "Health aide", "Mail sacks", "Groceries", "Outboard", "Generator", "Dry fish", "Teacher",
  ].map(name => "Leave behind {name}") + ["Refuel before leg 2"]
  var rng = random.new(width)
  tab = open_tab("/")
  tab.resize(width, height)
  for _ in 0..6 {
    tick = ticks[rng.below(ticks.size)]
    tab.hover(tick)
    tab.scroll_by(tick, 0.0, tab.bounding_box(tick).y - F64(rng.between(20, height - 40)))
    wait(1s)
    for _ in 0..rng.between(2, 3) { expect_to_stay_put(tab, tick) }
  }
}

test "a tick stays put when her press also enters a figure, which changes the report" {
  set_time_limit(120s)
  tab = open_tab("/")
  tab.resize(700, 1800)
  tab.type("Weight of Outboard", "900")
  expect_to_stay_put(tab, generator)
}

test "a Refuel tick stays put when the words beside it change" {
  set_time_limit(120s)
  tab = open_tab("/")
  tab.resize(1366, 768)
  tab.click("Refuel before leg 2")
  enter(tab, "Fuel at takeoff on leg 2", "45.5")
  for _ in 0..2 { expect_to_stay_put(tab, "Refuel before leg 2") }
  expect tab.has_text(css(".refueling"), "Drain 13.5 gal")
}
