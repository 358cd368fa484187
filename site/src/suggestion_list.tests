// What the moves and the ways have in common on the page, and what's said when there are neither.
import test_tabs { css, open_tab }
import ./page_helpers { all_pass, as_the_sample, choose_leg, enter, read_all, results, saved_sheet }

with test_tabs

test "a move is previewed while its button has the focus, and Enter makes it" {
  tab = open_tab("/")
  tab.focus("Move Teacher to Front seats")
  expect read_all(tab, ".preview text") == "after the move"
  expect results(tab) == as_the_sample
  tab.press("enter")
  expect tab.is_visible("Moved Teacher to Front seats.") and tab.count(css(".preview")) == 0
  expect tab.is_focused(css(".report")) and results(tab) == all_pass
}

test "a way is previewed while its button has the focus, and Enter takes it" {
  tab = open_tab("/")
  enter(tab, "Weight of Groceries", "340")
  choose_leg(tab, 1)
  tab.focus("Leave Outboard")
  expect read_all(tab, ".preview text") == "once lightened"
  tab.press("enter")
  expect tab.is_visible("Left Outboard behind.") and tab.count(css(".preview")) == 0
  expect tab.is_focused(css(".report")) and results(tab) == all_pass
}

test "one press on a move both enters its load's new weight and makes the move" {
  tab = open_tab("/")
  tab.resize(1366, 850)
  tab.type("Weight of Teacher", "181")
  tab.point_at("Move Teacher to Front seats", 9.0, 9.0)
  tab.pointer_down()
  tab.pointer_up()
  expect tab.is_visible("Moved Teacher to Front seats.")
  expect saved_sheet(tab)?.day.loads[7].weight == 181
}

test "a leg that has no move and no way is told what else to try" {
  tab = open_tab("/")
  tab.click("Aircraft")
  enter(tab, "Empty arm, in", "60")
  tab.click("The day")
  choose_leg(tab, 1)
  expect results(tab) == "Fails | Fails | Fails | Fails"
  expect tab.texts(css(".findings p")) == [
    "Takeoff balances 10.08 in behind the aft limit.",
    "Landing balances 10.44 in behind the aft limit.",
  ]
  expect tab.count(css(".moves, .ways")) == 0
  expect read_all(tab, ".report h3") == "No single move works"
  expect read_all(tab, ".report h3 + .advice")
    == "Each move falls short, or would harm another leg. The pilot wasn't tried, nor was freight in a row with no weight limit. Try swapping two loads. Neither less fuel nor leaving one or two loads would do. Leaving more behind might."
}
