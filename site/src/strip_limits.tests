import test_tabs { BrowserTab, css, open_tab }
import ./page_helpers { all_pass, as_the_sample, choose_leg, enter, listed_ways, read_all, results }

with test_tabs

const leg_2_fails = "Passes | Fails | Fails | Passes"
const over_akiachak = "Takeoff is 34 lb over Akiachak's limit of 3,300 lb."

fn field(stop: Int) -> Text { "Strip limit at stop {stop}" }

fn with_limit(stop: Int, pounds: Str) -> BrowserTab {
  tab = open_tab("/")
  enter(tab, field(stop), pounds)
  tab
}

// A field shows its figure as she typed it, until it's drawn afresh.
fn limits(tab: BrowserTab, stops: Size = 5) -> List<Text> {
  List.filled_by(stops, at => tab.value(field(at + 1)).replace(",", "").replace(".0", ""))
}

test "a takeoff over its strip's limit fails, and is offered ways to get down to it" {
  tab = with_limit(2, "3,300")
  for _ in 0..2 {
    choose_leg(tab, 2)
    expect limits(tab) == ["", "3300", "", "", ""] and results(tab) == leg_2_fails
    expect read_all(tab, ".findings p") == over_akiachak
    expect read_all(tab, ".total-weight .out") == "3,334"
    expect tab.texts(css(".total-weight .landing")).first() == "3,414"
    expect listed_ways(tab)
      == "Leave Dry fish | Leave Outboard | Leave Generator | Leave Groceries | Leave Health aide"
    expect tab.texts(css(".ways small")).first() == "110 lb · also mends leg 3"
    tab.reload()
  }
}

test "exactly on a strip limit is within it, and a blank gives the aircraft's limit back" {
  tab = with_limit(2, "3334")
  choose_leg(tab, 2)
  expect results(tab) == as_the_sample and tab.texts(css(".margins dd")).first() == "0 lb"
  enter(tab, field(2), "3333.9")
  expect results(tab) == leg_2_fails
  expect read_all(tab, ".findings p") == "Takeoff is 0.1 lb over Akiachak's limit of 3,333.9 lb."
  enter(tab, field(2), "")
  expect results(tab) == as_the_sample and tab.texts(css(".margins dd")).first() == "266 lb"
}

// How far down the large chart the takeoff's line is, and its label. 3,600 lb is at 20 pixels, and
// each 100 lb less is 12.9 further down.
fn takeoff_line(tab: BrowserTab) -> Text {
  y = tab.attribute(css(".chart .envelope + .weight-limit"), "y1") else "nowhere"
  "{read_all(tab, ".chart .weight-limit + text")} at {y}"
}

test "a leg's margin and charts go by its own strip's limit" {
  tab = with_limit(1, "3500")
  choose_leg(tab, 1)
  expect results(tab) == as_the_sample and limits(tab) == ["3500", "", "", "", ""]
  expect tab.texts(css(".margins dd"))[..2] == ["44 lb", "86 lb"]
  expect takeoff_line(tab) == "strip limit at 32.9"
  expect [3, 4, 5].map(it => tab.attribute(css(".plots td:nth-child({it}) .weight-limit"), "y1"))
    == ["8.8", "8.8", "5.3"]
  expect read_all(tab, ".total-weight .note")
    == "lb, at most 3,600 at takeoff and 3,500 at landing, and within each strip limit"
  choose_leg(tab, 2)
  expect takeoff_line(tab) == "max takeoff at 20"
}

test "a strip limit above the aircraft's, or at the last stop, changes nothing that's shown" {
  (stop, pounds) = each((1, "3600.1"), (1, "99999.9"), (5, "0.1"))
  tab = with_limit(stop, pounds)
  choose_leg(tab, 1)
  expect results(tab) == as_the_sample and tab.texts(css(".margins dd")).first() == "144 lb"
  expect takeoff_line(tab) == "max takeoff at 20"
  expect read_all(tab, ".total-weight .note") == "lb, at most 3,600 at takeoff and 3,500 at landing"
}

test "a strip limit that equals the aircraft's is the one that's named, and a higher one isn't" {
  tab = with_limit(1, "3,600")
  enter(tab, "Weight of Groceries", "400")
  choose_leg(tab, 1)
  expect tab.texts(css(".findings p")).first()
    == "Takeoff is 16 lb over Bethel's limit of 3,600 lb."
  expect takeoff_line(tab).starts_with("strip limit at")
  enter(tab, field(1), "3,600.1")
  expect tab.texts(css(".findings p")).first() == "Takeoff is 16 lb over the limit of 3,600 lb."
  expect takeoff_line(tab).starts_with("max takeoff at")
}

test "the charts make room for a strip limit, however low, even on an incomplete leg" {
  tab = with_limit(3, "330")
  enter(tab, "Weight of Teacher", each("180", ""))
  expect takeoff_line(tab) == "strip limit at 220"
  expect tab.attribute(css(".plots td:nth-child(7) .weight-limit"), "y1") == "58.7"
}

test "a strip limit's label on the chart keeps clear of the landing limit's" {
  tab = with_limit(3, each("3300", "3400", "3500", "3550"))
  strip = tab.bounding_box(css(".chart text", text: "strip limit"))
  landing = tab.bounding_box(css(".chart text", text: "max landing"))
  expect (strip.y - landing.y).abs() >= strip.height
}

test "the printout has a strip limit's finding, and the limit at just its stop" {
  tab = with_limit(2, "3300")
  tab.set_printing(true)
  expect tab.has_text(css("ul.print-only li:nth-child(2)"), over_akiachak)
  expect [1, 2, 3, 4, 5].filter(stop => tab.is_visible(field(stop))) == [2]
  expect tab.value(field(2)) == "3300"
}

test "less fuel gets a takeoff down to its strip's limit" {
  tab = with_limit(2, "3300")
  tab.type("Compartment of Teacher", "Front seats")
  choose_leg(tab, 2)
  expect tab.texts(css(".ways strong")).first() == "Take off from Bethel with 60.3 gal"
  tab.click("Set fuel: Take off from Bethel with 60.3 gal")
  expect results(tab) == all_pass
  expect tab.texts(css(".total-weight .takeoff"))[1] == "3,299.8"
}

test "no move mends a takeoff that's over its strip's limit, until that's undone" {
  tab = open_tab("/")
  moves = tab.texts(css(".moves strong"))
  enter(tab, field(3), "3000")
  expect tab.texts(css(".findings p")) == [
    "Takeoff is 55 lb over Tuluksak's limit of 3,000 lb.",
    "Landing balances 0.15 in behind the aft limit.",
  ]
  expect moves.size == 4 and tab.count(css(".moves")) == 0
  expect listed_ways(tab) == "Leave Dry fish | Leave Outboard | Leave Generator | Leave Teacher"
  tab.click("Undo")
  expect tab.value(field(3)) == "" and tab.texts(css(".moves strong")) == moves
}

test "a slip gets a notice, and lifts no strip limit" {
  tab = with_limit(2, "3300")
  for slip in ["abc", "0"] {
    enter(tab, field(2), slip)
    expect tab.is_visible(
      "“Strip limit at stop 2” takes a number from 0.1 to 99,999.9, with at most one decimal, and not “{slip}”."
    )
    expect tab.value(field(2)) == "3300.0" and results(tab) == leg_2_fails
  }
}

test "a slip in a blank strip limit holds up no leg" {
  tab = with_limit(2, "abc")
  expect tab.value(field(2)) == "" and results(tab) == as_the_sample
  expect tab.count(css(".missing")) == 0
}

test "a strip limit stays with its card when that's dragged, or another is removed" {
  tab = with_limit(2, "3300")
  tab.press_in(css(".stops > li:nth-child(2) > button"), "space")
  tab.press("right")
  tab.press("space")
  expect tab.value("Name of stop 3") == "Akiachak" and limits(tab) == ["", "", "3300", "", ""]
  enter(tab, field(3), "3200")
  tab.click("Remove stop 1")
  expect tab.value("Name of stop 2") == "Akiachak" and limits(tab, stops: 4) == ["", "3200", "", ""]
}

test "the last stop's strip limit counts only once there's a leg from it" {
  tab = with_limit(5, "2300")
  expect results(tab) == as_the_sample
  tab.click("Add stop")
  enter(tab, "Fuel burned on leg 5", "5")
  choose_leg(tab, 5)
  expect read_all(tab, ".findings p") == "Takeoff is 20 lb over Bethel's limit of 2,300 lb."
  expect tab.value(field(6)) == ""
}

test "a new day keeps the last stop's strip limit, for the stop where she now starts" {
  tab = with_limit(5, "2400")
  expect results(tab) == as_the_sample
  tab.click("New day")
  tab.click("Clear the day")
  expect limits(tab, stops: 2) == ["2400", ""]
  enter(tab, "Fuel at takeoff on leg 1", "40")
  enter(tab, "Fuel burned on leg 1", "10")
  expect read_all(tab, ".findings p") == "Takeoff is 40 lb over Bethel's limit of 2,400 lb."
  expect listed_ways(tab) == "Take off from Bethel with 33.3 gal"
}

test "a new day keeps no earlier stop's strip limit, though it has the last stop's name" {
  tab = with_limit(1, "3500")
  enter(tab, field(2), "3300")
  tab.click("New day")
  tab.click("Clear the day")
  expect limits(tab, stops: 2) == ["", ""]
}
