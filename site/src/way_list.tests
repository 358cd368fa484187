import test_tabs { BrowserTab, css, open_blank_tab, open_tab, wait }
import ./day { Load, LoadId }
import ./edits
import ./page_helpers {
  all_pass, choose_leg, enter, listed_moves, listed_ways, open_sheet, read_all, results,
  save_unheard, saved_sheet,
}
import ./sample
import ./sheet { Sheet }

with test_tabs

const none_works = "Neither less fuel nor leaving one or two loads would do."
const less_fuel = "Take off from Bethel with 63.6 gal"

const five_loads =
  "Leave Outboard | Leave Generator | Leave Mail sacks | Leave Groceries | Leave Health aide"

fn with_groceries(pounds: Str) -> BrowserTab {
  tab = open_tab("/")
  enter(tab, "Weight of Groceries", pounds)
  choose_leg(tab, 1)
  tab
}

fn notes(tab: BrowserTab) -> List<Text> { tab.texts(css(".ways small")) }

test "a heavy leg offers loads to leave, and a leg that a move would mend doesn't" {
  tab = with_groceries("340")
  expect read_all(tab, ".findings p") == "Landing is 14 lb over the limit of 3,500 lb."
  expect listed_ways(tab) == five_loads
  expect notes(tab) == [
    "120 lb · also mends leg 3",
    "145 lb · also mends leg 3",
    "190 lb · leg 3 still fails",
    "340 lb · leg 3 still fails",
    "165 lb · leg 3 still fails",
  ]
  choose_leg(tab, 3)
  expect listed_moves(tab) == "Teacher to Front seats | Teacher to Middle row"
  expect tab.count(css(".ways")) == 0
}

test "less fuel comes first, so long as every leg on that fuel keeps its reserve" {
  tab = with_groceries("340")
  tab.type("Compartment of Teacher", "Front seats")
  expect listed_ways(tab) == "{less_fuel} | {five_loads}" and notes(tab).first() == "2.4 gal less"
  var wanted = saved_sheet(tab) else panic("it has been edited")
  wanted.day.stops[0].fuel = 63.6
  tab.click("Set fuel: {less_fuel}")
  expect results(tab) == all_pass and saved_sheet(tab) == wanted
  expect tab.texts(css(".total-weight .landing")).first() == "3,499.6"
  tab.click("Undo")
  enter(tab, "Reserve", "18")
  expect listed_ways(tab) == five_loads
  tab.click("Refuel before leg 4")
  enter(tab, "Fuel at takeoff on leg 4", "40")
  expect listed_ways(tab) == "{less_fuel} | {five_loads}"
}

test "after a refueling, less fuel lowers the figure that she refueled to" {
  tab = with_groceries("370")
  tab.type("Pickup of Groceries", "2 Akiachak")
  tab.click("Refuel before leg 2")
  enter(tab, "Fuel at takeoff on leg 2", "80")
  choose_leg(tab, 2)
  expect notes(tab).first() == "6 gal less"
  tab.click("Set fuel: Take off from Akiachak with 74 gal")
  expect results(tab) == all_pass and tab.value("Fuel at takeoff on leg 1") == "66.0"
}

test "pairs take their place among single loads, and one Undo unticks both" {
  tab = with_groceries("400")
  enter(tab, "Weight of Mail sacks", "250")
  enter(tab, "Fuel at takeoff on leg 1", "80")
  expect tab.texts(css(".ways strong")) == [
    "Leave Outboard and Generator",
    "Leave Groceries",
    "Leave Mail sacks",
    "Leave Health aide and Outboard",
    "Leave Health aide and Generator",
  ]
  expect notes(tab) == [
    "265 lb · also mends leg 2",
    "400 lb · also mends leg 2",
    "250 lb · leg 2 still fails",
    "285 lb · also mends leg 2",
    "310 lb · also mends leg 2",
  ]
  choose_leg(tab, 2)
  expect listed_ways(tab)
    == "Take off from Bethel with 76 gal | Leave Groceries | Leave Dry fish | Leave Outboard | Leave Generator | Leave Health aide"
  expect notes(tab).first() == "4 gal less · leg 1 still fails"

  choose_leg(tab, 1)
  before = saved_sheet(tab) else panic("it has been edited")
  var wanted = copy before
  for row in [4, 5] { wanted.day.loads[row].is_left_behind = true }
  tab.click("Leave Outboard and Generator")
  expect results(tab) == all_pass and saved_sheet(tab) == wanted
  tab.click("Undo")
  expect saved_sheet(tab) == before
}

test "a load isn't offered if another leg needs it for balance" {
  tab = with_groceries("390")
  tab.type("Drop-off of Health aide", "4 Kalskag")
  expect results(tab) == "Fails | Passes | Passes | Passes"
  expect listed_ways(tab) == "Leave Outboard | Leave Generator | Leave Mail sacks | Leave Groceries"
  tab.click("Leave behind Health aide")
  choose_leg(tab, 3)
  expect read_all(tab, ".findings p") == "Landing balances 0.15 in behind the aft limit."
}

test "more fuel than the tanks hold is mended by less, and by nothing else" {
  tab = open_tab("/")
  enter(tab, "Fuel at takeoff on leg 1", "85")
  for at, others in ["2, 3 and 4", "1, 3 and 4", "1, 2 and 4", "1, 2 and 3"] {
    choose_leg(tab, at + 1)
    expect listed_ways(tab) == "Take off from Bethel with 80 gal"
    expect notes(tab) == ["5 gal less · also mends legs {others}"]
  }
}

test "she's told that what counts on an incomplete leg wasn't tried" {
  note = "Loads and fuel that also count on an incomplete leg weren't tried."
  tab = with_groceries("390")
  expect not tab.is_visible(note)
  enter(tab, "Weight of Teacher", "")
  expect listed_ways(tab) == "Leave Mail sacks | Leave Groceries | Leave Health aide"
  expect tab.is_visible(note)
}

test "when no way works, the page says so" {
  tab = open_tab("/")
  enter(tab, "Weight of Pilot", "900")
  expect listed_ways(tab) == "Leave Generator and Dry fish"
  expect notes(tab) == ["255 lb · legs 1 and 2 still fail"]
  expect read_all(tab, ".advice") == "Moving things can't make the aircraft lighter."
  choose_leg(tab, 1)
  expect tab.count(css(".ways")) == 0
  expect read_all(tab, ".advice")
    == "Moving things can't make the aircraft lighter. {none_works} Try leaving more loads behind, or leaving some and carrying less fuel too."
}

test "a leg that's short of its reserve isn't advised to carry less fuel, even if it's heavy" {
  tab = with_groceries("340")
  enter(tab, "Reserve", "60")
  expect read_all(tab, ".advice")
    == "Moving things can't make the aircraft lighter. {none_works} Leave loads behind for the weight. For the reserve, carry more fuel or refuel on the way."
  choose_leg(tab, 4)
  expect read_all(tab, ".advice")
    == "Moving things can't mend the fuel. {none_works} Change what you carry, or refuel on the way."
}

test "a heavy leg isn't advised to carry less fuel if a later leg on it is short of its reserve" {
  tab = with_groceries("900")
  enter(tab, "Weight of Pilot", "900")
  enter(tab, "Reserve", "25")
  expect read_all(tab, ".advice").ends_with("{none_works} Try leaving more loads behind.")
}

test "a way says which of two loads with one name it means" {
  tab = with_groceries("340")
  enter(tab, "Name of Generator", "Outboard")
  expect tab.texts(css(".ways strong"))[..2]
    == ["Leave Outboard (120 lb, stop 1 to 4)", "Leave Outboard (145 lb, stop 1 to 4)"]
}

test "pointing at a way or focusing it shows it on the chart, and leaves nothing behind" {
  tab = with_groceries("340")
  before = saved_sheet(tab)
  if each("point", "focus") == "point" {
    tab.hover("Leave Groceries")
  } else {
    tab.focus("Leave Groceries")
  }

  expect read_all(tab, ".preview text") == "once lightened" and saved_sheet(tab) == before
  shown = tab.attribute(css(".preview line"), "y2")
  tab.click("Leave Groceries")
  expect tab.count(css(".preview")) == 0
  expect tab.attribute(css(".chart > g:not(.other-leg) line"), "y2") == shown
}

test "a way is withdrawn once a figure that she's still typing would make it fall short" {
  tab = with_groceries("340")
  tab.resize(1366, 850)
  tab.type("Weight of Mail sacks", "300")
  tab.point_at("Leave Outboard", 9.0, 9.0)
  tab.pointer_down()
  tab.pointer_up()
  expect listed_ways(tab) == "Leave Mail sacks" and tab.count(css(".left-behind")) == 0
}

test "a way isn't taken on a sheet that another tab has changed" {
  tab = with_groceries("340")
  save_unheard(tab, sample.first_sheet())
  tab.click("Leave Outboard")
  expect saved_sheet(tab) == sample.first_sheet()
}

test "less fuel is withdrawn along with its figure" {
  tab = open_tab("/")
  enter(tab, "Fuel at takeoff on leg 1", "85")
  tab.hover("Set fuel: Take off from Bethel with 80 gal")
  enter(tab, "Fuel at takeoff on leg 1", "")
  expect tab.is_visible("Leg 3 can't be checked yet") and tab.count(css(".ways, .preview")) == 0
}

test "on a heavy day, moves, less fuel and her other edits leave no load behind" {
  tab = with_groceries("340")
  for button in [
    "Leg 3: Fails",
    "Move Teacher to Front seats",
    "Leg 1: Fails",
    "Set fuel: {less_fuel}",
    "Undo",
    "Redo",
    "Add freight",
    "Add stop",
    "Remove stop 2",
    "Aircraft",
    "Remove Tail locker",
  ] {
    tab.click(button)
    expect saved_sheet(tab)?.day.loads.any(load => load.is_left_behind) == false
    wait(500ms)
  }
}

// Twelve legs, and 59 parcels that ride them all. Leg 1 lands 24 lb heavy, so any two could stay.
fn full_day() -> Sheet {
  var sheet = sample.first_sheet()
  sheet.papers.max_landing = 3510
  for edit compartment in sheet.papers.compartments { compartment.max_weight = 900 }
  var run = copy sheet.day
  run.loads.truncate(1)
  for _ in 4..12 { edits.add_stop(edit run) }
  for leg in 0..12 { edits.set_burn(edit run, leg, 1) }
  run.reserve = 56
  for id in 2..=60 {
    compartment = if id % 4 == 0 { sample.middle } else { sample.pod }
    run.loads.push(Load {
      ..run.loads[0],
      id: LoadId(id),
      kind: :freight,
      name: "Parcel {id}",
      weight: 16,
      compartment,
    })
  }

  Sheet { ..sheet, day: run }
}

test "a day of 12 legs and 60 loads gets the first five of its 1,711 pairs" {
  set_time_limit(120s)
  tab = open_sheet(full_day())
  choose_leg(tab, 1)
  expect tab.texts(css(".ways strong"))
    == [3, 4, 5, 6, 7].map(it => "Leave Parcel 2 and Parcel {it}")
  expect notes(tab).first() == "32 lb · also mends legs 2, 3 and 4 · legs 11 and 12 still fail"
}

test "a day of 60 loads gets its first five pairs when strip limits make it heavy" {
  set_time_limit(120s)
  var short = full_day()
  short.papers.max_landing = 3600
  for edit stop in short.day.stops { stop.strip_limit = 3516 }
  tab = open_sheet(short)
  choose_leg(tab, 1)
  expect read_all(tab, ".findings p") == "Takeoff is 24 lb over Bethel's limit of 3,516 lb."
  expect tab.texts(css(".ways strong"))
    == [3, 4, 5, 6, 7].map(it => "Leave Parcel 2 and Parcel {it}")
}

// The sign is covered up unless it's stuck above the end of the list.
fn shows_more_below(tab: BrowserTab) -> Bool {
  (sign, list) = (tab.bounding_box(css(".more-below")), tab.bounding_box(css(".ways, .moves")))
  sign.y + 1.0 < list.y + list.height
}

test "on a laptop, a sign says that there are more ways below, until the last is in view" {
  tab = with_groceries("400")
  tab.resize(1366, 768)
  enter(tab, "Weight of Mail sacks", "250")
  expect tab.count(css(".findings p")) == 4 and tab.count(css(".ways li")) == 4
  expect tab.is_visible("Scroll for more") and shows_more_below(tab)
  (sign, report) = (tab.bounding_box(css(".more-below")), tab.bounding_box(css(".report")))
  expect (sign.y + sign.height - (report.y + report.height)).abs() < 1.0

  tab.scroll_by(css(".report"), 0.0, 200.0)
  wait(1s)
  expect not shows_more_below(tab)
}

test "there's no sign to scroll for more when the list fits, or on a phone" {
  tab = open_tab("/")
  tab.resize(1366, 768)
  expect not shows_more_below(tab)
  tab.resize(390, 800)
  expect not tab.is_visible("Scroll for more")
}

test "on a phone, a way can be taken and its ticks taken off" {
  tab = open_blank_tab()
  tab.add_touch_screen()
  tab.resize(390, 800)
  tab.visit("/")
  enter(tab, "Weight of Groceries", "340")
  choose_leg(tab, 1)
  expect not tab.overflows_horizontally(css("html"))
  tab.tap("Leave Outboard")
  expect results(tab) == all_pass and not tab.overflows_horizontally(css("html"))
  tab.tap("Leave behind Outboard")
  expect listed_ways(tab) == five_loads
}
