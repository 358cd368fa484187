import test_tabs { BrowserTab, css, open_tab }
import ./edits
import ./page_helpers { choose_leg, enter, open_sheet, read_all, results, saved_sheet }
import ./sample

with test_tabs

test "the cabin shows what's in each compartment on the chosen leg" {
  tab = open_tab("/")
  expect read_all(tab, ".compartment > p")
    == "150 lb | 110 of 250 lb | 0 of 400 lb | 325 of 400 lb | 120 of 180 lb"
  expect tab.attribute(css(".disc[data-hue='3']"), "r") == "14"
  expect tab.count(css(".tail-heavy")) == 1
  choose_leg(tab, 1)
  expect tab.count(css(".tail-heavy")) == 0
  enter(tab, "Weight of Mail sacks", "251")
  expect read_all(tab, ".compartment > .out") == "251 of 250 lb"
  enter(tab, "Weight of Health aide", "")
  expect tab.texts(css(".compartment > p")).first() == "? lb"
}

test "compartments are in order of their arms, and a load goes in the one that it's dragged to" {
  tab = open_tab("/")
  tab.resize(1366, 850)
  tab.click("Aircraft")
  enter(tab, "Arm of Belly pod", "73")
  tab.click("The day")
  expect read_all(tab, ".compartment h3")
    == "Front seats | Middle row | Belly pod | Rear row | Tail locker"
  tab.drag(css(".compartment span", text: "Outboard"), css(".compartment:nth-child(3) ul"))
  expect results(tab) == "Fails | Passes | Passes | Passes"

  var wanted = sample.mail_run()
  wanted.loads[4].compartment = sample.pod
  expect saved_sheet(tab)?.day == wanted
}

// A select doesn't report that it has cut its text. So the rear row's name is measured at the last
// stop, in slightly smaller type, and the select needs that much beside its padding and its arrow.
fn expect_whole_names(tab: BrowserTab) {
  name = tab.bounding_box(css(".stops > li:nth-child(5) dd:last-of-type small"))
  select = tab.bounding_box("Compartment of Teacher")
  expect select.width >= name.width * 0.85 / 0.8 + select.height
  expect not tab.overflows_horizontally(css(".compartment h3"))
}

test "two baggage areas can be told apart, in the grid and in the cabin" {
  set_time_limit(120s)
  tab = open_tab("/")
  tab.resize(each(1366, 390), 850)
  tab.click("Aircraft")
  enter(tab, "Name of Rear row", "Baggage area A")
  enter(tab, "Name of Tail locker", "Baggage area B")
  tab.click("The day")
  expect_whole_names(tab)
}

test "compartment names of 20 characters fit each layout, and push no leg off a printout" {
  set_time_limit(120s)
  stem = each("Aft baggage shelf #", "FORWARD_CARGO_HOLD_", "WWWWWWWWWWWWWWWWWWW")
  var sheet = sample.first_sheet()
  for at, edit compartment in sheet.papers.compartments { compartment.name = "{stem}{at}" }
  edits.add_stop(edit sheet.day)
  tab = open_sheet(sheet)
  for width in [1366, 1160, 800, 390] {
    tab.resize(width, 850)
    expect_whole_names(tab)
    expect not tab.overflows_horizontally(css("html"))
  }

  // This is the width between the margins of letter paper.
  tab.resize(980, 740)
  tab.set_printing(true)
  expect not tab.overflows_horizontally(css(".load-grid"))
}
