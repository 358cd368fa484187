import test_tabs { css, open_tab }
import ./day { Load, LoadId }
import ./edits
import ./page_helpers { all_pass, as_the_sample, choose_leg, enter, open_sheet, read_all, results }
import ./sheet { Sheet }

with test_tabs

test "the sample aircraft is marked as fictional" {
  expect open_tab("/").is_visible("Fictional aircraft · not for flight")
}

test "the example in README.md runs as it's shown" {
  tab = open_tab("/")
  expect results(tab) == as_the_sample
  expect read_all(tab, ".findings p") == "Landing balances 0.15 in behind the aft limit."
  expect tab.texts(css(".legend dd")).last() == "2,971 lb at 49.15 in"

  expect tab.count(css(".moves li")) == 4
  expect read_all(tab, ".moves li:first-child div > *")
    == "Teacher to Front seats | From Rear row · 3.66 in to spare"
  tab.click(css(".moves li:first-child button"))
  expect results(tab) == all_pass

  enter(tab, "Weight of Groceries", "340")
  choose_leg(tab, 1)
  expect read_all(tab, ".findings p") == "Landing is 14 lb over the limit of 3,500 lb."

  expect tab.count(css(".ways li")) == 6
  expect tab.texts(css(".ways strong")).first() == "Take off from Bethel with 63.6 gal"
  tab.click(css(".ways li:first-child button", text: "Set fuel"))
  expect tab.texts(css(".total-weight .landing")).first() == "3,499.6" and results(tab) == all_pass
}

test "both screens fit a phone, where every leg's result is in view" {
  tab = open_tab("/")
  tab.resize(390, 800)
  expect not tab.overflows_horizontally(css("html"))
  expect not tab.overflows_horizontally(css(".leg-tabs"))
  tab.click("Aircraft")
  expect not tab.overflows_horizontally(css("html"))
}

// The sample with eight more stops, and five parcels on each of the new legs.
fn long_day() -> Sheet {
  var run = sample.mail_run()
  for leg in 4..12 {
    edits.add_stop(edit run)
    edits.set_burn(edit run, leg, 1)
    for parcel in 0..5 {
      id = leg * 5 + parcel
      (pickup, drop_off) = (run.stops[leg].id, run.stops[leg + 1].id)
      run.loads.push(Load {
        id: LoadId(id),
        kind: :freight,
        name: "Parcel {id}",
        weight: 30,
        compartment: sample.tail,
        pickup,
        drop_off,
      })
    }
  }

  Sheet { papers: sample.jackalope, day: run }
}

test "a long day shows all of its loads and legs" {
  tab = open_sheet(long_day())
  expect tab.count(css(".load")) == 48
  expect tab.count(css(".results [data-verdict=passing]")) == 11
  enter(tab, "Weight of Parcel 59", "99,999.9")
  expect tab.texts(css(".total-weight .landing")).last() == "102,391.9"
}

test "nothing that she tabs back to is hidden under the pinned column" {
  set_time_limit(120s)
  tab = open_sheet(long_day())
  tab.resize(each(390, 1100), 800)
  tab.focus("Leg 12: Passes")
  pinned = tab.bounding_box(css(".results th"))
  while not tab.is_focused("Weight of Parcel 59") {
    tab.press("shift+tab")
    expect tab.bounding_box(css(":focus")).x >= pinned.x + pinned.width
  }
}

test "the grid stays put when the report changes, with just its foot in view" {
  tab = open_tab("/")
  tab.type("Weight of Generator", "é😀 <b>")
  report = tab.bounding_box(css(".report"))
  expect report.y < 0.0 < report.y + report.height
  tab.click("Add freight")
  expect tab.count(css(".load")) == 9
}

test "no run of clicks and typing breaks the page" {
  set_time_limit(120s)
  simulate(only: [], () => open_tab("/").run_random_steps(40))
}
