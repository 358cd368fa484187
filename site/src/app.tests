import test_tabs { css, open_tab }
import ./day { Load, LoadId }
import ./edits
import ./page_helpers { enter, open_sheet }
import ./sheet { Sheet }

with test_tabs

test "the sample aircraft is marked as fictional" {
  expect open_tab("/").is_visible("Fictional aircraft · not for flight")
}

test "both screens fit a phone, where every leg's result is in view" {
  tab = open_tab("/")
  tab.resize(390, 800)
  expect not tab.overflows_horizontally(css("html"))
  expect not tab.overflows_horizontally(css(".leg-tabs"))
  tab.click("Aircraft")
  expect not tab.overflows_horizontally(css("html"))
}

// The sample with eight more stops, and five parcels on each of the new legs.
fn long_day() -> Sheet {
  var run = sample.mail_run()
  for leg in 4..12 {
    edits.add_stop(edit run)
    edits.set_burn(edit run, leg, 1)
    for parcel in 0..5 {
      id = leg * 5 + parcel
      (pickup, drop_off) = (run.stops[leg].id, run.stops[leg + 1].id)
      run.loads.push(Load {
        id: LoadId(id),
        kind: :freight,
        name: "Parcel {id}",
        weight: 30,
        compartment: sample.tail,
        pickup,
        drop_off,
      })
    }
  }

  Sheet { papers: sample.jackalope, day: run }
}

test "a long day shows all of its loads and legs" {
  tab = open_sheet(long_day())
  expect tab.count(css(".load")) == 48
  expect tab.count(css(".results [data-verdict=passing]")) == 11
  enter(tab, "Weight of Parcel 59", "99,999.9")
  expect tab.texts(css(".total-weight .landing")).last() == "102,391.9"
}

test "nothing that she tabs back to is hidden under the pinned column" {
  set_time_limit(120s)
  tab = open_sheet(long_day())
  tab.resize(each(390, 1100), 800)
  tab.focus("Leg 12: Passes")
  pinned = tab.bounding_box(css(".results th"))
  while not tab.is_focused("Weight of Parcel 59") {
    tab.press("shift+tab")
    expect tab.bounding_box(css(":focus")).x >= pinned.x + pinned.width
  }
}

test "the grid stays put when the report changes, with just its foot in view" {
  tab = open_tab("/")
  tab.type("Weight of Generator", "é😀 <b>")
  report = tab.bounding_box(css(".report"))
  expect report.y < 0.0 < report.y + report.height
  tab.click("Add freight")
  expect tab.count(css(".load")) == 9
}

test "no run of clicks and typing breaks the page" {
  set_time_limit(120s)
  simulate(only: [], () => open_tab("/").run_random_steps(40))
}
