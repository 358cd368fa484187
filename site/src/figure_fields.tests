import test_tabs { css, open_tab }
import ./page_helpers { enter, saved_sheet }

with test_tabs

// It finds the fields by tabbing, so it also tries any that are added later.
test "every figure that's turned down is as if emptied, with a notice, until one Undo" {
  set_time_limit(120s)
  (screen, figures) = each(("The day", 8 + 4 + 2 + 1), ("Aircraft", 7 + 14 + 9))
  tab = open_tab("/")
  tab.click("Refuel before leg 3")
  enter(tab, "Fuel at takeoff on leg 3", "60")
  before = saved_sheet(tab)
  tab.click(screen)

  var tried = 0
  while not tab.is_focused("Bring back the sample") {
    tab.press("tab")
    focused = css("input:focus")
    if tab.count(focused) == 0 or tab.value(focused).to_float() is none { continue }
    (field, shown) = (tab.name_of(focused), tab.value(focused))
    tried += 1

    enter(tab, field, "")
    emptied = saved_sheet(tab)
    tab.click("Undo")
    enter(tab, field, "{shown} or so")
    if field == "Limit of Middle row" or field == "Limit of Rear row" {
      expect tab.value(field) == shown
    } else {
      expect tab.value(field) == "" and saved_sheet(tab) == emptied
      expect tab.count(css(".missing:focus")) == 1
      tab.click("Undo")
    }

    expect tab.texts(css("[data-kind]")).any(notice => notice.contains("“{field}” takes "))
    expect tab.value(field) == shown and saved_sheet(tab) == before
    tab.focus(field)
  }

  expect tried == figures
}
