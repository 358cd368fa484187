import test_tabs { css, open_tab }
import ./page_helpers { all_incomplete, as_the_sample, enter, read_all, results, saved_sheet }
import ./sample

with test_tabs

// It finds the fields by tabbing, so it also tries any that are added later.
test "every figure that's turned down is as if emptied, with a notice, until one Undo" {
  set_time_limit(120s)
  (screen, figures) = each(("The day", 8 + 4 + 2 + 1), ("Aircraft", 7 + 14 + 9))
  tab = open_tab("/")
  tab.click("Refuel before leg 3")
  enter(tab, "Fuel at takeoff on leg 3", "60.5")
  before = saved_sheet(tab)
  tab.click(screen)

  var tried = 0
  while not tab.is_focused("Bring back the sample") {
    tab.press("tab")
    focused = css("input:focus")
    if tab.count(focused) == 0 or tab.value(focused).to_float() is none { continue }
    (field, shown) = (tab.name_of(focused), tab.value(focused))
    tried += 1

    enter(tab, field, "")
    emptied = saved_sheet(tab)
    tab.click("Undo")
    enter(tab, field, "{shown} or so")
    if field == "Limit of Middle row" or field == "Limit of Rear row" {
      expect tab.value(field) == shown
    } else {
      expect tab.value(field) == "" and saved_sheet(tab) == emptied
      expect tab.count(css(".missing:focus")) == 1
      tab.click("Undo")
    }

    expect tab.texts(css("[data-kind]")).any(notice => notice.contains("“{field}” takes "))
    expect tab.value(field) == shown and saved_sheet(tab) == before
    tab.focus(field)
  }

  expect tried == figures
}

test "a slip gets one notice, which names the field and says what it takes" {
  tab = open_tab("/")
  enter(tab, "Weight of Groceries", each("240", ""))
  tab.type("Weight of Groceries", "400 lb")
  tab.click("Weight of Outboard")
  expect read_all(tab, "[data-kind]")
    == "“Weight of Groceries” takes a number from 0.1 to 99,999.9, with at most one decimal, and not “400 lb”. ×"
  expect not tab.screen().contains("isn't valid") and tab.count(css(":invalid")) == 0
  expect tab.value("Weight of Groceries") == ""
}

test "a slip blanks its figure however she leaves it" {
  set_time_limit(120s)
  tab = open_tab("/")
  tab.type("Weight of Groceries", "400 lb")
  match each("click", "print", "reload", "close", "hide") {
    "click" => tab.click("Aircraft")
    "print" => tab.set_printing(true)
    "reload" => tab.reload()
    "close" => tab.close()
    else => tab.hide()
  }

  expect results(open_tab("/")) == "Incomplete | Incomplete | Fails | Passes"
}

test "a reserve that's turned down holds up every leg, but 0 is allowed" {
  tab = open_tab("/")
  enter(tab, "Reserve", "25 gal")
  expect results(tab) == all_incomplete
  enter(tab, "Reserve", "0")
  expect results(tab) == as_the_sample
}

test "a row of seats keeps its limit through a slip, and a cargo hold doesn't" {
  set_time_limit(120s)
  (field, shown, outcome) = each(
    ("Limit of Middle row", "400.0", as_the_sample),
    ("Limit of Front seats", "", as_the_sample),
    ("Limit of Belly pod", "", all_incomplete),
  )
  tab = open_tab("/")
  tab.click("Aircraft")
  for _ in 0..2 {
    enter(tab, field, "abc")
    expect tab.value(field) == shown
  }

  tab.click("The day")
  expect results(tab) == outcome
}

test "a slip doesn't lift a row's limit while its seats are blank" {
  tab = open_tab("/")
  tab.click("Aircraft")
  enter(tab, "Seats in Middle row", "two")
  enter(tab, "Limit of Middle row", "abc")
  enter(tab, "Seats in Middle row", "2")
  expect saved_sheet(tab)?.papers.compartments[2].max_weight == 400
}

test "each kind of figure says what it takes, and takes the figure at the end of its range" {
  set_time_limit(120s)
  (field, slip, takes, extreme) = each(
    (
      "Empty arm, in",
      "1000",
      "a number from -999.99 to 999.99, with at most two decimals",
      "-999.99",
    ),
    ("Fuel weight, lb a gallon", "4.99", "a number from 5 to 8, with at most two decimals", "8"),
    ("Usable fuel, gal", "80.55", "a number from 0 to 9,999.9, with at most one decimal", "0"),
    ("Seats in Rear row", "1.5", "a whole number from 0 to 99", "99"),
  )
  tab = open_tab("/")
  tab.click("Aircraft")
  enter(tab, field, extreme)
  expect tab.value(field) == extreme and tab.count(css("[data-kind]")) == 0
  expect saved_sheet(tab) is some(saved) and saved != sample.first_sheet()
  tab.click("Undo")
  enter(tab, field, slip)
  expect read_all(tab, "[data-kind]") == "“{field}” takes {takes}, and not “{slip}”. ×"
  expect tab.value(field) == ""
  tab.click("The day")
  expect results(tab) == all_incomplete
}
