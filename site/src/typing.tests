import random
import test_tabs { BrowserTab, css, open_tab }
import ./page_helpers { enter, read_all, results, saved_sheet }
import ./sample
import ./sheet { Sheet }
import ./units { Gallons, Inches, Pounds }

with test_tabs

test "a printout counts a weight that she has typed, even if she hasn't left its field" {
  tab = open_tab("/")
  tab.type("Weight of Mail sacks", "400")
  tab.set_printing(true)
  expect results(tab) == "Fails | Passes | Fails | Passes"
}

test "what's typed in any kind of field is kept, however she leaves the page" {
  set_time_limit(120s)
  (screen, field) = each(
    ("The day", "Weight of Mail sacks"),
    ("The day", "Fuel burned on leg 2"),
    ("The day", "Reserve"),
    ("The day", "Name of stop 2"),
    ("Aircraft", "Max landing weight, lb"),
    ("Aircraft", "Limit of Belly pod"),
  )
  way = each("reload", "close", "hide")
  tab = open_tab("/")
  tab.click(screen)
  tab.type(field, "40.5")
  match way {
    "reload" => tab.reload()
    "close" => tab.close()
    else => tab.hide()
  }

  later = open_tab("/")
  later.click(screen)
  expect later.value(field) == "40.5"
}

test "a compartment's name is kept if she reloads without entering it" {
  tab = open_tab("/")
  tab.click("Aircraft")
  tab.type("Name of Rear row", "Aft bench")
  tab.reload()
  expect read_all(tab, ".moves li:first-child div > *")
    == "Teacher to Front seats | From Aft bench · 3.66 in to spare"
}

test "text that isn't a figure is left off a printout, and its correction counts" {
  tab = open_tab("/")
  enter(tab, "Weight of Mail sacks", "400 lb")
  tab.set_printing(true)
  expect tab.value("Weight of Mail sacks") == ""
  expect results(tab) == "Incomplete | Passes | Fails | Passes"
  tab.set_printing(false)

  tab.type("Weight of Mail sacks", "400")
  tab.set_printing(true)
  expect tab.is_visible("Weight of Mail sacks")
  expect results(tab) == "Fails | Passes | Fails | Passes"
  tab.set_printing(false)
  expect tab.is_focused("Weight of Mail sacks")
}

test "a slip that she hasn't entered is cleared before printing, so paper has what counted" {
  (field, printed) = each(("Weight of Groceries", ""), ("Strip limit at stop 2", "3300.0"))
  tab = open_tab("/")
  enter(tab, "Strip limit at stop 2", "3300")
  tab.type(field, "400 lb")
  tab.set_printing(true)
  expect tab.value(field) == printed and tab.count(css("input:invalid")) == 0
}

test "a figure counts when she enters it again after printing in the middle of an entry" {
  (field, figure, outcome) = each(
    ("Weight of Groceries", "400", "Fails | Passes | Fails | Passes"),
    ("Strip limit at stop 2", "3300", "Passes | Fails | Fails | Passes"),
  )
  tab = open_tab("/")
  enter(tab, field, figure)
  tab.type(field, "")
  tab.set_printing(true)
  tab.set_printing(false)
  expect results(tab) != outcome
  enter(tab, field, figure)
  expect results(tab) == outcome
}

table Field | screen: Str | label: Str {
  strip     | "The day"   | "Strip limit at stop 2"
  weight    | "The day"   | "Weight of Groceries"
  burn      | "The day"   | "Fuel burned on leg 4"
  name      | "The day"   | "Name of stop 2"
  arm       | "Aircraft"  | "Empty arm, in"
}

fn sample_with(field: Field, figure: u8) -> Sheet {
  var sheet = sample.first_sheet()
  match field {
    :strip => sheet.day.stops[1].strip_limit = Pounds(figure)
    :weight => sheet.day.loads[3].weight = Pounds(figure)
    :burn => sheet.day.burns[(sample.kalskag, sample.home)] = Gallons(figure)
    :name => sheet.day.stops[1].name = "{figure}"
    :arm => sheet.papers.empty_arm = Inches(figure)
  }

  sheet
}

// There are only two figures, so that most entries repeat an earlier one.
test "every entry counts, whatever came before it" {
  set_time_limit(120s)
  field = each(Field.strip, Field.weight, Field.burn, Field.name, Field.arm)
  var rng = random.new(Int(field))
  tab = open_tab("/")
  tab.click(field.screen)
  tab.focus(field.label)
  for _ in 0..12 {
    for _ in 0..rng.between(1, 3) {
      if rng.chance(0.5) { tab.type(field.label, ["3", "4", "", "x"][rng.below(4)]) }
      match rng.below(5) {
        0 => tab.press("enter")
        1 => tab.press("ctrl+z")
        2 => tab.press("ctrl+shift+z")
        3 => {
          tab.set_printing(true)
          tab.set_printing(false)
        }
        else => {
          tab.hide()
          tab.show()
        }
      }

      // Print styles hide a blank strip limit, which takes its focus.
      if not tab.is_focused(field.label) { tab.focus(field.label) }
    }

    figure = u8(rng.between(3, 4))
    tab.type(field.label, "{figure}")
    match rng.below(4) {
      0 => tab.press("tab")
      1 => tab.click(css("h1"))
      else => tab.press("enter")
    }

    expect saved_sheet(tab) == sample_with(field, figure)
    expect tab.value(field.label).to_float() == F64(figure)
  }
}
