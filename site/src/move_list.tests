import test_tabs { css, open_tab }
import ./page_helpers {
  all_pass, as_the_sample, choose_leg, enter, listed_moves, read_all, results, saved_sheet,
}
import ./sample

with test_tabs

test "the moves that work are listed, with the widest margin first" {
  tab = open_tab("/")
  expect tab.texts(css(".moves strong")) == [
    "Teacher to Front seats",
    "Outboard to Middle row",
    "Teacher to Middle row",
    "Generator to Middle row",
  ]
  expect tab.texts(css(".moves small")) == [
    "From Rear row · 3.66 in to spare",
    "From Tail locker · 2.19 in to spare",
    "From Rear row · 1.54 in to spare",
    "From Rear row · 1.21 in to spare",
  ]
}

test "each of the sample's moves makes the whole day pass" {
  (name, compartment) = each(
    ("Teacher", "Front seats"),
    ("Outboard", "Middle row"),
    ("Teacher", "Middle row"),
    ("Generator", "Middle row"),
  )
  tab = open_tab("/")
  tab.click("Move {name} to {compartment}")
  expect results(tab) == all_pass
  expect tab.is_visible("Leg 3 is within limits") and tab.count(css(".moves")) == 0
}

test "a move changes one load's compartment, and nothing else that's saved" {
  tab = open_tab("/")
  tab.click("Move Generator to Middle row")
  var wanted = sample.first_sheet()
  wanted.day.loads[5].compartment = sample.middle
  expect saved_sheet(tab) == wanted
}

test "a move is withdrawn once a figure that she's still typing would make it break a leg" {
  tab = open_tab("/")
  tab.resize(1366, 850)
  tab.type("Weight of Groceries", "281")
  tab.point_at("Move Outboard to Middle row", 9.0, 9.0)
  tab.pointer_down()
  tab.pointer_up()
  expect results(tab) == as_the_sample
  expect listed_moves(tab) == "Teacher to Front seats | Teacher to Middle row"
}

test "a move is withdrawn once a change in another tab would make it break a leg" {
  (tab, other) = (open_tab("/"), open_tab("/"))
  tab.hover("Move Outboard to Middle row")
  enter(other, "Weight of Groceries", "281")
  expect listed_moves(tab) == "Teacher to Front seats | Teacher to Middle row"
}

test "pointing at a move shows it on the chart, and changes nothing" {
  tab = open_tab("/")
  tab.hover("Move Teacher to Front seats")
  expect tab.attribute(css(".preview line"), "x2") == "207.6"
  expect results(tab) == as_the_sample
  tab.hover("Add freight")
  expect tab.count(css(".preview")) == 0
}

test "a move says what it does for the other legs that fail" {
  tab = open_tab("/")
  enter(tab, "Weight of Outboard", "181")
  enter(tab, "Weight of Groceries", "200")
  enter(tab, "Reserve", "25")
  expect listed_moves(tab) == "Outboard to Middle row"
  expect tab.has_text(css(".moves small"), "also mends legs 1 and 2 · leg 4 still fails")
}

test "on a bad day, a move names the other legs once" {
  tab = open_tab("/")
  enter(tab, "Weight of Groceries", "410")
  enter(tab, "Reserve", "25")
  tab.click("Aircraft")
  enter(tab, "Name of Rear row", "Baggage area A")
  enter(tab, "Name of Tail locker", "Baggage area B")
  tab.click("The day")
  expect read_all(tab, ".moves li:first-child div > *")
    == "Teacher to Front seats | From Baggage area A · 3.66 in to spare · legs 1, 2 and 4 still fail"
}

test "a leg that's too heavy is told why no move works" {
  tab = open_tab("/")
  enter(tab, "Weight of Groceries", "400")
  choose_leg(tab, 1)
  expect tab.is_visible("No single move works")
  expect tab.has_text(css(".advice"), "can't make the aircraft lighter")
}

test "the list of moves says when loads weren't tried" {
  tab = open_tab("/")
  enter(tab, "Weight of Mail sacks", "")
  expect listed_moves(tab) == "Teacher to Front seats | Teacher to Middle row"
  expect tab.is_visible("Loads that also ride an incomplete leg weren't tried.")
}

test "a move that mends more legs comes before one with a wider margin" {
  tab = open_tab("/")
  enter(tab, "Weight of Mail sacks", "70")
  tab.type("Compartment of Mail sacks", "Tail locker")
  expect tab.texts(css(".moves strong"))[..3]
    == ["Outboard to Belly pod", "Outboard to Middle row", "Teacher to Front seats"]
}

test "a move isn't offered if it would take a failing leg further past its limit" {
  tab = open_tab("/")
  enter(tab, "Weight of Mail sacks", "251")
  expect results(tab) == "Fails | Passes | Fails | Passes"
  expect listed_moves(tab)
    == "Teacher to Front seats | Outboard to Middle row | Teacher to Middle row | Generator to Middle row"
}

test "a move says which of two loads with one name it means" {
  tab = open_tab("/")
  enter(tab, "Name of Generator", "Mail")
  tab.click("Add freight")
  enter(tab, "Weight of Unnamed freight", "5")
  tab.type("Compartment of Unnamed freight", "Rear row")
  enter(tab, "Name of Unnamed freight", "Mail")
  expect tab.texts(css(".moves strong")).filter(it => it.starts_with("Mail"))
    == ["Mail (145 lb, stop 1 to 4) to Middle row"]
}

test "she isn't told that it would take several moves when it's the pilot who's misplaced" {
  tab = open_tab("/")
  tab.type("Compartment of Pilot", "Tail locker")
  choose_leg(tab, 4)
  expect tab.has_text(css(".advice"), "The pilot wasn't tried")
}

test "freight in a full row fails its legs, until it or a passenger moves" {
  tab = open_tab("/")
  tab.type("Compartment of Outboard", "Front seats")
  expect results(tab) == "Fails | Fails | Passes | Passes"
  for leg in [2, 1] {
    choose_leg(tab, leg)
    expect read_all(tab, ".findings p")
      == "Front seats: 2 people and freight need 3 seats, and the row has 2."
  }

  expect listed_moves(tab) == "Outboard to Middle row | Health aide to Rear row"
  expect tab.texts(css(".moves small")) == [
    "From Front seats · 4.04 in to spare · also mends leg 2",
    "From Front seats · 2.39 in to spare · also mends leg 2",
  ]
}

test "freight is offered the seat beside the pilot only once that row has a weight limit" {
  tab = open_tab("/")
  tab.click("Remove Health aide")
  to_middle = "Outboard to Middle row | Teacher to Middle row | Generator to Middle row"
  expect listed_moves(tab) == "Teacher to Front seats | {to_middle}"
  tab.click("Aircraft")
  enter(tab, "Limit of Front seats", "270")
  tab.click("The day")
  expect listed_moves(tab) == "Outboard to Front seats | {to_middle} | Dry fish to Front seats"
  notes = tab.texts(css(".moves small"))
  expect notes.first() == "From Tail locker · 3.60 in to spare"
  expect notes.last() == "From Belly pod · 0.48 in to spare"
}

test "freight may join freight beside a passenger, and keeps its seat on a later leg" {
  tab = open_tab("/")
  tab.click("Aircraft")
  enter(tab, "Limit of Rear row", "445")
  tab.click("The day")
  tab.click("Add freight")
  enter(tab, "Weight of Unnamed freight", "10")
  tab.type("Compartment of Unnamed freight", "Front seats")
  tab.type("Pickup of Unnamed freight", "4 Kalskag")
  expect listed_moves(tab)
    == "Outboard to Middle row | Teacher to Middle row | Generator to Middle row | Outboard to Rear row"
  expect tab.texts(css(".moves small")).last() == "From Tail locker · 1.06 in to spare"
}
