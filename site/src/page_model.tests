// No claim says what a view draws, so these open random sheets, and compare the page with the
// model.
import test_tabs { BrowserTab, css }
import ./model { Leg, Mend, fly, mends }
import ./page_helpers { choose_leg, open_sheet, read_all, saved_sheet }
import ./papers { CompartmentId }
import ./random_sheets {
  first_found, random_mail_run, random_sheet, sheet_with_strips, sheet_with_ticks,
}
import ./sheet { Sheet }
import ./verdict { Breach, Verdict }
import ./way_model { Relief, reliefs }
import ./words

with test_tabs

table heading(outcome: Verdict) -> Str {
  :passing    => "is within limits"
  :failing    => "is out of limits"
  :incomplete => "can't be checked yet"
}

fn expect_results(tab: BrowserTab, legs: [Leg]) {
  labels: List<Text> = legs.map(leg => "{leg.verdict().label}")
  expect tab.texts(css(".results .verdict")) == labels
  expect tab.texts(css(".leg-tabs .verdict")) == labels
}

fn expect_grid(tab: BrowserTab, sheet: Sheet, legs: [Leg]) {
  for row, load in sheet.day.loads {
    weight = words.tenths_or_unknown(load.weight?.units)
    expect tab.texts(css(".load:nth-child({row + 1}) .bar")).size
      == legs.count(leg => leg.cabin.has(load))
    for at, cell in tab.texts(css(".load:nth-child({row + 1}) .ride")) {
      expect cell == if legs[at].cabin.has(load) { weight } else { "" }
    }
  }

  columns = legs.flat_map(leg => [leg.flight?.takeoff, leg.flight?.landing])
  expect tab.texts(css(".total-weight .phase"))
    == columns.map(it => words.tenths_or_unknown(it?.mass.weight))
  expect tab.texts(css(".balance-point .phase"))
    == columns.map(it => it.map(point => words.hundredths(point.mass.balance())) else "?")
}

// Just the figures and points that break a limit are marked.
fn expect_marks(tab: BrowserTab, legs: [Leg]) {
  flights = legs.filter_map(leg => leg.flight)
  points = flights.flat_map(it => [it.takeoff, it.landing])
  heavy = points.filter(it => it.broken.any(limit => limit is :weight(_) | :balance(_, :above)))
  tilted = points.filter(it => it.margin is some(room) and room < 0)
  expect tab.texts(css(".total-weight .out")) == heavy.map(it => words.tenths(it.mass.weight))
  expect tab.texts(css(".balance-point .out"))
    == tilted.map(it => words.hundredths(it.mass.balance()))
  expect tab.count(css(".plots [data-verdict=passing]")) == points.count(it => it.broken.is_empty())
  expect tab.count(css(".fuel-aboard .takeoff.out")) == flights.count(it => it.broken.has(:tanks))
  expect tab.texts(css(".fuel-aboard .landing.out"))
    == flights.filter(it => it.broken.has(:reserve)).map(it => words.tenths(it.landing.gallons))
}

// Ends by making the last move, and undoing it.
fn expect_moves(tab: BrowserTab, wanted: [Mend]) {
  names = wanted.map(it => "Load {Int(it.load)} to Bay {Int(it.to)}")
  expect tab.texts(css(".moves strong")) == names
  failing = wanted.map(it => it.leaves_failing).filter(legs => not legs.is_empty())
  expect tab.texts(css(".moves .danger")) == failing.map(legs => match legs {
    [leg] => "· leg {leg + 1} still fails"
    else => "· {words.leg_numbers(legs)} still fail"
  })

  last = wanted.last() else return
  tab.click("Move {names[names.size - 1]}")
  expect saved_sheet(tab) == last.sheet
  tab.click("Undo")
}

// What she'd have to drain at the stop whose fuel the way lowers.
fn drained_by(relief: Relief) -> Text? {
  :less_fuel(stop, _) = relief.way else return none
  words.gallons(try fly(relief.sheet)[stop].drained)
}

// If there's a sentence on draining, the text has it, and otherwise no word of that.
fn expect_draining(text: Str, sentence: Text?) {
  expect text.lower_ascii().contains("drain") == (sentence is not none)
  if sentence is some(wanted) { expect text.contains(wanted) }
}

// Ends by taking the last way, and undoing it.
fn expect_ways(tab: BrowserTab, wanted: [Relief]) {
  expect tab.texts(css(".ways strong")) == wanted.map(it => match it.way {
    :less_fuel(stop, gallons) => "Take off from Stop {stop + 1} with {words.gallons(gallons.units)}"
    :leave(loads) => "Leave {loads.map(load => load.name).join(" and ")}"
  })

  for at, note in tab.texts(css(".ways small")) {
    expect_draining(note, drained_by(wanted[at]).map(it => " less · drain {it}"))
  }

  last = wanted.last() else return
  tab.click(css(".ways li:last-child button"))
  expect saved_sheet(tab) == last.sheet
  tab.click("Undo")
}

test "the page shows what the model works out, and offers its moves and its ways" {
  set_time_limit(120s)
  expect_page(random_sheet(each(0..40)))
}

test "the page agrees with the model when some loads are left behind" {
  set_time_limit(120s)
  expect_page(sheet_with_ticks(each(0..10)))
}

test "the page agrees with the model when some stops have strip limits" {
  set_time_limit(120s)
  expect_page(sheet_with_strips(each(0..10)))
}

test "the page agrees with the model when a way, or her own figure, means draining fuel" {
  set_time_limit(120s)
  has_it = each("way", "passing", "failing", "incomplete")
  sheet = first_found(each(0, 1000), seed => if_it_drains(sheet_with_strips(seed), has_it))
  expect_page(sheet)

  tab = open_sheet(sheet)
  tab.set_printing(true)
  lines = tab.texts(css("ul.print-only li"))
  for at, leg in fly(sheet) { expect_draining(lines[at], order_to_drain(leg, at)) }
}

fn order_to_drain(leg: Leg, at: Size) -> Text? {
  "Drain {words.gallons(try leg.drained)} at Stop {at + 1} before takeoff."
}

// `has_it` is "way", or the result of a leg that she drains fuel for.
fn if_it_drains(sheet: Sheet, has_it: Str) -> Sheet? {
  for at, leg in fly(sheet) {
    if leg.drained is not none and leg.verdict().name == has_it { return sheet }
    if has_it != "way" or not mends(sheet, at).is_empty() { continue }
    if reliefs(sheet, at).any(it => drained_by(it) is not none) { return sheet }
  }

  none
}

fn expect_page(sheet: Sheet) {
  (tab, legs) = (open_sheet(sheet), fly(sheet))
  expect_results(tab, legs)
  expect_grid(tab, sheet, legs)
  expect_marks(tab, legs)
  for at, leg in legs {
    choose_leg(tab, at + 1)
    expect tab.texts(css(".findings h2")) == ["Leg {at + 1} {heading(leg.verdict())}"]
    expect_draining(read_all(tab, ".findings"), order_to_drain(leg, at))
    moves = mends(sheet, at)
    expect_moves(tab, moves)
    expect_ways(tab, if moves.is_empty() { reliefs(sheet, at) } else { [] })
  }
}

test "loads that differ can be told apart in every list of what to stow, whatever they're called" {
  set_time_limit(120s)
  var sheet = random_mail_run(each(0..6))
  for row, edit load in sheet.day.loads { load.name = ["Mail", " mail", ""][row % 3] }
  tab = open_sheet(sheet)

  // Each load is listed where it gets on, and again where it gets off.
  loads = sheet.day.loads.map(it => (it.weight, it.pickup, it.drop_off, it.compartment))
  expect count_distinct(tab, ".stop dd[data-hue]") == Set.of(loads).size
  for leg in sheet.day.legs() {
    choose_leg(tab, leg + 1)
    expect count_distinct(tab, ".moves strong") == mends(sheet, leg).size
  }
}

fn count_distinct(tab: BrowserTab, selector: Str) -> Int {
  Set.of(tab.texts(css(selector)).map(it => it.lower_ascii())).size
}

type Untried = pilot | unlimited_row

test "a page that lists no move says what it didn't try, if that would have mended the leg" {
  set_time_limit(120s)
  (untried, reason) = each(
    (Untried.pilot, "The pilot wasn't tried"),
    (Untried.unlimited_row, "freight in a row with no weight limit"),
  )
  (sheet, leg) = first_found(each(0, 500), seed => leg_mended_only_by(untried, random_sheet(seed)))
  tab = open_sheet(sheet)
  choose_leg(tab, leg + 1)
  expect tab.has_text(css(".advice"), reason)
}

fn leg_mended_only_by(untried: Untried, sheet: Sheet) -> (Sheet, Size)? {
  for at, leg in fly(sheet) {
    if leg.verdict() != :failing or not mends(sheet, at).is_empty() { continue }
    for row, load in sheet.day.loads {
      for bay in sheet.papers.compartments {
        is_unlimited = load.kind == :freight and bay.max_weight is none
        if not (if untried == :pilot { load.kind == :pilot } else { is_unlimited }) { continue }
        var moved = copy sheet
        moved.day.loads[row].compartment = bay.id
        if fly(moved)[at].verdict() == :passing { return (sheet, at) }
      }
    }
  }

  none
}

test "each limit fails a leg on the page, even when it's the only one that's broken" {
  set_time_limit(120s)
  limit = each(
    Breach.weight(:takeoff),
    Breach.weight(:landing),
    Breach.balance(:takeoff, :forward),
    Breach.balance(:landing, :forward),
    Breach.balance(:takeoff, :aft),
    Breach.balance(:landing, :aft),
    Breach.balance(:takeoff, :above),
    Breach.compartment(CompartmentId(1)),
    Breach.seats(CompartmentId(1)),
    Breach.tanks,
    Breach.reserve,
  )
  sheet = first_found(0, seed => if_a_leg_breaks_only(limit, random_sheet(seed)))
  (tab, legs) = (open_sheet(sheet), fly(sheet))
  expect_results(tab, legs)
  expect_marks(tab, legs)
}

fn if_a_leg_breaks_only(limit: Breach, sheet: Sheet) -> Sheet? {
  if fly(sheet).any(leg => leg.flight?.broken == [limit]) { sheet } else { none }
}
