// How figures and names are written on the page.
import ./day { Day, Load }
import ./fuel { FuelChange }
import ./papers { CompartmentId, Papers }
import ./units { Mass }

// A weight or an amount of fuel, with its tenths only if it has some.
pub fn tenths(amount: Int) -> Text {
  require amount >= 0

  whole = (amount / 10).with_commas()
  if amount % 10 == 0 { whole } else { "{whole}.{amount % 10}" }
}

pub fn tenths_or_unknown(amount: Int?) -> Text { tenths(amount else return "?") }

pub fn hundredths(amount: Int) -> Text {
  sign = if amount < 0 { "−" } else { "" }
  "{sign}{amount.abs() / 100}.{(amount.abs() % 100).zero_pad(2)}"
}

pub fn pounds(amount: Int) -> Text { "{tenths(amount)} lb" }
pub fn gallons(amount: Int) -> Text { "{tenths(amount)} gal" }
pub fn inches(amount: Int) -> Text { "{hundredths(amount)} in" }

pub fn weight_and_balance(mass: Mass) -> Text {
  "{pounds(mass.weight)} at {inches(mass.balance())}"
}

pub fn fuel_change(change: FuelChange) -> Text {
  match change {
    :add(amount) => "Add {gallons(amount.units)}"
    :drain(amount) => "Drain {gallons(amount.units)}"
  }
}

expect pounds(34_560) == "3,456 lb"
expect gallons(5) == "0.5 gal"
expect inches(-5) == "−0.05 in"

pub fn load_name(load: Load) -> Text { name_or(load.name, "Unnamed {load.kind.name}") }

// Enough to pick the load out on the ramp, where several may be called "Mail".
pub fn load_label(day: Day, load: Load) -> Text {
  name = load_name(load)
  if not day.loads.any(it => it.id != load.id and load_name(it).equals_no_case_ascii(name)) {
    return name
  }

  ride = day.ride(load).map(it => ", stop {it.from + 1} to {it.to + 1}") else ""
  "{name} ({tenths_or_unknown(load.weight?.units)} lb{ride})"
}

pub fn load_labels(day: Day, loads: [Load]) -> Text {
  listed(loads.map(load => load_label(day, load)))
}

// Returns none if a weight is missing.
pub fn total_weight(loads: [Load]) -> Text? {
  weights = loads.filter_map(load => load.weight?.units)
  if weights.size == loads.size { pounds(weights.sum()) } else { none }
}

pub fn stop_name(day: Day, at: Size) -> Text {
  name_or(day.stops.get(at)?.name else "", "Stop {at + 1}")
}

pub fn leg_name(day: Day, leg: Size) -> Text { "{stop_name(day, leg)} → {stop_name(day, leg + 1)}" }

pub fn leg_numbers(legs: [Size]) -> Text {
  noun = if legs.size == 1 { "leg" } else { "legs" }
  "{noun} {listed(legs.map(leg => "{leg + 1}"))}"
}

fn listed(items: [Text]) -> Text {
  require not items.is_empty()

  last = items.size - 1
  if last == 0 { items[0] } else { "{items[..last].join(", ")} and {items[last]}" }
}

expect leg_numbers([3]) == "leg 4"
expect leg_numbers([0, 1]) == "legs 1 and 2"
expect leg_numbers([0, 1, 3]) == "legs 1, 2 and 4"

pub fn compartment_name(papers: Papers, id: CompartmentId?) -> Text {
  at = papers.compartments.find_where(it => id == it.id) else return "Not stowed"
  name_or(papers.compartments[at].name, "Compartment {at + 1}")
}

pub fn aircraft_name(papers: Papers) -> Text { name_or(papers.name, "Your aircraft") }

pub fn name_or(name: Str, fallback: Str) -> Text {
  if name.is_blank() { fallback } else { name.trim() }
}
