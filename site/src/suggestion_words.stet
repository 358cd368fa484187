// How each kind of suggestion is worded.
import ./day { Day }
import ./fuel
import ./sheet { Sheet }
import ./suggestions { Remedy, Suggestion }
import ./ways
import ./weighing { known_weight }
import ./words { compartment_name, gallons, inches, load_label, load_labels, pounds, stop_name }

pub fn title(sheet: Sheet, remedy: Remedy) -> Text {
  match remedy {
    :move(move) =>
      "{load_label(sheet.day, move.load)} to {compartment_name(sheet.papers, move.to.id)}"
    :way(:less_fuel(stop, less)) =>
      "Take off from {stop_name(sheet.day, stop)} with {gallons(less.units)}"
    :way(:leave(loads)) => "Leave {load_labels(sheet.day, loads)}"
  }
}

pub fn note(sheet: Sheet, suggestion: Suggestion) -> Text {
  match suggestion.remedy {
    :move(move) => {
      from = compartment_name(sheet.papers, move.load.compartment)
      "From {from} · {inches(suggestion.margin)} to spare"
    }
    :way(:less_fuel(stop, less)) => {
      entered = sheet.day.stops[stop].fuel else panic("only a figure can be lowered")
      lightened = ways.after(sheet.day, :less_fuel(stop, less))
      drain = to_drain(lightened, stop).map(it => " · drain {it}") else ""
      "{gallons(entered.units - less.units)} less{drain}"
    }
    :way(:leave(loads)) => pounds(loads.sum(known_weight))
  }
}

pub fn button_label(sheet: Sheet, remedy: Remedy) -> Text {
  match remedy {
    :move(_) => "Move {title(sheet, remedy)}"
    :way(:less_fuel(_, _)) => "Set fuel: {title(sheet, remedy)}"
    :way(:leave(_)) => title(sheet, remedy)
  }
}

pub table preview_label(remedy: Remedy) -> Str {
  :move(_) => "after the move"
  :way(_)  => "once lightened"
}

// `changed` is the sheet once the remedy has been applied.
pub fn notice(changed: Sheet, remedy: Remedy) -> Text {
  match remedy {
    :move(_) => "Moved {title(changed, remedy)}."
    :way(:less_fuel(stop, less)) => {
      drain = to_drain(changed.day, stop).map(it => " Drain {it} there.") else ""
      "Set the fuel at {stop_name(changed.day, stop)} to {gallons(less.units)}.{drain}"
    }
    :way(:leave(loads)) => "Left {load_labels(changed.day, loads)} behind."
  }
}

fn to_drain(day: Day, stop: Size) -> Text? {
  :drain(amount) = try fuel.change_before(day, stop) else return none
  gallons(amount.units)
}
