// The sheet that's open, and all that's worked out from it.
import storage
import extra/undo
import ./aircraft { Aircraft }
import ./day { Day, Load, LoadId }
import ./papers { Papers }
import ./sample
import ./sheet { Sheet }
import ./verdict { Checked, check_leg, verdict_of }

var history = undo.History<Sheet>.new()
live store = storage.slot("load-sheet", sample.first_sheet(), on.outside_change: @history.clear())

pub live is_unreadable = @store.is_unreadable
pub live can_undo = @history.can_undo()
pub live can_redo = @history.can_redo()

pub live current = @store.value
pub live typed = @current.papers
pub live today = @current.day
pub live plane = Aircraft.from_papers(@typed)
live checks = @today.legs().map(leg => check_leg(try @plane, @today, leg))
pub live masses = @checks.filter_map(it => it?.weighed).flat_map(it => [it.takeoff, it.landing])

// Returns none if the leg can't be weighed yet.
pub fn checked(leg: Size) -> Checked? { try @checks.get(leg) }

live first_to_mend = @checks.find_where(it => verdict_of(it) != :passing) else 0
var wanted_leg = @first_to_mend

// The leg that was chosen may have gone with its stop.
pub live chosen_leg: Size = min(@wanted_leg, @today.leg_count() - 1)

pub fn choose_leg(leg: Size) { @wanted_leg = leg }

// Every change to the sheet comes through here, as one step that can be undone.
pub fn change(make_change: fn(edit Sheet)) {
  var next = copy @current
  @history.change(edit next, make_change)
  @store.set(next)
}

pub fn open_sheet(other: Sheet) {
  change(it => it = copy other)
  choose_leg(@first_to_mend)
}

pub fn undo_change() {
  var next = copy @current
  if @history.undo(edit next) { @store.set(next) }
}

pub fn redo_change() {
  var next = copy @current
  if @history.redo(edit next) { @store.set(next) }
}

pub fn change_papers(make_change: fn(edit Papers)) { change(it => make_change(edit it.papers)) }
pub fn change_day(make_change: fn(edit Day)) { change(it => make_change(edit it.day)) }

pub fn change_load(id: LoadId, make_change: fn(edit Load)) {
  change_day(day => {
    if edit day.loads.first_where(load => load.id == id) is some(load) { make_change(edit load) }
  })
}

pub fn remove_load(id: LoadId) { change_day(day => day.loads.retain(load => load.id != id)) }
