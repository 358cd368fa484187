// The sheet that's open, and all that's worked out from it.
import storage
import extra/undo
import widgets/toasts
import ./checking { Checks }
import ./day { Day, Load, LoadId }
import ./papers { Papers }
import ./sample
import ./sheet { Sheet }
import ./suggestions { Remedy }

var history = undo.History<Sheet>.new()
live store = storage.slot("load-sheet", sample.first_sheet(), on.outside_change: @history.clear())

pub live is_unreadable = @store.is_unreadable
pub live can_undo = @history.can_undo()
pub live can_redo = @history.can_redo()

pub live current = @store.value
pub live typed = @current.papers
pub live today = @current.day
pub live checks = Checks(@current)
pub live plane = @checks.plane
pub live masses = @checks.masses()
pub live strip_limits = @checks.strip_limits()
pub live has_incomplete_leg = @today.legs().any(leg => @checks.of_leg(leg) is none)

live first_to_mend = @today.legs().find_where(leg => @checks.verdict(leg) != :passing) else 0
var wanted_leg = @first_to_mend

// The leg that was chosen may have gone with its stop.
pub live chosen_leg: Size = min(@wanted_leg, @today.leg_count() - 1)

pub fn choose_leg(leg: Size) { @wanted_leg = leg }

// A tab that's frozen, or kept for the Back button, doesn't hear what other tabs save.
task catch_up {
  loop {
    await Window.wait_for(["visibilitychange", "pageshow"])
    @store.read_again()
  }
}

// Returns none if the page was showing an old sheet, since a row's number or a move that works on
// that one may mean something else on the new one.
fn sheet_to_edit() -> Sheet? {
  shown = copy @current
  @store.read_again()
  if @current == shown { return shown }
  toasts.show("Another tab had changed the sheet. Check it, and try again.", kind: :error)
  none
}

// Makes a change as one step that can be undone. Returns false if the sheet was out of date.
pub fn change(make_change: fn(edit Sheet)) -> ignorable Bool {
  var next = sheet_to_edit() else return false
  @history.change(edit next, make_change)
  @store.set(next)
  true
}

pub fn open_sheet(other: Sheet) {
  change(it => it = copy other)
  choose_leg(@first_to_mend)
}

pub fn undo_change() {
  var next = sheet_to_edit() else return
  if @history.undo(edit next) { @store.set(next) }
}

pub fn redo_change() {
  var next = sheet_to_edit() else return
  if @history.redo(edit next) { @store.set(next) }
}

pub fn change_papers(make_change: fn(edit Papers)) { change(it => make_change(edit it.papers)) }

pub fn change_day(make_change: fn(edit Day)) -> ignorable Bool {
  change(it => make_change(edit it.day))
}

pub fn change_load(id: LoadId, make_change: fn(edit Load)) {
  change_day(day => {
    if edit day.loads.first_where(load => load.id == id) is some(load) { make_change(edit load) }
  })
}

pub fn apply(remedy: Remedy) -> Bool { change(it => it.apply(remedy)) }

pub fn remove_load(id: LoadId) { change_day(day => day.loads.retain(load => load.id != id)) }
