// Ctrl+Z and Ctrl+Shift+Z are the page's Undo and Redo, in a field too. Over typing that she hasn't
// entered, Ctrl+Z only takes that back.
import browser
import widgets/shortcuts { Command }
import ./state
import ./typing

type Step = undo | redo

const commands = [
  Command { id: Step.undo, label: "Undo", keys: "mod+z" },
  Command { id: Step.redo, label: "Redo", keys: "mod+shift+z" },
]

var listener = shortcuts.Listener()

pub fn hear_key(key: KeyEvent) {
  // The listener would leave these keys to a field.
  match @listener.press(KeyEvent { ..key, in_text_field: false }, commands) else return {
    :undo if typing.is_unfinished() => typing.take_back()
    :redo if typing.is_unfinished() => {}
    :undo => state.undo_change()
    :redo => state.redo_change()
  }
}

// The browser's own history has every field's typing, and none of the sheet's other changes.
pub fn hold_off_browser_undo() {
  document.on_beforeinput(event => {
    if event.input_type is "historyUndo" | "historyRedo" { event.prevent_default() }
    if event.input_type == "historyUndo" { typing.take_back() }
  })

  // The browser doesn't always ask first, as when an extension tells it to undo. The window hears
  // of that after the document, so `typing` already knows which field was changed.
  window.on_input(event => {
    if event.as<InputEvent>()?.input_type is some("historyUndo" | "historyRedo") {
      typing.take_back()
    }
  })
}
