// The commands that act on the whole sheet.
import icons { Icon }
import widgets/shortcuts { Command }
import ./state

type Step = undo | redo

const commands = [
  Command { id: Step.undo, label: "Undo", keys: "mod+z" },
  Command { id: Step.redo, label: "Redo", keys: "mod+shift+z" },
]

var listener = shortcuts.Listener()

pub fn hear_key(key: KeyEvent) {
  match @listener.press(key, commands) else return {
    :undo => state.undo_change()
    :redo => state.redo_change()
  }
}

pub view Toolbar() {
  <div class="toolbar">
    <button
      class="ghost icon"
      aria-label="Undo"
      data-tip="Undo"
      disabled={not state.can_undo}
      on.click={state.undo_change()}
    >
      <Icon name={icons.undo_2}/>
    </button>
    <button
      class="ghost icon"
      aria-label="Redo"
      data-tip="Redo"
      disabled={not state.can_redo}
      on.click={state.redo_change()}
    >
      <Icon name={icons.redo_2}/>
    </button>
  </div>
}
