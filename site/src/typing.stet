// A field's entry counts once she presses Enter, leaves the field or the page, or prints. Otherwise
// it would be lost, or be read beside results that were worked out without it.
import browser

var unfinished: HTMLInputElement? = none
var ids_given = 0

pub fn watch_entries() {
  document.on_input(event => {
    @unfinished = event.target?.as<HTMLInputElement>()
    if event.as<InputEvent>()?.input_type is some("historyUndo" | "historyRedo") { finish_entry() }
  })

  document.on_change(_ => @unfinished = none)

  // By now the browser has sent a change, unless the text is the same as when it last sent one. The
  // sheet may have moved on since then.
  document.on_keyup(event => if event.key == "Enter" { finish_entry() })
  window.on_blur(_ => finish_entry(), capture: true)

  document.on_visibilitychange(_ => finish_entry())
  window.on_pagehide(_ => finish_entry())
  window.on_beforeprint(_ => finish_entry())
}

// Blurring the field instead would drop an entry that follows one that was turned down.
fn finish_entry() {
  field = @unfinished.take() else return

  // `report_change` finds a field by its id, and most have none.
  if field.id.is_empty() {
    @ids_given += 1
    field.id = "entry-{@ids_given}"
  }

  Window.report_change(field.id)
}
