// A field's entry counts once she presses Enter, leaves the field or the page, or prints. Otherwise
// it would be lost, or be read beside results that were worked out without it.
import browser

var unfinished: HTMLInputElement? = none
var ids_given = 0

// Every field is one of these, so that `take_back` can find what the sheet has for it.
pub view Entry(entered: Str, ...input) {<input data-entered={entered} .../>}

pub fn watch_entries() {
  document.on_input(event => @unfinished = event.target?.as<HTMLInputElement>())
  document.on_change(_ => @unfinished = none)

  // By now the browser has sent a change, unless the text is the same as when it last sent one. The
  // sheet may have moved on since then.
  document.on_keyup(event => if event.key == "Enter" { finish_entry() })
  window.on_blur(_ => finish_entry(), capture: true)

  document.on_visibilitychange(_ => finish_entry())
  window.on_pagehide(_ => finish_entry())
  window.on_beforeprint(_ => finish_entry())
}

// A field may have gone with its row, as when another tab removes that.
pub fn is_unfinished() -> Bool { @unfinished?.is_connected == true }

// Puts back what the sheet has.
pub fn take_back() {
  field = @unfinished.take() else return
  field.value = field.get_attribute("data-entered") else ""
}

// Blurring the field instead would drop an entry that follows one that was turned down.
fn finish_entry() {
  field = @unfinished.take() else return

  // `report_change` finds a field by its id, and most have none.
  if field.id.is_empty() {
    @ids_given += 1
    field.id = "entry-{@ids_given}"
  }

  Window.report_change(field.id)
}
