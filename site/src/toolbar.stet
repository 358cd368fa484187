// The commands that act on the whole sheet.
import browser
import icons { Icon }
import json
import uploads
import widgets/dialog
import widgets/toasts
import ./edits
import ./sheet { Sheet }
import ./state

pub action offer_sheet(other: Sheet, name: Text) {
  skip if running

  detail = "That replaces both the aircraft and the day."
  if await dialog.confirm("Open {name}?", detail: detail, accept: "Replace") {
    state.open_sheet(other)
  }
}

action open_file(file: File) {
  queue if running

  if await Files.read_text(file) is some(text) and json.try_decode<Sheet>(text) is some(other) {
    offer_sheet(other, "this file")
  } else {
    toasts.show("That file isn't a load sheet, so nothing has changed.", kind: :error)
  }
}

fn download() {
  Files.download(File([json.encode(state.current)], "load-sheet.json"))
}

pub view Toolbar(on.new_day) {
  action start_new_day() {
    skip if running

    detail = "The stops, loads and fuel will go. The aircraft and its pilot stay, and so does any load that's left behind, still ticked but with no stops."
    if not await dialog.confirm("Start a new day?", detail: detail, accept: "Clear the day") {
      return
    }

    if state.change_day(day => day = edits.next_day(day)) { await on.new_day() }
  }

  <div class="toolbar">
    <Tool label="Undo" disabled={not state.can_undo} on.click={state.undo_change()}>
      <Icon name={icons.undo_2}/>
    </Tool>
    <Tool label="Redo" disabled={not state.can_redo} on.click={state.redo_change()}>
      <Icon name={icons.redo_2}/>
    </Tool>
    <uploads.FileButton
      class="ghost icon"
      aria-label="Open a sheet"
      data-tip="Open a sheet"
      accept=".json"
      multiple={false}
      on.files={for file in value { open_file(file) }}
    >
      <Icon name={icons.folder_open}/>
    </uploads.FileButton>
    <Tool label="Download this sheet" on.click={download()}><Icon name={icons.download}/></Tool>
    <Tool label="Print" on.click={Window.print()}><Icon name={icons.printer}/></Tool>
    <button on.click={start_new_day()}><Icon name={icons.sunrise}/>"New day"</button>
  </div>
}

view Tool(label: Str, children: view(), ...button) {
  <button class="ghost icon" aria-label={label} data-tip={label} ...>children()</button>
}
