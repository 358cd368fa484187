import widgets/dialog
import widgets/tabs
import widgets/toasts
import widgets/tooltips
import ./briefing { Briefing, PrintedBriefing }
import ./grid { Grid }
import ./papers_form { PapersForm }
import ./sample
import ./state
import ./steady { Steady }
import ./stops { Stops }
import ./toolbar { Toolbar }
import ./typing
import ./undo_keys
import ./words

table Screen | label: Str {
  day        | "The day"
  aircraft   | "Aircraft"
}

var screen = Screen.day

fn show_new_day() {
  @screen = :day
  stops.focus_stop(1)
}

fn watch_fields() {
  typing.watch_entries()
  undo_keys.hold_off_browser_undo()
}

view Page() {
  <div class="app" on.mount={watch_fields()} on.keydown={undo_keys.hear_key(event)}>
    <Masthead/>
    <main>
      <tabs.Panel id="screens" class="screen">
        if state.is_unreadable {
          <p class="alert danger" role="alert">
            "Your saved sheet couldn't be read, so this is the sample."
          </p>
        }
        match @screen {
          :day => {
            <Briefing on.finish_aircraft={@screen = :aircraft}/>
            <PrintedBriefing/>
            <Steady><Grid/></Steady>
            <Stops/>
          }
          :aircraft => <PapersForm/>
        }
      </tabs.Panel>
    </main>
    <Footer/>
    <dialog.ConfirmDialog/>
    <toasts.ToastList/>
    <tooltips.Tooltips/>
  </div>
}

view Masthead() {
  <header class="masthead dark">
    <hgroup>
      <h1>"Bush Flight Load Sheet"</h1>
      <p>
        {words.aircraft_name(state.typed)}
        if state.typed.is_fictional {
          <strong class="fictional">"Fictional aircraft · not for flight"</strong>
        }
      </p>
    </hgroup>
    <tabs.Tabs
      id="screens"
      class="screens"
      aria-label="Screens"
      items={Screen.all}
      selected={@screen}
      on.select={@screen = value}
    >
      view label(choice) { {choice.label} }
    </tabs.Tabs>
    <Toolbar on.new_day={show_new_day()}/>
  </header>
}

view Footer() {
  <footer class="hint">
    <p>
      "This is a planning aid, and your aircraft's approved papers have the last word. "
      "It doesn't check bulk, tie-downs, runway length or weather. Your sheet stays in this browser."
    </p>
    <button
      class="link screen-only"
      on.click={toolbar.offer_sheet(sample.first_sheet(), "the sample")}
    >
      "Bring back the sample"
    </button>
  </footer>
}
