import widgets/tabs
import widgets/toasts
import widgets/tooltips
import ./briefing { Briefing }
import ./grid { Grid }
import ./papers_form { PapersForm }
import ./state
import ./stops { Stops }
import ./toolbar { Toolbar }
import ./words

table Screen | label: Str {
  day        | "The day"
  aircraft   | "Aircraft"
}

var screen = Screen.day

view Page() {
  <div class="app" on.keydown={toolbar.hear_key(event)}>
    <header class="masthead dark">
      <hgroup>
        <h1>"Bush Flight Load Sheet"</h1>
        <p>
          {words.aircraft_name(state.typed)}
          if state.typed.is_fictional {
            <strong class="fictional">"Fictional aircraft · not for flight"</strong>
          }
        </p>
      </hgroup>
      <tabs.Tabs
        id="screens"
        class="screens"
        aria-label="Screens"
        items={Screen.all}
        selected={@screen}
        on.select={@screen = value}
      >
        view label(choice) { {choice.label} }
      </tabs.Tabs>
      <Toolbar/>
    </header>
    <main>
      <tabs.Panel id="screens" class="screen">
        if state.is_unreadable {
          <p class="alert danger" role="alert">
            "Your saved sheet couldn't be read, so this is the sample."
          </p>
        }
        match @screen {
          :day => {
            <Briefing on.finish_aircraft={@screen = :aircraft}/>
            <Grid/>
            <Stops/>
          }
          :aircraft => <PapersForm/>
        }
      </tabs.Panel>
    </main>
    <toasts.ToastList/>
    <tooltips.Tooltips/>
  </div>
}
