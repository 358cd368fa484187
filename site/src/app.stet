import widgets/tabs
import widgets/toasts
import ./briefing { Briefing }
import ./grid { Grid }
import ./papers_form { PapersForm }
import ./state
import ./stops { Stops }
import ./words

table Screen | label: Str {
  day        | "The day"
  aircraft   | "Aircraft"
}

var screen = Screen.day

view Page() {
  <div class="app">
    <header class="masthead dark">
      <hgroup>
        <h1>"Bush Flight Load Sheet"</h1>
        <p>
          {words.aircraft_name(state.typed)}
          if state.typed.is_fictional {
            <strong class="fictional">"Fictional aircraft · not for flight"</strong>
          }
        </p>
      </hgroup>
      <tabs.Tabs
        id="screens"
        class="screens"
        aria-label="Screens"
        items={Screen.all}
        selected={@screen}
        on.select={@screen = value}
      >
        view label(choice) { {choice.label} }
      </tabs.Tabs>
    </header>
    <main>
      <tabs.Panel id="screens" class="screen">
        match @screen {
          :day => {
            <Briefing on.finish_aircraft={@screen = :aircraft}/>
            <Grid/>
            <Stops/>
          }
          :aircraft => <PapersForm/>
        }
      </tabs.Panel>
    </main>
    <toasts.ToastList/>
  </div>
}
