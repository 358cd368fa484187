import widgets/toasts
import ./briefing { Briefing }
import ./grid { Grid }
import ./state
import ./stops { Stops }
import ./words

view Page() {
  <div class="app">
    <header class="masthead">
      <hgroup>
        <h1>"Bush Flight Load Sheet"</h1>
        <p>
          {words.aircraft_name(state.typed)}
          if state.typed.is_fictional {
            <strong class="fictional">"Fictional aircraft · not for flight"</strong>
          }
        </p>
      </hgroup>
    </header>
    <main><Briefing/><Grid/><Stops/></main>
    <toasts.ToastList/>
  </div>
}
