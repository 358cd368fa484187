// The day's stops, in order, with what has to be done on the ground at each.
import icons { Icon }
import extra/sortable { Sortable }
import ./day { Load, Stop, StopId }
import ./edits
import ./entry_fields { NameField, WeightField }
import ./fuel
import ./marks { RemoveButton, hue_of }
import ./state
import ./words

pub fn focus_stop(at: Size) { Window.focus("stop-{Int(state.today.stops[at].id)}") }

fn add_stop() {
  if not state.change_day(day => edits.add_stop(edit day)) { return }
  focus_stop(state.today.leg_count())
}

fn reorder(move: sortable.Move<StopId>) {
  state.change_day(day => {
    var stops: List<Stop> = copy day.stops
    move.apply(edit stops, stop => stop.id)
    edits.set_route(edit day, stops)
  })
}

pub view Stops() {
  <section class="panel" tabindex="-1">
    <header>
      <hgroup>
        <h2>"Stops"</h2>
        <p class="hint screen-only">"Drag a stop by its handle to change the order."</p>
      </hgroup>
      <button on.click={add_stop()}><Icon name={icons.map_pin_plus}/>"Add stop"</button>
    </header>
    <Sortable
      class="stops"
      label="Stops"
      items={state.today.stops}
      id={stop => stop.id}
      name={stop => words.name_or(stop.name, "Unnamed stop")}
      flow={:across}
      by_handle_only={true}
      on.move={reorder(value)}
    >
      view row(stop) { <StopCard stop={stop}/> }
    </Sortable>
  </section>
}

view StopCard(stop: Stop) {
  at = state.today.position(stop.id) else return
  routed =
    state.today.loads.filter(load => not load.is_left_behind and state.today.ride(load) is not none)
  left = state.today.left_behind()

  <div class="stop">
    <header>
      <span class="stop-number">{at + 1}</span>
      <NameField
        id="stop-{Int(stop.id)}"
        aria-label="Name of stop {at + 1}"
        placeholder="Village"
        autocomplete="off"
        name={stop.name}
        on.enter={state.change_day(day => day.stops[at].name = copy value)}
      />
      <RemoveButton
        what="stop {at + 1}"
        disabled={state.today.leg_count() == 1}
        on.click={state.change_day(day => edits.remove_stop(edit day, stop.id))}
      />
    </header>
    <label class="strip-limit" class.screen-only={stop.strip_limit is none}>
      "Strip limit"
      <WeightField
        class="figure"
        aria-label="Strip limit at stop {at + 1}"
        placeholder="none"
        weight={stop.strip_limit}
        is_needed={false}
        after_slip={:keep}
        on.enter={state.change_day(day => day.stops[at].strip_limit = value)}
      />
      "lb"
    </label>
    <dl>
      <GroundWork title="Off" loads={routed.filter(load => load.drop_off == stop.id)}/>
      <GroundWork title="On" loads={routed.filter(load => load.pickup == stop.id)}/>
      <GroundWork title="Leave" loads={left.filter(load => load.pickup == stop.id)}/>
      if at < state.today.leg_count() and fuel.change_before(state.today, at) is some(change) {
        <dt>"Fuel"</dt>
        <dd>{words.fuel_change(change)}</dd>
      }
    </dl>
  </div>
}

view GroundWork(title: Str, loads: [Load]) {
  if not loads.is_empty() { <dt>{title}</dt> }
  for load in loads {
    <dd class.stays={load.is_left_behind} data-hue={hue_of(load.compartment)}>
      "{words.load_label(state.today, load)} "
      <small>{words.compartment_name(state.typed, load.compartment)}</small>
    </dd>
  }
}
