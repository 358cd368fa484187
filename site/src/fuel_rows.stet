// The grid's rows for each leg's fuel.
import ./edits
import ./entry_fields { BurnField, GallonsField }
import ./fuel
import ./state
import ./totals { RowHead }
import ./units { Gallons }
import ./words

pub view FuelRows() {
  <tr class="refueling">
    <RowHead title="Refuel">"Unless you refuel, a leg starts with what the last one left."</RowHead>
    for leg in state.today.legs() { <td class="leg" colspan="2"><Refueling leg={leg}/></td> }
  </tr>
  <tr>
    <RowHead title="Fuel burned">"gal, from takeoff to landing"</RowHead>
    for leg in state.today.legs() { <td class="leg" colspan="2"><Burning leg={leg}/></td> }
  </tr>
  <tr class="fuel-aboard">
    <RowHead title="Fuel aboard">
      <label>
        "gal, landing with a reserve of at least"
        <GallonsField
          class="figure"
          aria-label="Reserve"
          placeholder="?"
          gallons={state.today.reserve}
          on.enter={state.change_day(day => day.reserve = value)}
        />
      </label>
    </RowHead>
    for leg in state.today.legs() { <TankCells leg={leg}/> }
  </tr>
  <tr class="fuel-weight">
    <RowHead title="Fuel weight">"lb"</RowHead>
    for leg in state.today.legs() {
      <td class="phase takeoff">{weight_of(fuel.at_takeoff(state.today, leg))}</td>
      <td class="phase landing">{weight_of(fuel.on_leg(state.today, leg)?.landing())}</td>
    }
  </tr>
}

fn weight_of(amount: Gallons?) -> Text {
  (some(gallons), some(density)) = (amount, state.typed.fuel_density) else return "?"
  words.tenths(fuel.weight(gallons, density))
}

view Refueling(leg: Size) {
  if leg == 0 { return }

  <label>
    <input
      type="checkbox"
      aria-label="Refuel before leg {leg + 1}"
      checked={state.today.stops[leg].refuels}
      on.change={state.change_day(day => day.stops[leg].refuels = checked)}
    />
    if fuel.change_before(state.today, leg) is some(change) {
      <strong class.warning={change is :drain(_)}>{words.fuel_change(change)}</strong>
    } else {
      <span class="muted">"Refuel"</span>
    }
  </label>
}

view Burning(leg: Size) {
  <BurnField
    class="figure"
    aria-label="Fuel burned on leg {leg + 1}"
    placeholder="?"
    burn={fuel.burn(state.today, leg)}
    on.enter={state.change_day(day => edits.set_burn(edit day, leg, value))}
  />
}

view TankCells(leg: Size) {
  at_takeoff = fuel.at_takeoff(state.today, leg)

  <td class="phase takeoff" class.out={state.checks.of_leg(leg)?.breaches.has(:tanks) else false}>
    if fuel.is_entered_for(state.today, leg) {
      <GallonsField
        class="figure"
        aria-label="Fuel at takeoff on leg {leg + 1}"
        placeholder="?"
        gallons={at_takeoff}
        on.enter={state.change_day(day => day.stops[leg].fuel = value)}
      />
    } else {
      {words.tenths_or_unknown(at_takeoff?.units)}
    }
  </td>
  <td class="phase landing" class.out={state.checks.of_leg(leg)?.breaches.has(:reserve) else false}>
    {words.tenths_or_unknown(fuel.on_leg(state.today, leg)?.landing().units)}
  </td>
}
