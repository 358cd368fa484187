// The ways to lighten a failing leg, for when no single move would mend it.
import icons { Icon }
import widgets/toasts
import ./marks { KindIcon }
import ./move_list { OtherLegs }
import ./offers { Offer }
import ./state
import ./ways { Way }
import ./weighing { known_weight }
import ./words

live offered = if move_list.is_empty and state.plane is some(plane) {
  offers.for_leg(plane, state.today, state.chosen_leg)
} else {
  []
}

var pointed_at: Way? = none

// The chosen leg as it would be after the way that has the pointer or the focus.
pub live preview = @offered.first_where(it => @pointed_at == it.way)?.weighed

fn choose(way: Way) {
  claim state.take_way(way: way) called

  if not state.take_way(way) { return }
  @pointed_at = none
  toasts.show(what_was_done(way), kind: :success)
  Window.focus("report")
}

fn what_to_do(way: Way) -> Text {
  match way {
    :less_fuel(stop, gallons) =>
      "Take off from {words.stop_name(state.today, stop)} with {words.gallons(gallons.units)}"
    :leave(loads) => "Leave {words.load_labels(state.today, loads)}"
  }
}

fn what_was_done(way: Way) -> Text {
  match way {
    :less_fuel(stop, gallons) =>
      "Set the fuel at {words.stop_name(state.today, stop)} to {words.gallons(gallons.units)}."
    :leave(loads) => "Left {words.load_labels(state.today, loads)} behind."
  }
}

fn saving(offer: Offer) -> Text {
  match offer.way {
    :less_fuel(stop, gallons) => {
      entered = state.today.stops[stop].fuel else panic("only a figure can be lowered")
      "{words.gallons(entered.units - gallons.units)} less"
    }
    :leave(loads) => words.pounds(loads.sum(known_weight))
  }
}

pub view WayList() {
  // The list has no other means of changing the sheet.
  claim never uses state.change except [state.take_way]
  claim never uses Storage.set except [state.take_way]

  if @offered.is_empty() { return }

  <h3>
    "{@offered.size.with_noun("way", "ways")} to lighten it "
    <small>"and no other leg breaks"</small>
  </h3>
  <ul class="ways">
    for offer in @offered key offer.way { <WayRow offer={offer}/> }
  </ul>
}

view WayRow(offer: Offer) {
  way = offer.way
  is_fuel = way is :less_fuel(_, _)

  <li on.pointerenter={@pointed_at = way} on.pointerleave={@pointed_at = none}>
    match way {
      :less_fuel(_, _) => <Icon name={icons.fuel}/>
      :leave(loads) => <KindIcon
        kind={if loads.any(it => it.kind == :passenger) { :passenger } else { :freight }}
      />
    }
    <div>
      <strong>{what_to_do(way)}</strong>
      <small>
        {saving(offer)}
        <OtherLegs mended={offer.also_mends} failing={offer.leaves_failing}/>
      </small>
    </div>
    <button
      class="small"
      aria-label={if is_fuel { "Set fuel: {what_to_do(way)}" } else { what_to_do(way) }}
      on.focus={@pointed_at = way}
      on.blur={@pointed_at = none}
      on.click={choose(way)}
    >
      if is_fuel { "Set fuel" } else { "Leave" }
    </button>
  </li>
}
