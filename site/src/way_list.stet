// What's left when no single move would mend a leg: the ways to lighten it, or else advice.
import icons { Icon }
import widgets/toasts
import ./fuel
import ./marks { KindIcon }
import ./move_list { OtherLegs }
import ./offers { Offer }
import ./state
import ./verdict { Checked }
import ./ways { Way }
import ./weighing { Phase, known_weight }
import ./words

live offered = if move_list.is_empty and state.plane is some(plane) {
  offers.for_leg(plane, state.today, state.chosen_leg)
} else {
  []
}

var pointed_at: Way? = none

// The chosen leg as it would be after the way that has the pointer or the focus.
pub live preview = @offered.first_where(it => @pointed_at == it.way)?.weighed

fn choose(way: Way) {
  claim state.take_way(way: way) called

  if not state.take_way(way) { return }
  @pointed_at = none
  toasts.show(what_was_done(way), kind: :success)
  Window.focus("report")
}

fn what_to_do(way: Way) -> Text {
  match way {
    :less_fuel(stop, gallons) =>
      "Take off from {words.stop_name(state.today, stop)} with {words.gallons(gallons.units)}"
    :leave(loads) => "Leave {words.load_labels(state.today, loads)}"
  }
}

fn what_was_done(way: Way) -> Text {
  match way {
    :less_fuel(stop, gallons) => {
      drain = to_drain(way, stop).map(it => " Drain {it} there.") else ""
      "Set the fuel at {words.stop_name(state.today, stop)} to {words.gallons(gallons.units)}.{drain}"
    }
    :leave(loads) => "Left {words.load_labels(state.today, loads)} behind."
  }
}

fn saving(offer: Offer) -> Text {
  match offer.way {
    :less_fuel(stop, gallons) => {
      entered = state.today.stops[stop].fuel else panic("only a figure can be lowered")
      drain = to_drain(offer.way, stop).map(it => " · drain {it}") else ""
      "{words.gallons(entered.units - gallons.units)} less{drain}"
    }
    :leave(loads) => words.pounds(loads.sum(known_weight))
  }
}

fn to_drain(way: Way, stop: Size) -> Text? {
  words.gallons(try fuel.drained_before(ways.after(state.today, way), stop))
}

pub view WayList() {
  // The list has no other means of changing the sheet.
  claim never uses state.change except [state.take_way]
  claim never uses Storage.set except [state.take_way]

  if not move_list.is_empty { return }

  checked = state.checks.of_leg(state.chosen_leg) else return

  <p class="hint advice">
    {why_no_move(checked)}
    if @offered.is_empty() {
      " Neither less fuel nor leaving one or two loads would do. {what_else_to_try(checked)}"
    }
  </p>
  if state.has_incomplete_leg {
    <p class="hint">"Loads and fuel that also count on an incomplete leg weren't tried."</p>
  }
  if not @offered.is_empty() {
    <h3>
      "{@offered.size.with_noun("way", "ways")} to lighten it "
      <small>"and no other leg breaks"</small>
    </h3>
    <ul class="ways">
      for offer in @offered key offer.way { <WayRow offer={offer}/> }
    </ul>
  }
}

fn is_heavy(checked: Checked) -> Bool { Phase.all.any(phase => checked.is_too_heavy(phase)) }

fn has_wrong_fuel(checked: Checked) -> Bool { checked.breaches.any(it => it is :tanks | :reserve) }

fn shares_fuel_with_a_short_leg() -> Bool {
  stop = fuel.last_fill(state.today, state.chosen_leg)
  state.today.legs().any(
    leg => fuel.last_fill(state.today, leg) == stop
      and state.checks.of_leg(leg)?.breaches.has(:reserve) == true
  )
}

fn why_no_move(checked: Checked) -> Str {
  if is_heavy(checked) {
    "Moving things can't make the aircraft lighter."
  } else if has_wrong_fuel(checked) {
    "Moving things can't mend the fuel."
  } else {
    "Each move falls short, or would harm another leg. The pilot wasn't tried, nor was freight in a row with no weight limit. Try swapping two loads."
  }
}

fn what_else_to_try(checked: Checked) -> Str {
  if is_heavy(checked) and checked.breaches.has(:reserve) {
    "Leave loads behind for the weight. For the reserve, carry more fuel or refuel on the way."
  } else if is_heavy(checked) and shares_fuel_with_a_short_leg() {
    "Try leaving more loads behind."
  } else if is_heavy(checked) {
    "Try leaving more loads behind, or leaving some and carrying less fuel too."
  } else if has_wrong_fuel(checked) {
    "Change what you carry, or refuel on the way."
  } else {
    "Leaving more behind might."
  }
}

view WayRow(offer: Offer) {
  way = offer.way
  is_fuel = way is :less_fuel(_, _)

  <li on.pointerenter={@pointed_at = way} on.pointerleave={@pointed_at = none}>
    match way {
      :less_fuel(_, _) => <Icon name={icons.fuel}/>
      :leave(loads) => <KindIcon
        kind={if loads.any(it => it.kind == :passenger) { :passenger } else { :freight }}
      />
    }
    <div>
      <strong>{what_to_do(way)}</strong>
      <small>
        {saving(offer)}
        <OtherLegs mended={offer.also_mends} failing={offer.leaves_failing}/>
      </small>
    </div>
    <button
      class="small"
      aria-label={if is_fuel { "Set fuel: {what_to_do(way)}" } else { what_to_do(way) }}
      on.focus={@pointed_at = way}
      on.blur={@pointed_at = none}
      on.click={choose(way)}
    >
      if is_fuel { "Set fuel" } else { "Leave" }
    </button>
  </li>
}
