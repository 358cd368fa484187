// The moves that would mend the chosen leg, or else the ways to lighten it.
import icons { Icon }
import widgets/toasts
import ./advice { NoMoveWorks }
import ./charts { Preview }
import ./day { LoadId }
import ./marks { KindIcon }
import ./papers { CompartmentId }
import ./state
import ./suggestion_words { button_label, note, notice, preview_label, title }
import ./suggestions { Remedy, Suggestion }
import ./ways { Way }
import ./words

live offered =
  state.plane.map(plane => suggestions.for_leg(plane, state.today, state.chosen_leg)) else []

var pointed_at: Remedy? = none

// The chosen leg as it would be after the suggestion that has the pointer or the focus.
pub live preview = @offered
  .first_where(it => @pointed_at == it.remedy)
  .map(it => Preview { weighed: it.weighed, label: preview_label(it.remedy) })

fn apply(remedy: Remedy) {
  claim state.apply(remedy: remedy) called

  if not state.apply(remedy) { return }
  @pointed_at = none
  toasts.show(notice(state.current, remedy), kind: :success)
  Window.focus("report")
}

pub view SuggestionList() {
  // The list has no other means of changing the sheet.
  claim never uses state.change except [state.apply]
  claim never uses Storage.set except [state.apply]

  count = @offered.size

  if @offered.first()?.remedy is some(:move(_)) {
    <Rows heading={count.with_noun("move that works", "moves that work")} class="moves"/>
    if state.has_incomplete_leg {
      <p class="hint">"Loads that also ride an incomplete leg weren't tried."</p>
    }
  } else {
    <NoMoveWorks has_ways={count > 0}/>
    if count > 0 {
      <Rows heading="{count.with_noun("way", "ways")} to lighten it" class="ways"/>
    }
  }
}

view Rows(heading: Str, ...ul) {
  <h3>"{heading} " <small>"and no other leg breaks"</small></h3>
  <ul ...>
    for suggestion in @offered key row_key(suggestion.remedy) { <Row suggestion={suggestion}/> }
  </ul>
}

// A move keeps its row as its load's figures change, so a press that enters one still lands on it.
type RowKey = move(LoadId, CompartmentId) | way(Way)

fn row_key(remedy: Remedy) -> RowKey {
  match remedy {
    :move(move) => :move(move.load.id, move.to.id)
    :way(way) => :way(way)
  }
}

view Row(suggestion: Suggestion) {
  remedy = suggestion.remedy

  <li on.pointerenter={@pointed_at = remedy} on.pointerleave={@pointed_at = none}>
    <RemedyIcon remedy={remedy}/>
    <div>
      <strong>{title(state.current, remedy)}</strong>
      <small>
        {note(state.current, suggestion)}
        <OtherLegs mended={suggestion.also_mends} failing={suggestion.leaves_failing}/>
      </small>
    </div>
    <button
      class="small"
      aria-label={button_label(state.current, remedy)}
      on.focus={@pointed_at = remedy}
      on.blur={@pointed_at = none}
      on.click={apply(remedy)}
    >
      match remedy {
        :move(_) => { "Move" <Icon name={icons.arrow_right}/> }
        :way(:less_fuel(_, _)) => "Set fuel"
        :way(:leave(_)) => "Leave"
      }
    </button>
  </li>
}

view RemedyIcon(remedy: Remedy) {
  match remedy {
    :move(move) => <KindIcon kind={move.load.kind}/>
    :way(:less_fuel(_, _)) => <Icon name={icons.fuel}/>
    :way(:leave(loads)) => <KindIcon
      kind={if loads.any(it => it.kind == :passenger) { :passenger } else { :freight }}
    />
  }
}

view OtherLegs(mended: [Size], failing: [Size]) {
  if not mended.is_empty() {
    <span class="success">" · also mends {words.leg_numbers(mended)}"</span>
  }
  if not failing.is_empty() {
    verb = if failing.size == 1 { "fails" } else { "fail" }
    <span class="danger">" · {words.leg_numbers(failing)} still {verb}"</span>
  }
}
