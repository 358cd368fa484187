// The moves that would mend a failing leg.
import icons { Icon }
import widgets/toasts
import ./marks { KindIcon }
import ./moves { Move }
import ./state
import ./suggestions { Suggestion }
import ./words

live offered =
  state.plane.map(plane => suggestions.for_leg(plane, state.today, state.chosen_leg)) else []

pub live is_empty = @offered.is_empty()

var pointed_at: Move? = none

// The chosen leg as it would be after the move that has the pointer or the focus.
pub live preview = @offered.first_where(it => @pointed_at == it.move)?.weighed

fn make(move: Move) {
  claim state.make_move(move: move) called

  if not state.make_move(move) { return }
  @pointed_at = none
  toasts.show("Moved {what_goes_where(move)}.", kind: :success)
  Window.focus("report")
}

fn what_goes_where(move: Move) -> Text {
  "{words.load_label(state.today, move.load)} to {words.compartment_name(state.typed, move.to.id)}"
}

pub view MoveList() {
  // The list has no way of its own to change the sheet.
  claim never uses state.change except [state.make_move]
  claim never uses Storage.set except [state.make_move]

  if @offered.is_empty() {
    <h3>"No single move works"</h3>
  } else {
    <h3>
      "{@offered.size.with_noun("move that works", "moves that work")} "
      <small>"and no other leg breaks"</small>
    </h3>
    <ul class="moves">
      for suggestion in @offered key (suggestion.move.load.id, suggestion.move.to.id) {
        <MoveRow suggestion={suggestion}/>
      }
    </ul>
    if state.has_incomplete_leg {
      <p class="hint">"Loads that also ride an incomplete leg weren't tried."</p>
    }
  }
}

view MoveRow(suggestion: Suggestion) {
  move = suggestion.move

  <li on.pointerenter={@pointed_at = move} on.pointerleave={@pointed_at = none}>
    <KindIcon kind={move.load.kind}/>
    <div>
      <strong>{what_goes_where(move)}</strong>
      <small>
        "From {words.compartment_name(state.typed, move.load.compartment)}"
        " · {words.inches(suggestion.margin)} to spare"
        <OtherLegs mended={suggestion.also_mends} failing={suggestion.leaves_failing}/>
      </small>
    </div>
    <button
      class="small"
      aria-label="Move {what_goes_where(move)}"
      on.focus={@pointed_at = move}
      on.blur={@pointed_at = none}
      on.click={make(move)}
    >
      "Move" <Icon name={icons.arrow_right}/>
    </button>
  </li>
}

pub view OtherLegs(mended: [Size], failing: [Size]) {
  if not mended.is_empty() {
    <span class="success">" · also mends {words.leg_numbers(mended)}"</span>
  }
  if not failing.is_empty() {
    verb = if failing.size == 1 { "fails" } else { "fail" }
    <span class="danger">" · {words.leg_numbers(failing)} still {verb}"</span>
  }
}
