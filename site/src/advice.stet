// Says why no single move would mend the chosen leg, and what to try if no way would either.
import ./fuel
import ./state
import ./verdict { Checked }
import ./weighing { Phase }

pub view NoMoveWorks(has_ways: Bool) {
  checked = state.checks.of_leg(state.chosen_leg) else return

  <h3>"No single move works"</h3>
  <p class="hint advice">
    {why_no_move(checked)}
    if not has_ways {
      " Neither less fuel nor leaving one or two loads would do. {what_else_to_try(checked)}"
    }
  </p>
  if state.has_incomplete_leg {
    <p class="hint">"Loads and fuel that also count on an incomplete leg weren't tried."</p>
  }
}

fn is_heavy(checked: Checked) -> Bool { Phase.all.any(phase => checked.is_too_heavy(phase)) }

fn has_wrong_fuel(checked: Checked) -> Bool { checked.breaches.any(it => it is :tanks | :reserve) }

fn shares_fuel_with_a_short_leg() -> Bool {
  stop = fuel.last_fill(state.today, state.chosen_leg)
  state.today.legs().any(
    leg => fuel.last_fill(state.today, leg) == stop
      and state.checks.of_leg(leg)?.breaches.has(:reserve) == true
  )
}

fn why_no_move(checked: Checked) -> Str {
  if is_heavy(checked) {
    "Moving things can't make the aircraft lighter."
  } else if has_wrong_fuel(checked) {
    "Moving things can't mend the fuel."
  } else {
    "Each move falls short, or would harm another leg. The pilot wasn't tried, nor was freight in a row with no weight limit. Try swapping two loads."
  }
}

fn what_else_to_try(checked: Checked) -> Str {
  if is_heavy(checked) and checked.breaches.has(:reserve) {
    "Leave loads behind for the weight. For the reserve, carry more fuel or refuel on the way."
  } else if is_heavy(checked) and shares_fuel_with_a_short_leg() {
    "Try leaving more loads behind."
  } else if is_heavy(checked) {
    "Try leaving more loads behind, or leaving some and carrying less fuel too."
  } else if has_wrong_fuel(checked) {
    "Change what you carry, or refuel on the way."
  } else {
    "Leaving more behind might."
  }
}
