// The small marks and colors that mean the same thing all over the page.
import icons { Icon }
import ./day { Kind }
import ./papers { CompartmentId }
import ./state
import ./verdict { Verdict }

// The style sheet has a color for each value of `data-hue`.
pub fn hue_of(compartment: CompartmentId?) -> Int? {
  (try state.typed.compartments.find_where(it => compartment == it.id)) % 6
}

pub view KindIcon(kind: Kind) {
  match kind {
    :pilot => <Icon name={icons.headset}/>
    :passenger => <Icon name={icons.user}/>
    :freight => <Icon name={icons.package}/>
  }
}

pub view VerdictMark(verdict: Verdict) {
  <span class="verdict" data-verdict={verdict}>
    match verdict {
      :passing => <Icon name={icons.circle_check}/>
      :failing => <Icon name={icons.octagon_x}/>
      :incomplete => <Icon name={icons.circle_dashed}/>
    }
    {verdict.label}
  </span>
}

action let_rows_settle() {
  skip if running

  await sleep(400ms)
}

// The second half of a double click lands on the row that has moved up, so it's ignored.
pub view RemoveButton(what: Str, on.click, ...button) {
  fn press() {
    if let_rows_settle.running { return }
    let_rows_settle()
    on.click()
  }

  <button class="ghost icon small" aria-label="Remove {what}" on.click={press()} ...>
    <Icon name={icons.x}/>
  </button>
}
