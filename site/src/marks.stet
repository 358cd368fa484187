// The small marks and colors that mean the same thing all over the page.
import icons { Icon }
import ./day { Kind }
import ./papers { CompartmentId }
import ./state
import ./verdict { Verdict }

// The style sheet has a color for each value of `data-hue`.
pub fn hue_of(compartment: CompartmentId?) -> Int? {
  (try state.typed.compartments.find_where(it => compartment == it.id)) % 6
}

pub view KindIcon(kind: Kind) {
  match kind {
    :pilot => <Icon name={icons.headset}/>
    :passenger => <Icon name={icons.user}/>
    :freight => <Icon name={icons.package}/>
  }
}

pub view VerdictMark(verdict: Verdict) {
  <span class="verdict" data-verdict={verdict}>
    match verdict {
      :passing => <Icon name={icons.circle_check}/>
      :failing => <Icon name={icons.octagon_x}/>
      :incomplete => <Icon name={icons.circle_dashed}/>
    }
    {verdict.label}
  </span>
}

pub view RemoveButton(what: Str, ...button) {
  <button class="ghost icon small" aria-label="Remove {what}" ...><Icon name={icons.x}/></button>
}
