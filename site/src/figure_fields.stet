// The fields for figures. Each may be left blank, and is marked while it's needed.
import browser
import widgets/toasts
import ./units { Burn, Gallons, Inches, Pounds, PoundsPerGallon, Seats }

// A weight that isn't needed is a limit, which a blank would lift. So a slip leaves it as it was.
pub view WeightField(weight: Pounds?, on.enter: Pounds?, is_needed: Bool = true, ...input) {
  <Refusing
    takes="a number from 0.1 to 99,999.9, with at most one decimal"
    shown_after={if not is_needed and weight is some(kept) { "{kept}" } else { "" }}
    on.refuse={if is_needed { on.enter(none) }}
  >
    <input
      class.missing={is_needed and weight is none}
      inputmode="decimal"
      value={weight}
      data-entered={weight}
      on.change={on.enter(value)}
      ...
    />
  </Refusing>
}

// This asks for no number pad, since a phone's has no minus sign.
pub view ArmField(arm: Inches?, on.enter: Inches?, ...input) {
  <Refusing
    takes="a number from -999.99 to 999.99, with at most two decimals"
    on.refuse={on.enter(none)}
  >
    <input
      class.missing={arm is none}
      value={arm}
      data-entered={arm}
      on.change={on.enter(value)}
      ...
    />
  </Refusing>
}

pub view GallonsField(gallons: Gallons?, on.enter: Gallons?, ...input) {
  <Refusing takes="a number from 0 to 9,999.9, with at most one decimal" on.refuse={on.enter(none)}>
    <input
      class.missing={gallons is none}
      inputmode="decimal"
      value={gallons}
      data-entered={gallons}
      on.change={on.enter(value)}
      ...
    />
  </Refusing>
}

pub view BurnField(burn: Burn?, on.enter: Burn?, ...input) {
  <Refusing
    takes="a number from 0.1 to 9,999.9, with at most one decimal"
    on.refuse={on.enter(none)}
  >
    <input
      class.missing={burn is none}
      inputmode="decimal"
      value={burn}
      data-entered={burn}
      on.change={on.enter(value)}
      ...
    />
  </Refusing>
}

pub view DensityField(density: PoundsPerGallon?, on.enter: PoundsPerGallon?, ...input) {
  <Refusing takes="a number from 5 to 8, with at most two decimals" on.refuse={on.enter(none)}>
    <input
      class.missing={density is none}
      inputmode="decimal"
      value={density}
      data-entered={density}
      on.change={on.enter(value)}
      ...
    />
  </Refusing>
}

pub view SeatsField(seats: Seats?, on.enter: Seats?, ...input) {
  <Refusing takes="a whole number from 0 to 99" on.refuse={on.enter(none)}>
    <input
      class.missing={seats is none}
      inputmode="numeric"
      value={seats}
      data-entered={seats}
      on.change={on.enter(value)}
      ...
    />
  </Refusing>
}

// Stet reads what's typed in the field inside this. If that isn't a figure, it runs no handler
// there, and the old figure would go on counting. So this hears the change as it bubbles up.
view Refusing(takes: Str, on.refuse, children: view(), shown_after: Str = "") {
  fn check_entry(change: TextEvent) {
    field = browser.event_of(change.handle)?.target?.as<HTMLInputElement>() else return
    if field.validity.valid { return }
    toasts.show(
      "“{name_of(field)}” takes {takes}, and not “{field.value}”.",
      kind: :error,
      duration: 10s,
    )
    field.value = shown_after
    field.set_custom_validity("")
    on.refuse()
  }

  <span style.display="contents" on.change={check_entry(event)}>children()</span>
}

fn name_of(field: HTMLInputElement) -> Text {
  field.get_attribute("aria-label")
    else field.closest("label")?.text_content
    else panic("every field has a label")
}
