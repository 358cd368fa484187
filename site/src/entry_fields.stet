// The fields that she types names and figures in.
import browser
import widgets/toasts
import ./typing { Entry }
import ./units { Burn, Figure, Gallons, Inches, Pounds, PoundsPerGallon, Seats }

pub view NameField(name: Text, on.enter: Text, ...input) {
  <Entry entered={name} value={name} on.change={on.enter(value)} .../>
}

// What becomes of a figure when an entry over it is turned down. A limit that a blank would lift
// has to be kept.
pub type AfterSlip = blank | keep

// Stet reads an entry by the type of its field's `value`, which can't be generic. So each kind of
// figure has a view that supplies just that, and `FigureField` does the rest.
pub view WeightField(
  weight: Pounds?,
  on.enter: Pounds?,
  is_needed: Bool = true,
  after_slip: AfterSlip = :blank,
  ...input,
) {
  <FigureField
    figure={weight}
    value={weight}
    is_needed={is_needed}
    after_slip={after_slip}
    on.change={on.enter(value)}
    on.blank={on.enter(none)}
    ...
  />
}

pub view ArmField(arm: Inches?, on.enter: Inches?, ...input) {
  <FigureField figure={arm} value={arm} on.change={on.enter(value)} on.blank={on.enter(none)} .../>
}

pub view GallonsField(gallons: Gallons?, on.enter: Gallons?, ...input) {
  <FigureField
    figure={gallons}
    value={gallons}
    on.change={on.enter(value)}
    on.blank={on.enter(none)}
    ...
  />
}

pub view BurnField(burn: Burn?, on.enter: Burn?, ...input) {
  <FigureField
    figure={burn}
    value={burn}
    on.change={on.enter(value)}
    on.blank={on.enter(none)}
    ...
  />
}

pub view DensityField(density: PoundsPerGallon?, on.enter: PoundsPerGallon?, ...input) {
  <FigureField
    figure={density}
    value={density}
    on.change={on.enter(value)}
    on.blank={on.enter(none)}
    ...
  />
}

pub view SeatsField(seats: Seats?, on.enter: Seats?, ...input) {
  <FigureField
    figure={seats}
    value={seats}
    on.change={on.enter(value)}
    on.blank={on.enter(none)}
    ...
  />
}

// Any figure may be left blank, and one that `is_needed` is marked until it's filled in.
view FigureField<T: Figure + Shown>(
  figure: T?,
  on.blank,
  is_needed: Bool = true,
  after_slip: AfterSlip = :blank,
  ...input,
) {
  live entered = figure.map(it => "{it}") else ""

  // Stet runs no handler on a field whose text isn't a figure, and the old figure would go on
  // counting. So this hears the change as it bubbles up.
  fn check_entry(change: TextEvent) {
    field = browser.event_of(change.handle)?.target?.as<HTMLInputElement>() else return
    if field.validity.valid { return }
    toasts.show(
      "“{name_of(field)}” takes {T.range}, and not “{field.value}”.",
      kind: :error,
      duration: 10s,
    )
    field.value = if after_slip == :keep { @entered } else { "" }
    field.set_custom_validity("")
    if after_slip == :blank { on.blank() }
  }

  <span style.display="contents" on.change={check_entry(event)}>
    <Entry
      entered={@entered}
      class.missing={is_needed and figure is none}
      inputmode={T.keypad}
      ...
    />
  </span>
}

fn name_of(field: HTMLInputElement) -> Text {
  field.get_attribute("aria-label")
    else field.closest("label")?.text_content
    else panic("every field has a label")
}
