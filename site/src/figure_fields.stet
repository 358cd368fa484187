// Fields for figures that may be left blank, and are marked while they are.
import ./units { Inches, Pounds }

pub view WeightField(weight: Pounds?, on.enter: Pounds?, is_needed: Bool = true, ...input) {
  <input
    class.missing={is_needed and weight is none}
    inputmode="decimal"
    value={weight}
    on.change={on.enter(value)}
    ...
  />
}

// This asks for no number pad, since a phone's has no minus sign.
pub view ArmField(arm: Inches?, on.enter: Inches?, ...input) {
  <input class.missing={arm is none} value={arm} on.change={on.enter(value)} .../>
}
