// The rows at the foot of the grid, which add up each takeoff and landing.
import ./charts { ColumnPlot }
import ./marks { VerdictMark }
import ./state
import ./verdict { Checked }
import ./weighing { Phase }
import ./words

pub view Totals() {
  <tr class="empty-weight">
    <RowHead title="Empty aircraft">"lb"</RowHead>
    for _ in state.today.legs() {
      <td class="leg" colspan="2">{words.tenths_or_unknown(state.typed.empty_weight?.units)}</td>
    }
  </tr>
  <tr class="total-weight">
    <RowHead title="Total weight">
      "lb"
      if state.plane is some(plane) {
        ", at most {words.tenths(plane.max_takeoff.units)} at takeoff"
        " and {words.tenths(plane.max_landing.units)} at landing"
        if not state.strip_limits.is_empty() { ", and within each strip limit" }
      }
    </RowHead>
    <PhaseCells>
      view figure(checked, phase) {
        <span class.out={checked.is_too_heavy(phase)}>
          {words.tenths(checked.weighed.mass(phase).weight)}
        </span>
      }
    </PhaseCells>
  </tr>
  <tr class="balance-point">
    <RowHead title="Balance point">"inches aft of the datum"</RowHead>
    <PhaseCells>
      view figure(checked, phase) {
        <span class.out={checked.is_out_of_balance(phase)}>
          {words.hundredths(checked.weighed.mass(phase).balance())}
        </span>
      }
    </PhaseCells>
  </tr>
  <tr class="plots">
    <RowHead title="Envelope">"Heavier is higher, and aft is to the right."</RowHead>
    for leg in state.today.legs() {
      for phase in Phase.all {
        <td class="phase {phase.name}"><ColumnPlot leg={leg} phase={phase}/></td>
      }
    }
  </tr>
  <tr class="results">
    <RowHead title="Result">"Takeoff and landing both have to be within limits."</RowHead>
    for leg in state.today.legs() {
      <td class="leg" colspan="2"><ResultButton leg={leg}/></td>
    }
  </tr>
}

// A row's title, and a note that spans the rest of the loads' columns.
pub view RowHead(title: Str, children: view()) {
  <th scope="row">{title}</th>
  <td class="note" colspan="5">children()</td>
}

view PhaseCells(figure: view(Checked, Phase)) {
  for leg in state.today.legs() {
    for phase in Phase.all {
      <td class="phase {phase.name}">
        if state.checks.of_leg(leg) is some(checked) { figure(checked, phase) } else { "?" }
      </td>
    }
  }
}

view ResultButton(leg: Size) {
  outcome = state.checks.verdict(leg)

  <button class="ghost small" aria-label="Leg {leg + 1}: {outcome.label}" on.click={show_leg(leg)}>
    <span class="muted">"Leg {leg + 1}"</span>
    <VerdictMark verdict={outcome}/>
  </button>
}

fn show_leg(leg: Size) {
  state.choose_leg(leg)
  Window.focus("report")
}
