// Balance points, plotted inside the aircraft's limits.
import ./aircraft { Aircraft }
import ./plot { Plot }
import ./state
import ./verdict { Checked, Verdict, max_weight }
import ./weighing { Phase }

// All the day's masses set the scale, so that every column's plot has the same one.
fn plot_for(plane: Aircraft, width: F64, height: F64) -> Plot {
  Plot(plane.envelope, F64(plane.empty_weight), state.masses, width, height)
}

fn verdict_at(checked: Checked, phase: Phase) -> Verdict {
  if checked.is_too_heavy(phase) or checked.is_out_of_balance(phase) { :failing } else { :passing }
}

// The small plot in one of the grid's columns.
pub view ColumnPlot(leg: Size, phase: Phase) {
  plane = state.plane else return
  plot = plot_for(plane, 64.0, 64.0)

  <svg class="column-plot" viewBox="0 0 64 64" aria-hidden="true">
    <polygon class="envelope" points={plot.outline()}/>
    <WeightLimit plot={plot} plane={plane} phase={phase}/>
    if state.checked(leg) is some(checked) {
      <Marker plot={plot} checked={checked} phase={phase} size={0.7}/>
    }
  </svg>
}

view WeightLimit(plot: Plot, plane: Aircraft, phase: Phase) {
  pounds = F64(max_weight(plane, phase)) / 10.0
  y = plot.up.pixel(pounds)

  if plot.up.low <= pounds <= plot.up.high {
    <line class="weight-limit" x1="0" x2={plot.across.end} y1={y} y2={y}/>
  }
}

// A takeoff is a triangle that points up, and a landing is one that points down.
view Marker(plot: Plot, checked: Checked, phase: Phase, size: F64) {
  mass = checked.weighed.mass(phase)

  <path
    class="marker {phase.name}"
    data-verdict={verdict_at(checked, phase)}
    transform="translate({plot.x(mass)} {plot.y(mass)}) scale({size})"
    d={if phase == :takeoff { "M0 -8 7 4H-7Z" } else { "M0 8 7 -4H-7Z" }}
  />
}
