// Balance points, plotted inside the aircraft's limits.
import ./aircraft { Aircraft }
import ./plot { Plot }
import ./state
import ./verdict { Checked, Verdict, WeightLimit }
import ./weighing { Phase, Weighed }
import ./words

pub const chart_width = 300.0
pub const chart_height = 240.0

// All the day's masses and strip limits set the scale, so that every column's plot has the same
// one.
fn plot_for(plane: Aircraft, width: F64, height: F64) -> Plot {
  levels = state.strip_limits.map(limit => F64(limit))
  Plot(plane.envelope, F64(plane.empty_weight), state.masses, width, height, levels: levels)
}

fn verdict_at(checked: Checked, phase: Phase) -> Verdict {
  if checked.is_too_heavy(phase) or checked.is_out_of_balance(phase) { :failing } else { :passing }
}

// The small plot in one of the grid's columns.
pub view ColumnPlot(leg: Size, phase: Phase) {
  plane = state.plane else return
  limit = state.checks.weight_limit(leg, phase) else return
  plot = plot_for(plane, 64.0, 64.0)

  <svg class="column-plot" viewBox="0 0 64 64" aria-hidden="true">
    <polygon class="envelope" points={plot.outline()}/>
    <LimitLine plot={plot} limit={limit}/>
    if state.checks.of_leg(leg) is some(checked) {
      <Marker plot={plot} checked={checked} phase={phase} size={0.7}/>
    }
  </svg>
}

// A leg as a suggestion would leave it.
pub data Preview { weighed: Weighed, label: Text }

// The large chart of one leg, with the day's other legs faintly behind it.
pub view LegChart(leg: Size, preview: Preview?) {
  plane = state.plane else return
  plot = plot_for(plane, chart_width, chart_height)

  <figure class="leg-chart">
    <Chart plot={plot} label="Weight and balance on leg {leg + 1}">
      <LimitLines plot={plot} leg={leg}/>
      for other in state.today.legs() {
        checked = state.checks.of_leg(other) else continue
        <g class.other-leg={other != leg}><Track plot={plot} weighed={checked.weighed}/></g>
      }
      if state.checks.of_leg(leg) is some(checked) {
        for phase in Phase.all {
          <Marker plot={plot} checked={checked} phase={phase} size={1.0}/>
        }
      }
      if preview is some(Preview { weighed, label }) {
        <g class="preview">
          <Track plot={plot} weighed={weighed}/>
          <text x={plot.x(weighed.landing)} y={plot.y(weighed.landing) + 16.0} text-anchor="middle">
            {label}
          </text>
        </g>
      }
    </Chart>
    if state.checks.of_leg(leg) is some(checked) { <Legend checked={checked}/> }
  </figure>
}

view Legend(checked: Checked) {
  <dl class="legend">
    for phase in Phase.all {
      mass = checked.weighed.mass(phase)
      <div data-verdict={verdict_at(checked, phase)}>
        <dt class={phase.name}>{phase.label}</dt>
        <dd>{words.weight_and_balance(mass)}</dd>
      </div>
    }
  </dl>
}

// An envelope on labeled axes. The plot has to be `chart_width` by `chart_height`.
pub view Chart(plot: Plot, label: Str, children: view()) {
  <svg
    class="chart"
    viewBox="-52 -4 {chart_width + 66.0} {chart_height + 24.0}"
    role="img"
    aria-label={label}
  >
    for inches in plot.across.ticks() {
      x = plot.across.pixel(F64(inches))
      <line class="rule" x1={x} x2={x} y1="0" y2={chart_height}/>
      <text x={x} y={chart_height + 14.0} text-anchor="middle">"{inches} in"</text>
    }
    for pounds in plot.up.ticks() {
      y = plot.up.pixel(F64(pounds))
      <line class="rule" x1="0" x2={chart_width} y1={y} y2={y}/>
      <text x="-5" y={y + 4.0} text-anchor="end">"{pounds.with_commas()} lb"</text>
    }
    <polygon class="envelope" points={plot.outline()}/>
    children()
  </svg>
}

// The way that the point moves as a leg's fuel burns.
view Track(plot: Plot, weighed: Weighed) {
  (from, to) = (weighed.takeoff, weighed.landing)

  <line class="track" x1={plot.x(from)} y1={plot.y(from)} x2={plot.x(to)} y2={plot.y(to)}/>
  <circle class="track" cx={plot.x(from)} cy={plot.y(from)} r="1.5"/>
  <circle class="track" cx={plot.x(to)} cy={plot.y(to)} r="1.5"/>
}

// The higher line's label goes above it and the other's below, since the two are often close.
view LimitLines(plot: Plot, leg: Size) {
  takeoff = state.checks.weight_limit(leg, :takeoff) else return
  landing = state.checks.weight_limit(leg, :landing) else return
  (by_takeoff, by_landing) = if takeoff.most >= landing.most { (-4.0, 12.0) } else { (12.0, -4.0) }

  <LimitLine plot={plot} limit={takeoff}/>
  <LimitLine plot={plot} limit={landing}/>
  <text x="2" y={plot.up.pixel(F64(takeoff.most)) + by_takeoff}>
    if takeoff.is_strip_limit { "strip limit" } else { "max takeoff" }
  </text>
  <text x="2" y={plot.up.pixel(F64(landing.most)) + by_landing}>"max landing"</text>
}

view LimitLine(plot: Plot, limit: WeightLimit) {
  pounds = F64(limit.most)
  y = plot.up.pixel(pounds)

  if plot.up.low <= pounds <= plot.up.high {
    <line class="weight-limit" x1="0" x2={plot.across.end} y1={y} y2={y}/>
  }
}

// A takeoff is a triangle that points up, and a landing is one that points down.
view Marker(plot: Plot, checked: Checked, phase: Phase, size: F64) {
  mass = checked.weighed.mass(phase)

  <path
    class="marker {phase.name}"
    data-verdict={verdict_at(checked, phase)}
    transform="translate({plot.x(mass)} {plot.y(mass)}) scale({size})"
    d={if phase == :takeoff { "M0 -8 7 4H-7Z" } else { "M0 8 7 -4H-7Z" }}
  />
}
