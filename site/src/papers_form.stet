// Where the pilot copies in the figures from her aircraft's papers.
import ./aircraft
import ./charts { Chart, chart_height, chart_width }
import ./entry_fields { ArmField, DensityField, GallonsField, NameField, WeightField }
import ./papers_tables { Compartments, LimitRows }
import ./plot { Plot }
import ./state

pub view PapersForm() {
  <Standing/>
  <div class="papers">
    <Figures/>
    <Compartments/>
    <LimitRows/>
    <EnvelopePreview/>
  </div>
}

fn start_own_aircraft() {
  state.change(it => it.start_own_aircraft())
  Window.focus("aircraft-name")
}

view Standing() {
  if state.typed.is_fictional {
    <div class="standing" data-verdict="incomplete">
      <p>
        <strong>"This aircraft doesn't exist. "</strong>
        "Its figures are made up, and it stays marked as fictional however you change them. "
        "Entering your own also clears the day, with its stops, loads, fuel and reserve."
      </p>
      <button class="primary" on.click={start_own_aircraft()}>"Enter my own aircraft"</button>
    </div>
  } else if state.plane is none {
    <p class="standing" data-verdict="incomplete">
      "Fill in each marked field from your aircraft's papers. No leg can pass until then."
    </p>
  } else {
    <p class="standing" data-verdict="passing">
      "Every figure is in. Check them against your papers before you rely on them."
    </p>
  }
}

view Figures() {
  typed = state.typed

  <section class="panel">
    <header><h2>"Weights and fuel"</h2></header>
    <div class="figures">
      <label>
        "Type and tail number"
        <NameField
          id="aircraft-name"
          autocomplete="off"
          name={typed.name}
          on.enter={state.change_papers(it => it.name = copy value)}
        />
      </label>
      <label>
        "Usable fuel, gal"
        <GallonsField
          gallons={typed.fuel_capacity}
          on.enter={state.change_papers(it => it.fuel_capacity = value)}
        />
      </label>
      <label>
        "Empty weight, lb"
        <WeightField
          weight={typed.empty_weight}
          on.enter={state.change_papers(it => it.empty_weight = value)}
        />
      </label>
      <label>
        "Empty arm, in"
        <ArmField arm={typed.empty_arm} on.enter={state.change_papers(it => it.empty_arm = value)}/>
      </label>
      <label>
        "Max takeoff weight, lb"
        <WeightField
          weight={typed.max_takeoff}
          on.enter={state.change_papers(it => it.max_takeoff = value)}
        />
      </label>
      <label>
        "Max landing weight, lb"
        <WeightField
          weight={typed.max_landing}
          on.enter={state.change_papers(it => it.max_landing = value)}
        />
      </label>
      <label>
        "Fuel weight, lb a gallon"
        <DensityField
          density={typed.fuel_density}
          on.enter={state.change_papers(it => it.fuel_density = value)}
        />
      </label>
      <label>
        "Fuel arm, in"
        <ArmField arm={typed.fuel_arm} on.enter={state.change_papers(it => it.fuel_arm = value)}/>
      </label>
    </div>
  </section>
}

view EnvelopePreview() {
  <section class="panel envelope-preview">
    <header><h2>"The envelope that they make"</h2></header>
    if aircraft.envelope_of(state.typed) is some(envelope) {
      lightest = F64(state.typed.empty_weight else envelope.rows[0].weight)
      <p class="hint">"It should look like the one in your flight manual."</p>
      <Chart
        plot={Plot(envelope, lightest, [], chart_width, chart_height)}
        label="The balance limits"
      />
    } else {
      <p class="hint">
        "There's no envelope yet. Each row needs all three figures, a weight that no other row has, "
        "and a forward limit that isn't behind its aft one."
      </p>
    }
  </section>
}
