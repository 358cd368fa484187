// One load's row in the grid: its fields, and a bar across the legs that it rides.
import ./day { Load, StopId }
import ./entry_fields { NameField, WeightField }
import ./marks { KindIcon, RemoveButton, hue_of }
import ./state
import ./words

pub view LoadRow(load: Load) {
  name = words.load_name(load)

  <tr class="load" class.stays={load.is_left_behind} data-hue={hue_of(load.compartment)}>
    <td>
      <div class="load-name">
        <KindIcon kind={load.kind}/>
        <NameField
          id="load-{Int(load.id)}"
          aria-label="Name of {name}"
          placeholder="Name"
          autocomplete="off"
          name={load.name}
          on.enter={state.change_load(load.id, it => it.name = copy value)}
        />
        if load.kind != :pilot {
          <RemoveButton what={name} on.click={state.remove_load(load.id)}/>
        }
      </div>
    </td>
    <td>
      <WeightField
        class="figure"
        aria-label="Weight of {name}"
        placeholder="?"
        weight={load.weight}
        on.enter={state.change_load(load.id, it => it.weight = value)}
      />
    </td>
    <td><CompartmentSelect load={load}/></td>
    <td>
      <StopSelect
        label="Pickup of {name}"
        load={load}
        chosen={load.pickup}
        on.choose={state.change_load(load.id, it => it.pickup = value)}
      />
    </td>
    <td>
      <StopSelect
        label="Drop-off of {name}"
        load={load}
        chosen={load.drop_off}
        on.choose={state.change_load(load.id, it => it.drop_off = value)}
      />
    </td>
    <td class="leave">
      if load.kind != :pilot { <LeaveTick load={load}/> }
    </td>
    if load.is_left_behind {
      <td class="leg" colspan={2 * state.today.leg_count()}>"Left behind"</td>
    } else if state.today.ride(load) is none {
      <td class="leg unrouted" colspan={2 * state.today.leg_count()}>
        "Choose a pickup, and a drop-off that comes after it."
      </td>
    } else {
      for leg in state.today.legs() { <RideCell load={load} leg={leg}/> }
    }
  </tr>
}

view CompartmentSelect(load: Load) {
  <select
    class="stowage"
    class.missing={load.compartment is none}
    aria-label="Compartment of {words.load_name(load)}"
    value={load.compartment}
    on.change={state.change_load(load.id, it => it.compartment = value)}
  >
    if load.compartment is none { <option value="">"Choose…"</option> }
    for compartment in state.typed.compartments {
      <option value={Int(compartment.id)}>
        {words.compartment_name(state.typed, compartment.id)}
      </option>
    }
  </select>
}

// The stops are numbered, since a day may visit one village twice.
view StopSelect(label: Str, load: Load, chosen: StopId?, on.choose: StopId?) {
  <select
    class.missing={state.today.ride(load) is none}
    aria-label={label}
    disabled={load.kind == :pilot}
    value={chosen}
    on.change={on.choose(value)}
  >
    if chosen is none { <option value="">"Choose…"</option> }
    for at, stop in state.today.stops {
      <option value={Int(stop.id)}>"{at + 1} {words.stop_name(state.today, at)}"</option>
    }
  </select>
}

// The label gives a finger the whole cell to aim at.
view LeaveTick(load: Load) {
  <label>
    <input
      type="checkbox"
      aria-label="Leave behind {words.load_name(load)}"
      checked={load.is_left_behind}
      on.change={state.change_load(load.id, it => it.is_left_behind = checked)}
    />
  </label>
}

// One leg's piece of the bar that runs from a load's pickup to its drop-off.
view RideCell(load: Load, leg: Size) {
  <td class="leg ride" colspan="2">
    if state.today.carries(load, leg) and state.today.ride(load) is some(ride) {
      <span
        class="bar"
        class.boards={ride.from == leg}
        class.leaves={ride.to == leg + 1}
        class.unweighed={load.weight is none}
      >
        {words.tenths_or_unknown(load.weight?.units)}
      </span>
    }
  </td>
}
