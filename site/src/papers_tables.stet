// The parts of the aircraft's papers that have a row for each of several things.
import icons { Icon }
import extra/data_table
import ./entry_fields { ArmField, NameField, SeatsField, WeightField }
import ./marks { RemoveButton, hue_of }
import ./papers { Compartment, LimitRow }
import ./state
import ./words

pub view Compartments() {
  live columns = [
    data_table.column("name", "Compartment", sortable: false),
    data_table.column("arm", "Arm, in", sortable: false),
    data_table.column("seats", "Seats", sortable: false),
    data_table.column("max_weight", "Limit, lb", sortable: false),
    data_table.actions_column("Remove"),
  ]
  live rows = data_table.table(state.typed.compartments, it => "{Int(it.id)}", @columns)

  <section class="panel" tabindex="-1">
    <header>
      <h2>"Compartments"</h2>
      <button on.click={state.change_papers(it => it.add_compartment())}>
        <Icon name={icons.plus}/>"Add compartment"
      </button>
    </header>
    <p class="hint">
      "Give a cargo hold 0 seats. It needs a weight limit, which a row of seats may do without."
    </p>
    <data_table.Table
      table={@rows}
      label="Compartments"
      empty="Add at least one compartment."
      cards={false}
      class="papers-table"
    >
      view body() {
        for at, compartment in state.typed.compartments {
          <CompartmentRow at={at} compartment={compartment}/>
        }
      }
    </data_table.Table>
  </section>
}

view CompartmentRow(at: Size, compartment: Compartment) {
  name = words.compartment_name(state.typed, compartment.id)
  is_hold = compartment.seats == 0

  <tr data-hue={hue_of(compartment.id)}>
    <td>
      <NameField
        class="stowage"
        aria-label="Name of {name}"
        placeholder="Name"
        name={compartment.name}
        on.enter={state.change_papers(it => it.compartments[at].name = copy value)}
      />
    </td>
    <td>
      <ArmField
        class="figure"
        aria-label="Arm of {name}"
        arm={compartment.arm}
        on.enter={state.change_papers(it => it.compartments[at].arm = value)}
      />
    </td>
    <td>
      <SeatsField
        class="figure"
        aria-label="Seats in {name}"
        seats={compartment.seats}
        on.enter={state.change_papers(it => it.compartments[at].seats = value)}
      />
    </td>
    <td>
      <WeightField
        class="figure"
        aria-label="Limit of {name}"
        weight={compartment.max_weight}
        placeholder={if not is_hold { "none" }}
        is_needed={is_hold}
        after_slip={if is_hold { :blank } else { :keep }}
        on.enter={state.change_papers(it => it.compartments[at].max_weight = value)}
      />
    </td>
    <td>
      <RemoveButton
        what={name}
        on.click={state.change(it => it.remove_compartment(compartment.id))}
      />
    </td>
  </tr>
}

pub view LimitRows() {
  live columns = [
    data_table.column("weight", "At weight, lb", sortable: false),
    data_table.column("forward", "Forward, in", sortable: false),
    data_table.column("aft", "Aft, in", sortable: false),
    data_table.actions_column("Remove"),
  ]
  live rows = data_table.table(state.typed.limit_rows, it => "{it.id}", @columns)

  <section class="panel" tabindex="-1">
    <header>
      <h2>"Balance limits"</h2>
      <button on.click={state.change_papers(it => it.add_limit_row())}>
        <Icon name={icons.plus}/>"Add row"
      </button>
    </header>
    <p class="hint">
      "Copy the center of gravity range, in any order. The limits run in straight lines between rows, "
      "and the lightest row holds for that weight or less."
    </p>
    <data_table.Table
      table={@rows}
      label="Balance limits"
      empty="Add at least one row."
      cards={false}
      class="papers-table"
    >
      view body() {
        for at, limits in state.typed.limit_rows { <LimitFields at={at} limits={limits}/> }
      }
    </data_table.Table>
  </section>
}

view LimitFields(at: Size, limits: LimitRow) {
  <tr>
    <td>
      <WeightField
        class="figure"
        aria-label="Weight in row {at + 1}"
        weight={limits.weight}
        on.enter={state.change_papers(it => it.limit_rows[at].weight = value)}
      />
    </td>
    <td>
      <ArmField
        class="figure"
        aria-label="Forward limit in row {at + 1}"
        arm={limits.forward}
        on.enter={state.change_papers(it => it.limit_rows[at].forward = value)}
      />
    </td>
    <td>
      <ArmField
        class="figure"
        aria-label="Aft limit in row {at + 1}"
        arm={limits.aft}
        on.enter={state.change_papers(it => it.limit_rows[at].aft = value)}
      />
    </td>
    <td>
      <RemoveButton
        what="row {at + 1}"
        on.click={state.change_papers(it => it.limit_rows.retain(row => row.id != limits.id))}
      />
    </td>
  </tr>
}
