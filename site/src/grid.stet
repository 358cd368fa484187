// The load sheet itself: a row for each load, and a column for each takeoff and landing.
import fields
import extra/data_table { Column }
import ./day { Day, Load }
import ./marks { KindIcon, hue_of }
import ./state
import ./totals { Totals }
import ./units { Inches }
import ./weighing { Phase }
import ./words

// A load, with what its columns sort by.
data Line { load: Load, arm: Inches?, pickup: Int?, drop_off: Int? }
pub Line is fields.Fields

fn line_of(load: Load) -> Line {
  Line {
    load,
    arm: state.typed.compartments.first_where(it => load.compartment == it.id)?.arm,
    pickup: state.today.position(load.pickup),
    drop_off: state.today.position(load.drop_off),
  }
}

fn columns_for(day: Day) -> List<Column> {
  var columns: List<Column> = [
    data_table.column("load.name", "Load"),
    data_table.column("load.weight", "Pounds"),
    data_table.column("arm", "Compartment"),
    data_table.column("pickup", "Pickup"),
    data_table.column("drop_off", "Drop-off"),
  ]

  for leg in day.legs() {
    for phase in Phase.all {
      columns.push(
        data_table.column("{phase.name} {leg}", phase.label, cell_class: "phase", has_data: false)
      )
    }
  }

  columns
}

// Reads back a field such as "landing 2".
fn phase_of(field: Str) -> (Phase, Size)? {
  (name, leg) = field.cut(' ')
  (try Phase.from_name(name), try Size.of(try (try leg).to_int()))
}

pub view Grid() {
  live lines = state.today.loads.map(load => line_of(load))
  live columns = columns_for(state.today)
  live loads = data_table.table(@lines, line => "{Int(line.load.id)}", @columns)

  <data_table.Table table={@loads} label="Load sheet" cards={false} class="load-grid pin-first">
    view header(index, column) {
      if phase_of(column.field) is some((phase, leg)) {
        <th scope="col" class="phase {phase.name}">
          {phase.label}
          <small>
            {words.stop_name(state.today, if phase == :takeoff { leg } else { leg + 1 })}
          </small>
        </th>
      } else {
        <data_table.Header table={@loads} index={index} column={column}/>
      }
    }

    // Every load is drawn, with no pages, since the totals below are of all of them.
    view body() {
      for line in @loads.matching_rows() key line.load.id { <LoadRow load={line.load}/> }
      <Totals/>
    }
  </data_table.Table>
}

view LoadRow(load: Load) {
  <tr class="load" data-hue={hue_of(load.compartment)}>
    <td><KindIcon kind={load.kind}/>{words.load_name(load)}</td>
    <td>
      if load.weight is some(weight) { {words.tenths(weight.units)} }
    </td>
    <td>{words.compartment_name(state.typed, load.compartment)}</td>
    for at, stop in [load.pickup, load.drop_off] key at {
      <td>
        if state.today.position(stop) is some(position) { {words.stop_name(state.today, position)} }
      </td>
    }
    for leg in state.today.legs() { <RideCell load={load} leg={leg}/> }
  </tr>
}

// One leg's piece of the bar that runs from a load's pickup to its drop-off.
view RideCell(load: Load, leg: Size) {
  <td class="leg ride" colspan="2">
    if state.today.carries(load, leg) and state.today.ride(load) is some(ride) {
      <span
        class="bar"
        class.boards={ride.from == leg}
        class.leaves={ride.to == leg + 1}
        class.unweighed={load.weight is none}
      >
        if load.weight is some(weight) { {words.tenths(weight.units)} } else { "?" }
      </span>
    }
  </td>
}
