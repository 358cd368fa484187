// The load sheet itself: a row for each load, and a column for each takeoff and landing.
import fields
import icons { Icon }
import extra/data_table { Column }
import ./day { Day, Kind, Load }
import ./edits
import ./fuel_rows { FuelRows }
import ./load_row { LoadRow }
import ./state
import ./totals { Totals }
import ./units { Inches }
import ./weighing { Phase }
import ./words

// A load, with what its columns sort by.
data Line { load: Load, arm: Inches?, pickup: Int?, drop_off: Int? }
pub Line is fields.Fields

fn line_of(load: Load) -> Line {
  Line {
    load,
    arm: state.typed.compartments.first_where(it => load.compartment == it.id)?.arm,
    pickup: state.today.position(load.pickup),
    drop_off: state.today.position(load.drop_off),
  }
}

fn columns_for(day: Day) -> List<Column> {
  var columns: List<Column> = [
    data_table.column("load.name", "Load"),
    data_table.column("load.weight", "Pounds"),
    data_table.column("arm", "Compartment"),
    data_table.column("pickup", "Pickup"),
    data_table.column("drop_off", "Drop-off"),
  ]

  for leg in day.legs() {
    for phase in Phase.all {
      columns.push(
        data_table.column("{phase.name} {leg}", phase.label, cell_class: "phase", has_data: false)
      )
    }
  }

  columns
}

// Reads back a field such as "landing 2".
fn phase_of(field: Str) -> (Phase, Size)? {
  (name, leg) = field.cut(' ')
  (try Phase.from_name(name), try Size.of(try (try leg).to_int()))
}

fn add_load(kind: Kind) {
  state.change_day(day => edits.add_load(edit day, kind))
  if state.today.loads.last() is some(added) { Window.focus("load-{Int(added.id)}") }
}

pub view Grid() {
  <section class="panel" tabindex="-1">
    <header>
      <h2>"Loads and fuel"</h2>
      <button on.click={add_load(:passenger)}><Icon name={icons.user_plus}/>"Add passenger"</button>
      <button on.click={add_load(:freight)}><Icon name={icons.package_plus}/>"Add freight"</button>
    </header>
    <LoadTable/>
  </section>
}

view LoadTable() {
  live lines = state.today.loads.map(load => line_of(load))
  live columns = columns_for(state.today)
  live loads = data_table.table(@lines, line => "{Int(line.load.id)}", @columns)

  <data_table.Table table={@loads} label="Load sheet" cards={false} class="load-grid pin-first">
    view header(index, column) {
      if phase_of(column.field) is some((phase, leg)) {
        <th scope="col" class="phase {phase.name}">
          {phase.label}
          <small>
            {words.stop_name(state.today, if phase == :takeoff { leg } else { leg + 1 })}
          </small>
        </th>
      } else {
        <data_table.Header table={@loads} index={index} column={column}/>
      }
    }

    // Every load is drawn, with no pages, since the totals below are of all of them.
    view body() {
      for line in @loads.matching_rows() key line.load.id { <LoadRow load={line.load}/> }
      <FuelRows/>
      <Totals/>
    }
  </data_table.Table>
}
