// The load sheet itself: a row for each load, and a column for each takeoff and landing.
import browser
import icons { Icon }
import extra/data_table { Column }
import ./day { Day, Kind, Load }
import ./edits
import ./fuel_rows { FuelRows }
import ./load_row { LoadRow }
import ./state
import ./totals { Totals }
import ./weighing { Phase }
import ./words

// No column sorts, since a row would jump away as it's edited, and put another under her click.
fn columns_for(day: Day) -> List<Column> {
  var columns: List<Column> = [
    data_table.column("name", "Load", sortable: false),
    data_table.column("weight", "Pounds", sortable: false),
    data_table.column("compartment", "Compartment", sortable: false),
    data_table.column("pickup", "Pickup", sortable: false),
    data_table.column("drop_off", "Drop-off", sortable: false),
    data_table.column("is_left_behind", "Leave behind", sortable: false),
  ]

  for leg in day.legs() {
    for phase in Phase.all {
      columns.push(
        data_table.column("{phase.name} {leg}", phase.label, cell_class: "phase", has_data: false)
      )
    }
  }

  columns
}

// Reads back a field such as "landing 2".
fn phase_of(field: Str) -> (Phase, Size)? {
  (name, leg) = field.cut(' ')
  (try Phase.from_name(name), try Size.of(try (try leg).to_int()))
}

fn add_load(kind: Kind) {
  if not state.change_day(day => edits.add_load(edit day, kind)) { return }
  if state.today.loads.last() is some(added) { Window.focus("load-{Int(added.id)}") }
}

// The browser leaves a control where it is if any of it shows past the pinned column.
fn reveal_focus(key: KeyEvent) {
  if key.key == "Tab" {
    document.active_element?.scroll_into_view(block: :nearest, inline: :nearest)
  }
}

pub view Grid() {
  <section class="panel" tabindex="-1" on.keyup={reveal_focus(event)}>
    <header>
      <h2>"Loads and fuel"</h2>
      <button on.click={add_load(:passenger)}><Icon name={icons.user_plus}/>"Add passenger"</button>
      <button on.click={add_load(:freight)}><Icon name={icons.package_plus}/>"Add freight"</button>
    </header>
    <LoadTable/>
  </section>
}

view LoadTable() {
  live columns = columns_for(state.today)
  live loads = data_table.table(state.today.loads, load => "{Int(load.id)}", @columns)

  <data_table.Table
    table={@loads}
    label="Load sheet"
    cards={false}
    class="load-grid pin-first"
    style.--legs={state.today.leg_count()}
  >
    view header(index, column) {
      if phase_of(column.field) is some((phase, leg)) {
        <th scope="col" class="phase {phase.name}">
          {phase.label}
          <small>
            {words.stop_name(state.today, if phase == :takeoff { leg } else { leg + 1 })}
          </small>
        </th>
      } else if column.field == "is_left_behind" {
        <th scope="col" class="leave">"Leave behind"</th>
      } else {
        <data_table.Header table={@loads} index={index} column={column}/>
      }
    }

    // Every load is drawn, with no pages, since the totals below are of all of them.
    view body() {
      for load in state.today.loads { <LoadRow load={load}/> }
      <FuelRows/>
      <Totals/>
    }
  </data_table.Table>
}
