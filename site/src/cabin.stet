// What's in each compartment on one leg. A load can be dragged from one to another.
import extra/sortable
import ./aircraft { Station }
import ./day { Load, LoadId }
import ./marks { KindIcon, hue_of }
import ./side_view { SideView }
import ./state
import ./verdict { weight_in }
import ./words

pub view Cabin(leg: Size) {
  live stations = state.plane?.stations.sorted_by(station => station.arm.units) else []
  live aboard = state.today.aboard(leg)
  live stowed = @stations.map(station => @aboard.filter(load => load.compartment == station.id))
  live board = sortable.board(@stowed, load => load.id, words.load_name, on.move: stow(value))

  fn stow(move: sortable.Move<LoadId>) {
    to = @stations[move.to.list].id
    state.change_load(move.id, load => load.compartment = to)
  }

  <div class="cabin">
    <SideView stations={@stations} aboard={@aboard} checked={state.checks.of_leg(leg)}/>
    <div class="compartments">
      for at, station in @stations key station.id {
        name = words.compartment_name(state.typed, station.id)
        is_overfull = state.checks.of_leg(leg)?.is_overfull(station.id) else false
        <div class="compartment" data-hue={hue_of(station.id)}>
          <h3>{name}</h3>
          <p class.out={is_overfull}>{fullness(station, @stowed.get(at) else [])}</p>
          <sortable.Column board={@board} index={at} label={name}>
            view row(load) {
              <span>{words.load_name(load)}</span>
              <small>
                <KindIcon kind={load.kind}/>{words.tenths_or_unknown(load.weight?.units)}
              </small>
            }
          </sortable.Column>
        </div>
      }
    </div>
    <p class="hint">"Drag a load to move it. It moves for its whole ride."</p>
  </div>
}

fn fullness(station: Station, loads: [Load]) -> Text {
  is_known = loads.all(load => load.weight is not none)
  weight = if is_known { words.tenths(weight_in(station.id, loads)) } else { "?" }
  limit = station.max_weight else return "{weight} lb"
  "{weight} of {words.pounds(limit.units)}"
}
