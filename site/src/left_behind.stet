// Names the loads that are left behind, so that a pass never hides them.
import icons { Icon }
import ./state
import ./words

pub view LeftBehind() {
  loads = state.today.left_behind()

  if loads.is_empty() { return }

  total = words.total_weight(loads).map(it => ", {it}") else ""

  <p class="left-behind">
    <Icon name={icons.package_x}/>
    <span>"Left behind: {words.load_labels(state.today, loads)}{total}"</span>
  </p>
}
