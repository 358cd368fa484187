import test_tabs { BrowserTab, css, open_tab, wait }
import ./page_helpers { read_all, results }

with test_tabs

const generator = "Leave behind Generator"

fn press_pointer(tab: BrowserTab) {
  tab.pointer_down()
  tab.pointer_up()
  wait(1s)
}

test "a second click on the same spot takes back a tick, and leaves no other load behind" {
  set_time_limit(120s)
  starts_ticked = each(false, true)
  tab = open_tab("/")
  tab.resize(1366, 768)
  if starts_ticked {
    tab.click(generator)
    tab.reload()
  }

  tab.scroll_by(css("h1"), 0.0, 360.0)
  wait(1s)
  expect tab.bounding_box(css(".masthead")).y == -360.0
  tab.hover(generator)
  for _ in 0..2 { press_pointer(tab) }
  if starts_ticked {
    expect read_all(tab, ".briefing .left-behind") == "Left behind: Generator, 145 lb"
  } else {
    expect tab.count(css(".stays")) == 0 and results(tab) == "Passes | Passes | Fails | Passes"
  }
}
