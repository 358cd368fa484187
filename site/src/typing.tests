import test_tabs { open_tab }
import ./page_helpers { results }

with test_tabs

test "a printout counts a weight that she has typed, even if she hasn't left its field" {
  tab = open_tab("/")
  tab.type("Weight of Mail sacks", "400")
  tab.set_printing(true)
  expect results(tab) == "Fails | Passes | Fails | Passes"
}
