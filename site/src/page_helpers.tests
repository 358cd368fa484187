import json
import test_tabs { BrowserTab, css, wait }
import ./sheet { Sheet }

// Types in a field, and presses Enter.
pub fn enter(tab: BrowserTab, field: Str, text: Str) {
  tab.type(field, text)
  tab.press("enter")
}

// The texts of all that match a selector, on one line.
pub fn read_all(tab: BrowserTab, selector: Str) -> Text { tab.texts(css(selector)).join(" | ") }

pub fn results(tab: BrowserTab) -> Text { read_all(tab, ".results .verdict") }

// All that a stop's card lists.
pub fn ground_work(tab: BrowserTab, stop: Int) -> Text {
  read_all(tab, ".stops > li:nth-child({stop}) dl > *")
}

pub fn saved_sheet(tab: BrowserTab) -> Sheet? {
  json.try_decode<Sheet>(try tab.stored(:local, "load-sheet"))
}

pub fn choose_leg(tab: BrowserTab, number: Int) {
  tab.click(css(".leg-tabs [role=tab]:nth-child({number})"))
}

// Removes rows slowly enough that it isn't taken for a double click.
pub fn remove_each(tab: BrowserTab, names: [Str]) {
  for name in names {
    tab.click("Remove {name}")
    wait(500ms)
  }
}
