import json
import test_tabs { BrowserTab, css, open_tab, wait }
import ./sheet { Sheet }

// What `results` gives for a day of four legs.
pub const as_the_sample = "Passes | Passes | Fails | Passes"
pub const all_pass = "Passes | Passes | Passes | Passes"
pub const all_incomplete = "Incomplete | Incomplete | Incomplete | Incomplete"

pub const storage_key = "load-sheet"

pub fn open_sheet(sheet: Sheet) -> BrowserTab {
  tab = open_tab("/")
  tab.store(:local, storage_key, json.encode(sheet))
  tab
}

// Saves a sheet as another tab would, while this one is frozen.
pub fn save_unheard(tab: BrowserTab, sheet: Sheet) {
  tab.store(:local, storage_key, json.encode(sheet), is_heard: false)
}

// Types in a field, and presses Enter.
pub fn enter(tab: BrowserTab, field: Str, text: Str) {
  tab.type(field, text)
  tab.press("enter")
}

// The texts of all that match a selector, on one line.
pub fn read_all(tab: BrowserTab, selector: Str) -> Text { tab.texts(css(selector)).join(" | ") }

pub fn results(tab: BrowserTab) -> Text { read_all(tab, ".results .verdict") }

pub fn listed_moves(tab: BrowserTab) -> Text { read_all(tab, ".moves strong") }
pub fn listed_ways(tab: BrowserTab) -> Text { read_all(tab, ".ways strong") }

// All that a stop's card lists.
pub fn ground_work(tab: BrowserTab, stop: Int) -> Text {
  read_all(tab, ".stops > li:nth-child({stop}) dl > *")
}

pub fn saved_sheet(tab: BrowserTab) -> Sheet? {
  json.try_decode<Sheet>(try tab.stored(:local, storage_key))
}

pub fn choose_leg(tab: BrowserTab, number: Int) {
  tab.click(css(".leg-tabs [role=tab]:nth-child({number})"))
}

// Removes rows slowly enough that it isn't taken for a double click.
pub fn remove_each(tab: BrowserTab, names: [Str]) {
  for name in names {
    tab.click("Remove {name}")
    wait(500ms)
  }
}
