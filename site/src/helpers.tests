// What the page's tests share.
import json
import test_tabs { BrowserTab, css, open_blank_tab }
import ./rules/draft { Draft }

// Opens the page with this as its saved pack.
pub fn open_with(saved: Draft, has_touch_screen: Bool = false) -> BrowserTab {
  tab = open_blank_tab()
  if has_touch_screen { tab.add_touch_screen() }
  tab.visit("/")
  tab.store(:unsent, "plan", json.encode(saved))
  tab.reload()
  tab
}

// Opens the pack just to read it. Its tab is closed, or it would redraw for each pack that a test
// stores after it.
pub fn read_from<T>(saved: Draft, look: fn(BrowserTab) -> T) -> T {
  tab = open_with(saved)
  found = look(tab)
  tab.close()
  found
}

pub fn saved_pack(tab: BrowserTab) -> Draft {
  json.decode<Draft>(tab.stored(:unsent, "plan") else panic("nothing has been saved"))
}

pub fn listed_names(tab: BrowserTab) -> List<Text> { tab.texts(css(".case-row b")) }

pub fn loose_cases(tab: BrowserTab) -> List<Text> { tab.texts(css(".loose-cases li")) }

// Where the selected case is.
pub fn whereabouts(tab: BrowserTab) -> Text { tab.texts(css(".whereabouts")).join("") }

pub fn refusal(tab: BrowserTab) -> Text { tab.texts(css(".refusal")).join("") }

// The next two go to the sheet, and read it. Only a brace's call has its directions.
pub fn sheet_calls(tab: BrowserTab) -> List<Text> { on_the_sheet(tab, ".calls b, .brace-call p") }

pub fn cautions(tab: BrowserTab) -> List<Text> { on_the_sheet(tab, ".sheet .cautions li") }

fn on_the_sheet(tab: BrowserTab, selector: Str) -> List<Text> {
  tab.click("Loading calls")
  tab.texts(css(selector))
}

pub fn edit_height(tab: BrowserTab, name: Str, height: Int) {
  tab.click("Select {name}")
  tab.click("Edit")
  tab.type("Height, cm", "{height}")
  tab.click("Save")
}
