// What the page's tests share.
import json
import test_tabs { BrowserTab, css, open_tab }
import ./rules/draft { Draft }

// Opens the page with this as its saved pack.
pub fn open_with(saved: Draft) -> BrowserTab {
  tab = open_tab("/")
  tab.store(:unsent, "plan", json.encode(saved))
  tab.reload()
  tab
}

pub fn saved_pack(tab: BrowserTab) -> Draft {
  json.decode<Draft>(tab.stored(:unsent, "plan") else panic("nothing has been saved"))
}

pub fn listed_names(tab: BrowserTab) -> List<Text> { tab.texts(css(".case-row b")) }

pub fn loose_cases(tab: BrowserTab) -> List<Text> { tab.texts(css(".loose-cases li")) }

// Where the selected case is.
pub fn whereabouts(tab: BrowserTab) -> Text { tab.texts(css(".whereabouts")).join("") }

pub fn refusal(tab: BrowserTab) -> Text { tab.texts(css(".refusal")).join("") }
