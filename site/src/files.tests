import json
import test_tabs { BrowserTab, css, open_tab, role }
import ./helpers { listed_names, open_with }
import ./rules/fixtures { crate, drafted, put }

with test_tabs

fn open_file(tab: BrowserTab, bytes: [u8]) {
  tab.add_file("pack.json", "application/json", bytes)
  tab.type(css("input[type=file]"), "pack.json")
}

test "a pack that's saved to a file opens in another browser" {
  tab = open_with(Draft { ..drafted([put(crate(1), 0, 0)], on_dock: [crate(2)]), title: "Oslo" })
  tab.click("Save to a file")
  [saved] = tab.downloads() else panic("there should be one download")
  expect saved.name == "Oslo.json"
  other = open_tab("/", browser: "phone")
  open_file(other, saved.body)
  expect listed_names(other) == ["Case 1", "Case 2"] and other.is_visible("1 of 2 aboard")
}

test "a file that isn't a pack changes nothing" {
  tab = open_tab("/")
  open_file(tab, `{"cases":[]}`)
  expect tab.is_visible("That file isn't a truck pack, or it's damaged. Nothing was changed.")
  expect tab.is_visible("24 of 27 aboard")
}

test "a file can't tip an upright case, or put two in one place" {
  var forged = drafted([put(crate(1), 0, 0), put(crate(2), 100, 0), put(crate(3), 110, 0)])
  forged.placements[0].stance.pose = :side
  tab = open_tab("/")
  open_file(tab, json.encode(forged))
  expect tab.is_visible("Back on the dock: Case 1 and Case 3.")
}

test "starting over can be undone" {
  tab = open_tab("/")
  choose_no_cases(tab)
  expect listed_names(tab) == [] and tab.is_disabled("Pack it for me")
  tab.click("Undo")
  expect tab.is_visible("24 of 27 aboard")
}

fn choose_no_cases(tab: BrowserTab) {
  tab.click("New pack")
  tab.click(role(:menuitem, "Start with no cases"))
}

test "starting over asks first, so a slip and a reload don't lose the pack" {
  tab = open_tab("/")
  tab.click("Load Motors 1")
  choose_no_cases(tab)
  expect tab.is_visible("Start with no cases?")
  tab.click("Cancel")
  tab.reload()
  expect tab.is_visible("25 of 27 aboard") and not tab.is_visible("Load Motors 1")

  choose_no_cases(tab)
  tab.click("Replace it")
  expect listed_names(tab) == []
  tab.click("Undo")
  expect tab.is_visible("25 of 27 aboard")
}
