import test_tabs { becomes_true, css, open_tab }
import ./helpers { open_with }
import ./rules/cases { Case }
import ./rules/fixtures { crate, drafted }

with test_tabs

test "the page packs an empty truck, as one step" {
  tab = open_tab("/")
  tab.click("Unload all")
  expect tab.is_visible("0 of 27 aboard") and tab.count(css(".strap")) == 0
  tab.click("Pack it for me")
  expect becomes_true(10s, () => tab.is_visible("Packed and strapped."))
  expect tab.is_visible("27 of 27 aboard") and tab.is_visible("Ready to drive")
  tab.click("Undo")
  expect tab.is_visible("0 of 27 aboard")
}

test "the page names a case that it found no room for" {
  tab = open_with(drafted([], on_dock: [crate(1), crate(2, height: 300)]))
  tab.click("Pack it for me")
  expect becomes_true(10s, () => tab.is_visible("No room was found for Case 2."))
}

test "an overweight pack isn't announced as done" {
  tab = open_with(drafted([], on_dock: [Case { ..crate(1), weight: 4000 }]))
  tab.click("Pack it for me")
  expect becomes_true(
    10s,
    () => tab.is_visible("Everything is aboard, but the checks still need you."),
  )
}

test "a change that's made during the packing isn't lost" {
  tab = open_with(drafted([], on_dock: [crate(1), crate(2)]))
  tab.click("Pack it for me")
  tab.click("Load Case 1")
  expect becomes_true(10s, () => tab.is_visible("The packing stopped, since the plan has changed."))
  expect tab.is_visible("1 of 2 aboard")
}
