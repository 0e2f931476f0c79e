import test_tabs { becomes_true, css, open_tab, role }
import ./helpers { open_with, saved_pack, whereabouts }
import ./rules/cases { Case }
import ./rules/fixtures { brace, crate, drafted, named, put }

with test_tabs

test "the page packs an empty truck, as one step" {
  tab = open_tab("/")
  tab.click("Unload all")
  expect tab.is_visible("0 of 27 aboard") and tab.count(css(".strap")) == 0
  tab.click("Pack it for me")
  expect becomes_true(10s, () => tab.is_visible("Packed and strapped."))
  expect tab.is_visible("27 of 27 aboard") and tab.is_visible("Ready to drive")
  expect saved_pack(tab).braces == []
  tab.click("Undo")
  expect tab.is_visible("0 of 27 aboard")
}

test "the packing starts afresh, with none of the braces that were there" {
  pieces = [put(crate(1, 60, 240, 100), 300, 0)]
  tab = open_with(drafted(pieces, braces: [brace(1, :right)]))
  tab.click("Pack it for me")
  expect becomes_true(10s, () => tab.is_visible("Packed and strapped."))
  expect saved_pack(tab).braces == []
}

test "the page names a case that it found no room for" {
  tab = open_with(drafted([], on_dock: [crate(1), crate(2, height: 300)]))
  tab.click("Pack it for me")
  expect becomes_true(10s, () => tab.is_visible("No room was found for Case 2."))
}

test "the packing leaves a heavy case on the dock, and it can be put on a light one by hand" {
  motors = Case { ..named("Motors", crate(0, 80, 60, 70)), weight: 500 }
  drapes = List.filled_by(10, at => {
    Case { ..named("Drape {at + 1}", crate(at + 1, 120, 120, 140)), weight: 20 }
  })

  tab = open_with(drafted([], on_dock: [motors] + drapes))
  tab.click("Pack it for me")
  expect becomes_true(10s, () => tab.is_visible("No room was found for Motors."))
  expect saved_pack(tab).placements.map(it => it.z) == List.filled(10, 0)

  tab.click("Select Motors")
  if each(true, false) {
    tab.click("Stack on")
    tab.click(role(:menuitem, "Drape 1"))
  } else {
    tab.click("Roll it in")
  }

  expect whereabouts(tab).contains("on top of Drape")
}

test "an overweight pack isn't announced as done" {
  tab = open_with(drafted([], on_dock: [Case { ..crate(1), weight: 4000 }]))
  tab.click("Pack it for me")
  expect becomes_true(
    10s,
    () => tab.is_visible("Everything is aboard, but the checks still need you."),
  )
}

test "a change that's made during the packing isn't lost" {
  tab = open_with(drafted([], on_dock: [crate(1), crate(2)]))
  tab.click("Pack it for me")
  tab.click("Load Case 1")
  expect becomes_true(10s, () => tab.is_visible("The packing stopped, since the plan has changed."))
  expect tab.is_visible("1 of 2 aboard")
}
