import json
import test_tabs { TabStorageArea, css, open_tab }
import ./helpers { listed_names, open_with, saved_pack }
import ./rules/cases { Case }
import ./rules/fixtures { brace, crate, drafted, middle, put, rack_and_amp }

with test_tabs

test "changing the order of need changes what's buried, and is saved" {
  lane = drafted([put(crate(1), 0, 0), put(crate(2), 60, 0)])
  tab = open_with(Draft { ..lane, patience: 0 })
  expect tab.texts(css(".buried-cases li")) == ["Case 1 1 case to set aside first: Case 2."]
  tab.focus("Move Case 1")
  for key in ["space", "down", "space"] { tab.press(key) }
  expect tab.is_visible("Nothing has to be dug out.")
  tab.reload()
  expect listed_names(tab) == ["Case 2", "Case 1"]
}

test "a change can be undone and redone" {
  tab = open_tab("/")
  expect tab.is_disabled("Undo")
  tab.type("Name of this pack", "Glasgow to Oslo")
  tab.press("enter")
  tab.click("Undo")
  expect tab.value("Name of this pack") == "The Paper Moons, Leeds to Glasgow"
  tab.click("Redo")
  expect tab.value("Name of this pack") == "Glasgow to Oslo" and tab.is_disabled("Redo")
}

test "undo and redo bring back the whole pack" {
  tab = open_tab("/")
  tab.click("Load Motors 1")
  loaded = saved_pack(tab)
  tab.click("Unload all")
  for (button, expected) in [
    ("Undo", loaded),
    ("Undo", Plan.of(sample.tour()).to_draft()),
    ("Redo", loaded),
  ] {
    tab.click(button)
    expect saved_pack(tab) == expected
  }
}

test "the last 200 changes can be undone, and no more" {
  set_time_limit(2m)
  tab = open_with(rack_and_amp([middle(2)]))
  tab.press_in("Select Rack", "enter")
  for _ in 0..201 { tab.click("Brace the left side") }
  for _ in 0..200 {
    expect tab.is_enabled("Undo")
    tab.click("Undo")
  }

  expect tab.is_disabled("Undo") and saved_pack(tab).braces == [brace(1, :left)]
}

test "two tabs show the same pack, and neither can undo the other's work" {
  (first, second) = (open_tab("/"), open_tab("/"))
  for (tab, title) in [(first, "One"), (second, "Two")] {
    tab.type("Name of this pack", title)
    tab.press("enter")
  }

  expect first.value("Name of this pack") == "Two" and first.is_disabled("Undo")
}

test "the page says so when the saved pack is damaged" {
  tab = open_tab("/")
  tab.store(each(TabStorageArea.unsent, TabStorageArea.local), "plan", `{"truck":`)
  tab.reload()
  expect tab.has_text(
    css(
      "[role=alert]",
      text: "The pack that was saved in this browser couldn't be read, so this is the sample.",
    ),
    "sample",
  )
}

test "work goes on when the browser won't save it" {
  tab = open_tab("/")
  tab.set_storage_full(true)
  tab.type("Name of this pack", "Unsaved")
  tab.press("enter")
  expect tab.value("Name of this pack") == "Unsaved"
  expect tab.screen().contains("save")
}

test "a name that has just been typed is on the sheet after a reload" {
  tab = open_tab("/")
  tab.type("Name of this pack", "Glasgow to Oslo")
  tab.reload()
  tab.click("Loading calls")
  expect tab.texts(css(".sheet h2 small")) == ["Glasgow to Oslo"]
}

test "the name is kept, however the typing ends" {
  tab = open_tab("/")
  tab.type("Name of this pack", "Glasgow to Oslo")
  match each("enter", "tab", "reload", "close") {
    "reload" => tab.reload()
    "close" => tab.close()
    key => tab.press(key)
  }

  expect open_tab("/").value("Name of this pack") == "Glasgow to Oslo"
}

test "each visit to the name is one step to undo, however many keys it took" {
  tab = open_with(drafted([]))
  for word in ["to", "go"] {
    tab.focus("Name of this pack")
    tab.press("end")
    for letter in word.chars { tab.press("{letter}") }
    for key in ["space", "x", "space", "tab"] { tab.press(key) }
  }

  for expected in ["to xgo x", "to x"] {
    expect saved_pack(tab).title == expected
    tab.click("Undo")
  }

  expect saved_pack(tab).title == "" and tab.is_disabled("Undo")
}

// A test can't kill its browser, so this just looks at where the pack is.
test "a change is saved in the area that outlasts a crash" {
  tab = open_tab("/")
  tab.click("Load Motors 1")
  expect tab.stored(:unsent, "plan") is not none
}

test "a pack that an earlier version saved is opened, and can be changed and got back" {
  earlier = drafted([], on_dock: [crate(1)])
  tab = open_tab("/")
  tab.store(:local, "plan", json.encode(earlier))
  tab.reload()
  tab.click("Load Case 1")
  tab.click("Undo")
  expect saved_pack(tab) == earlier
  tab.click("Redo")
  tab.reload()
  expect tab.is_visible("1 of 1 aboard")
}

test "the page says so when a case that was saved in the air can't stand once it's down" {
  desk = Case { ..crate(2, height: 56), bears_nothing: true }
  pieces = [put(crate(1, height: 58), 0, 0), put(desk, 0, 60), put(crate(3), 0, 10, 60)]
  tab = open_with(drafted(pieces))
  expect tab.is_visible("Back on the dock: Case 3.") and tab.is_visible("2 of 3 aboard")
}
