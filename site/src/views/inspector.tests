import test_tabs { BrowserTab, css, open_tab }
import ../helpers { open_with, saved_pack }
import ../rules/cases { Case }
import ../rules/fixtures {
  brace, braced_rack, crate, drafted, keys_behind_a_stack, long_and_short, middle, put,
  rack_and_amp,
}

with test_tabs

// The front, the back, the left and the right.
fn gaps(tab: BrowserTab) -> List<Text> { tab.texts(css(".bracers button small")) }

fn set_longest(tab: BrowserTab, typed: Str) {
  tab.type("Longest brace, 10 to 120 cm", typed)
  tab.press("enter")
}

test "a brace's length is shown first, and it's added and removed by mouse, finger or keyboard" {
  tab = open_with(long_and_short([middle(2)], []), has_touch_screen: true)
  tab.click("Select Short")
  expect gaps(tab) == ["no gap", "20 cm", "no gap", "4 cm"]

  means = each("mouse", "finger", "enter", "space")
  for is_braced in [true, false] {
    match means {
      "mouse" => tab.click("Brace the back")
      "finger" => tab.tap("Brace the back")
      key => tab.press_in("Brace the back", key)
    }

    expect tab.attribute("Brace the back", "aria-pressed") == "{is_braced}"
    expect tab.is_visible("Ready to drive") == is_braced
    expect saved_pack(tab).braces == [brace(2, :door)].filter(_ => is_braced)
  }
}

test "each brace button's tip says what it reaches to, if there's anything" {
  is_strapped = each(true, false)
  tab = open_with(rack_and_amp(if is_strapped { [middle(2)] } else { [] }))
  tab.click("Select Rack")
  sides = ["front", "back", "left side", "right side"]
  expect sides.map(side => tab.attribute("Brace the {side}", "data-tip")) == [
    "It reaches to the nose",
    if is_strapped { "It reaches to the strap at slot 2, middle rail" } else { none },
    "It reaches to the left wall",
    "It reaches to Amp",
  ]
}

test "a brace is measured afresh when a strap is taken off, and stays though it's idle" {
  tab = open_with(long_and_short([middle(2)], [brace(2, :door)]))
  tab.click("Place straps")
  tab.click("Strap at slot 2, middle rail")
  tab.click("Select Short")
  expect gaps(tab)[1] == "idle, nothing there" and saved_pack(tab).braces == [brace(2, :door)]
}

test "a side that has no clear path says so, and a brace there is idle" {
  tab = open_with(keys_behind_a_stack(240, []))
  tab.click("Select Keys")
  expect gaps(tab)[0] == "60 cm, blocked"
  tab.click("Brace the front")
  expect gaps(tab)[0] == "idle, 60 cm, blocked"
}

test "a brace goes on facing the same way when its case is moved, turned or tipped" {
  case = Case { ..crate(1, 80, 50, 70), tipping: :side }
  tab = open_with(drafted([put(case, 0, 150)], braces: [brace(1, :right)]))
  tab.click("Select Case 1")
  for (key, gap) in [("up", "39 cm"), ("t", "19 cm"), ("r", "9 cm"), ("shift+up", "idle, no gap")] {
    tab.press(key)
    expect gaps(tab)[3] == gap and saved_pack(tab).braces == [brace(1, :right)]
  }
}

test "the longest brace can be set from 10 to 120 whole cm" {
  tab = open_with(braced_rack(91))
  tab.click("Select Rack")
  expect gaps(tab) == ["no gap", "5 cm", "idle, 92 cm, too long", "idle, 92 cm, too long"]
  set_longest(tab, "92")
  expect gaps(tab)[2..] == ["92 cm", "92 cm"] and tab.is_visible("Ready to drive")
  for (typed, kept) in [("9", 92), ("121", 92), ("45.5", 92), ("", 92), ("120", 120), ("10", 10)] {
    set_longest(tab, typed)
    expect saved_pack(tab).longest_brace == kept
  }

  tab.click("Undo")
  expect tab.value("Longest brace, 10 to 120 cm") == "120"
}

test "a reload and another tab have the braces and the longest length" {
  tab = open_with(long_and_short([middle(2)], []))
  other = open_tab("/")
  tab.click("Select Short")
  tab.click("Brace the back")
  set_longest(other, "45")
  expect other.is_visible("Ready to drive") and tab.value("Longest brace, 10 to 120 cm") == "45"
  tab.reload()
  expect tab.is_visible("Ready to drive") and tab.value("Longest brace, 10 to 120 cm") == "45"
}

test "a brace goes when its case is unloaded, and only undo brings it back" {
  tab = open_with(long_and_short([middle(2)], [brace(2, :door)]))
  tab.click("Select Short")
  tab.click("Unload")
  expect saved_pack(tab).braces == [] and tab.count(css(".bracers")) == 0
  tab.click("Undo")
  expect saved_pack(tab).braces == [brace(2, :door)] and tab.is_visible("Ready to drive")
  tab.click("Unload")
  tab.click("Load Short")
  expect saved_pack(tab).braces == [] and tab.is_visible("2 of 2 aboard")
}

test "the drawings stay where they are when a case is selected, however much its braces say" {
  tab = open_with(braced_rack(91))
  tab.resize(each(1110, 1400), 800)
  before = tab.bounding_box(css("#view-top"))
  tab.click("Select Rack")
  tab.click("Brace the front")
  expect tab.bounding_box(css("#view-top")) == before
}
