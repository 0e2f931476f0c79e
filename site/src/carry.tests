import test_tabs { BrowserTab, css, open_tab }
import ./helpers { open_with, refusal, whereabouts }
import ./rules/cases { Case }
import ./rules/fixtures { brace, crate, drafted, low, put }

with test_tabs

const top = css("#view-top")
const side = css("#view-side")

// Case 1 is in the front left corner, case 2 is 3 m behind it, and case 3 is on the dock.
fn open_three(first: Case = crate(1)) -> BrowserTab {
  long = Case { ..crate(3, length: 120), tipping: :end }
  tab = open_with(drafted([put(first, 0, 0), put(crate(2), 300, 0)], on_dock: [long]))
  tab.resize(1280, 800)
  tab
}

// Takes case 2 by its middle in the top view, and holds it with its middle at this point.
fn carry_second(tab: BrowserTab, x: F64, y: F64) {
  tab.point_at(top, 330.0, 214.0)
  tab.pointer_down()
  tab.point_at(top, x, y)
}

test "the checks follow a dragged case, which snaps to its neighbor as one step" {
  tab = open_three()
  expect tab.texts(css(".wheel")) == ["2,439 kg", "1,961 kg"]
  carry_second(tab, 200.0, 100.0)
  tab.point_at(top, 96.0, 209.0)
  expect tab.texts(css(".wheel")) == ["2,492 kg", "1,908 kg"]
  tab.pointer_up()
  expect whereabouts(tab).starts_with("60 cm from the nose, 0 from the left wall")
  tab.click("Undo")
  expect whereabouts(tab).starts_with("300 cm") and tab.is_disabled("Undo")
}

test "the verdict follows a dragged case, by the straps that are in the truck" {
  straps = [low(2)]
  tab = open_with(drafted([put(crate(1), 0, 60), put(crate(2), 300, 0)], straps: straps))
  tab.resize(1280, 800)
  expect tab.is_visible("Not ready to drive")
  carry_second(tab, 200.0, 100.0)
  tab.point_at(top, 30.0, 214.0)
  expect tab.is_visible("Ready to drive")
  tab.press("escape")
  expect tab.is_visible("Not ready to drive")
}

test "a dragged case's brace is measured as it goes" {
  tab = open_with(drafted([put(crate(1), 0, 0), put(crate(2), 300, 0)], braces: [brace(2, :nose)]))
  tab.resize(1280, 800)
  expect tab.count(css("#view-top .brace.idle")) == 1
  carry_second(tab, 200.0, 100.0)
  tab.point_at(top, 130.0, 214.0)
  expect tab.attribute(css("#view-top .brace:not(.idle) rect"), "width") == "40"
  tab.pointer_up()
  expect tab.texts(css("#gap-nose")) == ["40 cm"]
}

test "a case that's taken by its corner moves as far as the pointer does" {
  tab = open_three()
  tab.point_at(top, 350.0, 194.0)
  tab.pointer_down()
  tab.point_at(top, 450.0, 114.0)
  tab.pointer_up()
  expect whereabouts(tab).starts_with("400 cm from the nose, 80 from")
}

test "a case is stacked by dragging it up in the side view" {
  tab = open_three()
  tab.point_at(side, 330.0, 200.0)
  tab.pointer_down()
  tab.point_at(side, 35.0, 135.0)
  tab.pointer_up()
  expect whereabouts(tab).ends_with("on top of Case 1.")
}

test "a case is dragged from the list, and tipped and turned on the way" {
  tab = open_three()
  tab.hover("Select Case 3")
  tab.pointer_down()
  tab.point_at(top, 590.0, 20.0)
  expect whereabouts(tab).starts_with("490 cm from the nose, 184 from the left wall, on its wheels")
  tab.press("r")
  expect whereabouts(tab).starts_with("550 cm from the nose, 124 from")
  tab.press("t")
  tab.pointer_up()
  expect whereabouts(tab).starts_with("550 cm from the nose, 184 from the left wall, on its end")
}

test "a drop that's refused says why, and changes nothing" {
  tab = open_three(Case { ..crate(1), bears_nothing: true })
  carry_second(tab, 30.0, 214.0)
  expect tab.count(css(".ghost-case")) == 2
  tab.pointer_up()
  expect refusal(tab) == "Case 2 can't go there, since nothing may go on Case 1."
  expect whereabouts(tab).starts_with("300 cm") and tab.is_disabled("Undo")
}

test "Escape, or a drop outside the drawings, puts the case back" {
  tab = open_three()
  carry_second(tab, 200.0, 100.0)
  tab.press("escape")
  tab.pointer_up()
  carry_second(tab, 200.0, 100.0)
  tab.point_at(css(".checks"), 50.0, 50.0)
  tab.pointer_up()
  expect whereabouts(tab).starts_with("300 cm") and tab.is_disabled("Undo")
}

test "a case that's dragged to the list is unloaded" {
  tab = open_three()
  carry_second(tab, 200.0, 100.0)
  tab.point_at(css(".manifest"), 50.0, 400.0)
  expect tab.is_visible("Unload Case 2")
  tab.pointer_up()
  expect whereabouts(tab) == "On the dock."
}

test "a drop keeps what another tab did during the drag" {
  tab = open_three()
  other = open_tab("/")
  carry_second(tab, 480.0, 214.0)
  other.click("Load Case 3")
  tab.pointer_up()
  expect whereabouts(tab).starts_with("450 cm") and tab.is_visible("3 of 3 aboard")
}

test "a finger selects a case with a tap, which leaves it where it is, and drags it" {
  tab = open_with(drafted([put(crate(1), 8, 8)]), has_touch_screen: true)
  tab.tap(css("#view-top .case"))
  expect whereabouts(tab).starts_with("8 cm from the nose, 8 from")
  tab.finger_down(top, 38.0, 206.0)
  tab.finger_move(top, 100.0, 206.0)
  tab.finger_move(top, 230.0, 210.0)
  tab.finger_up()
  expect whereabouts(tab).starts_with("200 cm from the nose, 0 from")
}

test "pressing a case takes the keys from a field that had them" {
  tab = open_three()
  tab.type("Name of this pack", "Oslo")
  tab.click(css("#view-top [aria-label='Case 2']"))
  tab.press("left")
  expect whereabouts(tab).starts_with("295 cm") and tab.value("Name of this pack") == "Oslo"
}
