import test_tabs { css, role }
import ./helpers { loose_cases, open_with, refusal, saved_pack, sheet_calls, whereabouts }
import ./rules/cases { Tipping }
import ./rules/fixtures { crate, drafted, middle, named, put, rack_and_amp }

with test_tabs

test "Load rolls a case in as far as it goes, and the axles take its weight" {
  tab = open_with(drafted([], on_dock: [Case { ..crate(1), weight: 900 }]))
  tab.click("Load Case 1")
  expect whereabouts(tab)
    == "0 cm from the nose, 0 from the left wall, on its wheels, on the floor."
  expect tab.texts(css(".wheel")) == ["3,050 kg", "2,050 kg"]
  expect loose_cases(tab) == ["Case 1 Can roll back or right."]
  tab.click("Unload")
  expect whereabouts(tab) == "On the dock." and tab.texts(css(".wheel")) == ["2,350 kg", "1,850 kg"]
}

test "the arrows roll the selected case, until something stops it" {
  tab = open_with(drafted([put(crate(1), 0, 0), put(crate(2), 100, 0)]))
  tab.click("Select Case 2")
  for key in ["right", "up", "up"] { tab.press(key) }
  expect whereabouts(tab).starts_with("105 cm from the nose, 10 from the left wall")
  tab.press("shift+left")
  tab.press("left")
  expect refusal(tab) == "Case 2 and Case 1 would be in each other's way."
  tab.click("Roll right")
  expect whereabouts(tab).starts_with("60 cm from the nose, 184 from") and refusal(tab) == ""
}

test "a case that's rolled on to a lower lid comes down on it, and shares its row's call" {
  tab = open_with(drafted([
    put(named("Amp", crate(1, height: 70)), 0, 0),
    put(named("Sub 1", crate(2, height: 68)), 0, 60),
    put(named("Sub 2", crate(3, height: 68)), 0, 120),
    put(named("Top 1", crate(4, height: 40)), 0, 0, 70),
    put(named("Top 2", crate(5, height: 40)), 0, 120, 68),
  ]))
  tab.click("Select Top 1")
  tab.click("Roll right")
  expect saved_pack(tab).placements.first_where(it => it.case_id == 4).map(it => (it.y, it.z))
    == (60, 68)
  expect sheet_calls(tab) == ["Amp", "Sub ×2", "Top ×2"]
}

test "a case that's rolled to where it can't stand once it's down goes to the dock" {
  // Case 4 stops with 20 cm of it over the desk, which is 2 cm below the lid that it comes down on.
  tab = open_with(drafted([
    put(crate(1, height: 70), 0, 0),
    put(crate(2, height: 68), 0, 60),
    put(Case { ..crate(3, height: 66), bears_nothing: true }, 0, 120),
    put(crate(4), 0, 0, 70),
  ]))
  tab.click("Select Case 4")
  tab.click("Roll right")
  expect tab.is_visible("Back on the dock: Case 4.")
  tab.click("Undo")
  expect whereabouts(tab).ends_with("on top of Case 1.")
}

test "keys in a field, or on a row that's being reordered, leave the selected case alone" {
  tab = open_with(drafted([put(crate(1), 50, 50), put(crate(2), 200, 0)]))
  tab.click("Select Case 1")
  tab.press_in("Name of this pack", "left")
  tab.focus("Move Case 1")
  for key in ["space", "down", "space"] { tab.press(key) }
  expect whereabouts(tab).starts_with("50 cm from the nose, 50 from")
}

test "Backspace unloads the selected case, and the keys undo and redo that" {
  tab = open_with(rack_and_amp([middle(2)]))
  tab.click("Select Rack")
  for (key, aboard) in [("backspace", 1), ("ctrl+z", 2), ("ctrl+shift+z", 1)] {
    tab.press(key)
    expect tab.is_visible("{aboard} of 2 aboard")
    expect (whereabouts(tab) == "On the dock.") == (aboard == 1)
  }
}

test "an upright case can't be tipped, and another can" {
  tab = open_with(drafted([put(crate(1), 0, 0), put(Case { ..crate(2), tipping: :end }, 0, 60)]))
  tab.click("Select Case 1")
  expect tab.is_disabled("Tip")
  tab.press("t")
  expect refusal(tab) == "Case 1 is marked upright, so it's never tipped."
  tab.click("Select Case 2")
  tab.click("Tip")
  expect whereabouts(tab).contains("on its end")
  expect loose_cases(tab)[1] == "Case 2 Can slide back or right."
}

test "a case is stacked from a menu, and goes to the dock with the one under it" {
  fragile = Case { ..crate(3), bears_nothing: true }
  tab = open_with(drafted([put(crate(1), 0, 0), put(fragile, 0, 60)], on_dock: [crate(2)]))
  tab.click("Select Case 2")
  tab.click("Stack on")
  expect tab.texts(role(:menuitem)) == ["Case 1"]
  tab.click(role(:menuitem, "Case 1"))
  expect whereabouts(tab).ends_with("on top of Case 1.")

  tab.click("Stack on")
  tab.press("up")
  tab.press("escape")
  expect whereabouts(tab).starts_with("0 cm from the nose, 0 from")

  tab.click("Select Case 1")
  tab.press("r")
  expect refusal(tab) == "Take Case 2 off Case 1 first."
  tab.press("delete")
  expect tab.is_visible("Back on the dock: Case 2.") and tab.is_visible("1 of 3 aboard")
  tab.press("ctrl+z")
  expect tab.is_visible("3 of 3 aboard")
}

test "Stack on offers a lid that's free at its back, or in its middle" {
  bears_nothing = each(true, false)
  mics = [2, 3].map(id => Case { ..named("Mics {id}", crate(id, height: 40)), bears_nothing })
  is_wide = each(false, true)
  pieces: List<Piece> = if is_wide {
    [
      put(named("Trunk", crate(1, width: 240)), 0, 0),
      put(mics[0], 0, 0, 60),
      put(mics[1], 0, 180, 60),
    ]
  } else {
    [put(named("Trunk", crate(1, length: 120)), 0, 0), put(mics[0], 0, 0, 60)]
  }

  tab = open_with(drafted(pieces, on_dock: [named("Cables", crate(4, height: 40))]))
  tab.click("Select Cables")
  tab.click("Stack on")
  expect tab.texts(role(:menuitem))
    == pieces.filter(it => not it.case.bears_nothing).map(it => it.case.name).reversed()
  tab.click(role(:menuitem, "Trunk"))
  place = if is_wide { "0 cm from the nose, 60" } else { "60 cm from the nose, 0" }
  expect whereabouts(tab) == "{place} from the left wall, on its wheels, on top of Trunk."
}

test "Stack on says when no lid has room, and is off for a case that stays on the floor" {
  mics = put(named("Mics", crate(1, 30, 30, 30)), 0, 0)
  tab = open_with(drafted([mics], on_dock: [named("Trunk", crate(2, length: 120))]))
  tab.click("Select Trunk")
  tab.click("Stack on")
  expect tab.texts(role(:menuitem)) == ["No lid has room for it"]
  tab.press("escape")
  tab.click("Edit")
  tab.click("Stays on the floor")
  tab.click("Save")
  expect tab.is_disabled("Stack on")
}

test "a case that has no room stays on the dock" {
  tab = open_with(drafted([], on_dock: [crate(1, height: 231)]))
  tab.click("Load Case 1")
  expect refusal(tab) == "There's no room for Case 1 that can be reached from the door."
}

test "a case that nothing may go on rolls as far as an overhang" {
  desk = Case { ..crate(3), bears_nothing: true }
  pieces = [put(crate(1), 0, 0), put(crate(2, length: 80), 0, 0, 60), put(desk, 300, 0)]
  tab = open_with(drafted(pieces))
  tab.click("Select Case 3")
  tab.click("Roll forward")
  expect whereabouts(tab).starts_with("80 cm from the nose") and refusal(tab) == ""
}

test "a case that's too long to stand on its end can be tipped back on to its wheels" {
  tab = open_with(drafted([put(Case { ..crate(1, length: 240), tipping: :either }, 0, 0)]))
  tab.press_in("Select Case 1", "enter")
  tab.click("Tip")
  expect whereabouts(tab).contains("on its side")
  tab.click("Tip")
  expect whereabouts(tab).contains("on its wheels")
}

// The box is 230 cm high, and wide and long enough for any of these.
test "Tip reaches every pose that's allowed and has room, and says why if there's none" {
  tipping = each(Tipping.side, Tipping.end, Tipping.either)
  (length, width) = (each(60, 240), each(60, 240))
  tab = open_with(drafted([put(Case { ..crate(1, length, width), tipping }, 0, 0)]))
  tab.press_in("Select Case 1", "enter")
  var seen = ""
  for _ in 0..3 {
    tab.press("t")
    seen += whereabouts(tab)
  }

  (can_lie, can_stand) = (tipping != :end and width <= 230, tipping != :side and length <= 230)
  expect seen.contains("on its wheels")
  expect seen.contains("on its side") == can_lie and seen.contains("on its end") == can_stand
  expect refusal(tab) == if can_lie or can_stand { "" } else { "Case 1 would hit the roof." }
}
