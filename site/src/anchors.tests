import test_tabs { css }
import ./helpers { loose_cases, open_with, refusal, saved_pack }
import ./rules/fixtures {
  amp_between_racks, brace, crate, drafted, keys_behind_a_stack, low, middle, named, put,
}
import ./rules/draft { Draft }

with test_tabs

fn stack() -> Draft { drafted([put(crate(1), 0, 0), put(crate(2), 0, 0, 60)]) }

test "a stack is secured a tier at a time in the side view" {
  tab = open_with(stack())
  tab.click("Place straps")
  tab.hover("Strap at slot 1, middle rail")
  expect tab.texts(css(".strap-hint")) == ["A strap at slot 1, middle rail is up against Case 2."]
  tab.click("Strap at slot 1, middle rail")
  expect loose_cases(tab) == ["Case 1 Can roll back or right.", "Case 2 Depends on a loose case."]
  tab.press_in("Strap at slot 1, low rail", "enter")
  expect loose_cases(tab) == [] and tab.is_visible("Ready to drive")
  tab.click("Strap at slot 1, middle rail")
  expect loose_cases(tab) == ["Case 2 Can roll back or right."]
}

test "a slot in the top view straps every tier, and draws the straps round the row" {
  tab = open_with(stack())
  tab.click("Place straps")
  tab.click("Strap at slot 1")
  expect tab.is_visible("Ready to drive")
  tab.click("Strap at slot 9")
  expect refusal(tab) == "A strap at slot 9 would hold nothing."
  expect tab.count(css("#view-side .strap")) == 2
  expect tab.attribute(css("#view-top .strap:last-child path"), "d")
    == "M 30 -3 V 1 H 60 V 243 H 30 v 4"
  tab.click("Strap at slot 1")
  expect loose_cases(tab).size == 2
}

test "a strap that a brace would bear on is against its case, and can be placed from above" {
  tab = open_with(drafted([put(crate(1, 40, 240, 100), 0, 0)], braces: [brace(1, :door)]))
  tab.click("Place straps")
  for (slot, held) in [(3, "Case 1"), (4, "nothing")] {
    tab.hover("Strap at slot {slot}")
    expect tab.texts(css(".strap-hint")) == ["A strap at slot {slot} is up against {held}."]
  }

  // The brace bears on just one rail's strap, so the others would hold nothing.
  tab.click("Strap at slot 3")
  expect saved_pack(tab).straps == [low(3)]
  expect tab.is_visible("Ready to drive")
}

test "a strap that a case has fouled is reported, and can be taken off but not put back" {
  tab = open_with(drafted([put(crate(1, length: 160), 0, 0)], straps: [low(1)]))
  warning = "A strap at slot 1, low rail has no clear line across the truck, so it holds nothing."
  expect tab.texts(css(".loose-cases .alert")) == [warning]
  tab.click("Place straps")
  for _ in 0..2 { tab.click("Strap at slot 1, low rail") }
  expect tab.count(css(".loose-cases .alert")) == 0 and refusal(tab) == warning
}

test "selecting a case goes back to moving cases" {
  tab = open_with(stack())
  tab.click("Place straps")
  expect tab.is_visible("Strap at slot 1")
  tab.click("Select Case 1")
  expect not tab.is_visible("Strap at slot 1")
}

test "the page straps what it can, and says what it can't" {
  // Case 2 is under the lowest rail, and too far from anything for a brace.
  tab = open_with(drafted([put(crate(1), 0, 0), put(crate(2, height: 20), 200, 0)]))
  tab.click("Strap it for me")
  expect loose_cases(tab) == ["Case 2 Can roll forward, back or right."]
  expect refusal(tab).starts_with("No strap or brace can secure Case 2.")
}

test "Strap it for me keeps a strap that's against a loose case, and drops one that's against none" {
  (near, far) = (middle(2), middle(10))
  pack = drafted([put(crate(1, 49, 60, 100), 11, 92)], straps: [near, far])
  tab = open_with(Draft { ..pack, longest_brace: 10 })
  tab.click("Strap it for me")
  expect saved_pack(tab).straps == [near]
  expect loose_cases(tab) == ["Case 1 Can roll forward."]
}

test "Strap it for me braces just the case that no strap can reach, and then changes nothing" {
  pieces = [
    put(named("Wardrobe", crate(1, 60, 240, 160)), 0, 0),
    put(named("Keys", crate(2, 60, 240, 40)), 0, 0, 160),
    put(named("Tower", crate(3, 60, 240, 200)), 80, 0),
  ]
  tab = open_with(drafted(pieces))
  tab.click("Strap it for me")
  once = saved_pack(tab)
  expect tab.is_visible("Ready to drive") and once.straps.size == 2 and once.braces.size == 1
  tab.click("Strap it for me")
  expect saved_pack(tab) == once
  tab.click("Loading calls")
  expect tab.texts(css(".brace-call :is(b, p)"))
    == ["20 cm brace", "Between the back of Keys and the front of Tower."]
  tab.click("Undo")
  expect saved_pack(tab) == drafted(pieces) and tab.is_disabled("Undo")
}

test "Strap it for me keeps a spare brace and a strap that one bears on, and drops an idle one" {
  working = [brace(1, :door), brace(1, :right)]
  pieces = [put(crate(1, 40, 240, 100), 0, 0)]
  tab = open_with(drafted(pieces, straps: [middle(3)], braces: working + [brace(1, :nose)]))
  tab.click("Strap it for me")
  expect saved_pack(tab) == drafted(pieces, straps: [middle(3)], braces: working)
}

test "Strap it for me keeps a spare strap, drops a fouled one, and adds the one that's missing" {
  pieces = [put(crate(1, length: 160), 0, 0), put(crate(2), 160, 0)]
  tab = open_with(drafted(pieces, straps: [low(1), low(3), low(4)]))
  tab.click("Strap it for me")
  expect saved_pack(tab).straps.map(strap => strap.slot) == [3, 4, 7]
  expect tab.is_visible("Ready to drive")
}

test "Strap it for me braces both sides of a case that its strap doesn't touch" {
  tab = open_with(amp_between_racks(0))
  tab.click("Strap it for me")
  expect tab.is_visible("Ready to drive")
  tab.click("Loading calls")
  expect tab.texts(css(".brace-call :is(b, p)")) == [
    "52 cm brace",
    "Between the left side of Amp and the right side of Rack 1.",
    "52 cm brace",
    "Between the right side of Amp and the left side of Rack 2.",
  ]
}

test "Strap it for me adds no brace that would go through other cases" {
  tab = open_with(keys_behind_a_stack(240, []))
  tab.click("Strap it for me")
  expect not saved_pack(tab).braces.has(brace(4, :nose))
  expect loose_cases(tab) == ["Keys Can roll forward."]
}
