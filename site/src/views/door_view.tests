// The truck as it's seen from the door, and stepping through the calls there.
import test_tabs { css, open_tab, wait }
import ../helpers { open_with }
import ../rules/fixtures { braced_rack, racks_and_dimmer }

with test_tabs

test "the calls are played one at a time, and the door view shows those that have been made" {
  tab = open_tab("/")
  tab.click("Loading calls")
  expect tab.count(css(".door-view .case")) == 24 and tab.count(css(".door-view .webbing")) == 4
  tab.click("Play")
  wait(2s)
  tab.click("Pause")
  wait(5s)
  expect tab.is_visible("Call 3 of 29") and tab.texts(css(".now-calling b")) == ["Tour office"]
  expect tab.texts(css(".now-calling p"))
    == ["Wheels down, crosswise, on top of Merch. At the nose, against the left wall."]
  expect tab.count(css(".door-view .case")) == 3
  tab.click("Previous call")
  expect tab.texts(css(".door-view .latest")) == ["Wardrobe"]
  tab.click("Play")
  wait(1m)
  expect tab.is_visible("Call 26 of 29") and tab.is_visible("Play")
  tab.type("Call", "29")
  expect tab.texts(css(".now-calling b")) == ["Rigging steel"] and tab.is_disabled("Next call")
  expect tab.count(css(".door-view .case")) == 24
}

test "stepping through shows a strap slack from its hook until it's tightened" {
  tab = open_tab("/")
  tab.click("Loading calls")
  for (number, slack, tight) in [
    (7, 0, 0), (8, 1, 0), (9, 1, 0), (10, 0, 1), (22, 2, 2), (26, 0, 4),
  ] {
    tab.type("Call", "{number}")
    expect (tab.count(css(".door-view .slack")), tab.count(css(".door-view .webbing")))
      == (slack, tight)
  }

  tab.type("Call", "8")
  expect tab.texts(css(".now-calling b, .now-calling p"))
    == ["Hook in slot 4, high rail", "Leave the strap slack along its line, 140 cm from the nose."]
  expect tab.count(css(".door-view .latest .slack")) == 1
}

test "a brace is seen from the door once it has been called" {
  tab = open_with(braced_rack(92))
  tab.click("Loading calls")
  expect tab.count(css(".door-view .brace")) == 2
  tab.type("Call", "1")
  expect tab.count(css(".door-view .brace")) == 1 and tab.count(css(".door-view .case")) == 0

  // It's 32 cm from the nose and 45 to 55 up, and runs 92 cm from the left wall.
  sides = ["x", "y", "width", "height"]
  expect sides.map(name => tab.attribute(css(".door-view .brace rect"), name) else "")
    == ["60", "101", "47", "5"]
}

test "racks with a dimmer between them come in together" {
  tab = open_with(racks_and_dimmer())
  tab.click("Loading calls")
  tab.type("Call", "1")
  expect tab.is_visible("Call 1 of 3") and tab.count(css(".door-view .case")) == 2
  expect tab.texts(css(".door-view .latest")).sorted() == ["Rack 1", "Rack 2"]
  tab.click("Next call")
  expect tab.texts(css(".door-view .latest")) == ["Dimmer"]
  expect tab.count(css(".door-view .case")) == 3
}

test "a shared call is stepped to with all its words, and its cases come in together" {
  tab = open_tab("/")
  tab.click("Loading calls")
  subs = [
    "Wheels down, lengthwise. 200 cm from the nose.",
    "Sub 1: on the floor, against the left wall.",
    "Sub 2: on the floor, 60 cm from the left wall.",
    "Sub 3: on the floor, 120 cm from the left wall.",
    "Sub 4: on the floor, 180 cm from the left wall.",
  ].join(" ")
  tab.type("Call", "13")
  expect tab.texts(css(".now-calling :is(b, p)")) == ["Sub ×4", subs]
  expect tab.texts(css(".door-view .latest")).sorted() == ["Sub 1", "Sub 2", "Sub 3", "Sub 4"]
}

test "the controls stay put when a shared call takes more lines" {
  tab = open_tab("/")
  (width, height) = each((1400, 900), (1400, 600), (390, 800))
  tab.resize(width, height)
  tab.click("Loading calls")
  tab.type("Call", "12")
  before = tab.bounding_box("Next call").y
  tab.click("Next call")
  expect tab.is_visible("Call 13 of 29") and tab.bounding_box("Next call").y == before
}
