import test_tabs { css, open_tab, wait }
import ./helpers { listed_names, open_with }
import ./rules/cases { Case }
import ./rules/fixtures { crate, drafted, low, put }

with test_tabs

test "the sheet gives each call in order, with its place, and maps each tier" {
  tipped = Case { ..crate(2, length: 50, width: 70), tipping: :side }
  wide = Case { ..crate(3, width: 120), tipping: :end }
  pieces = [put(crate(1, length: 80), 0, 0), put(tipped, 0, 0, 60), put(wide, 80, 124)]
  var saved = drafted(pieces, on_dock: [crate(4)], straps: [low(2)])
  saved.title = "Oslo"
  saved.cases[3].weight = 1250
  saved.placements[1].stance.pose = :side
  tab = open_with(saved)
  tab.click("Loading calls")

  expect tab.texts(css(".calls b")) == [
    "Hook in slot 2, low rail",
    "Case 1",
    "Case 2",
    "Tighten slot 2, low rail",
    "Case 3",
    "Case 4",
  ]
  expect tab.texts(css(".calls p")) == [
    "Leave the strap slack along its line, 80 cm from the nose.",
    "Keep upright, lengthwise, on the floor. At the nose, against the left wall.",
    "Tip on its side, crosswise, on top of Case 1. At the nose, against the left wall.",
    "Behind Case 1.",
    "Wheels down, crosswise, on the floor. 80 cm from the nose, against the right wall.",
    "It has no place in the truck, and is still on the dock.",
  ]
  expect tab.texts(css(".sheet h2 small")) == ["Oslo"]
  expect tab.texts(css(".calls small")) == ["100 kg", "100 kg", "100 kg", "1,250 kg"]
  expect tab.texts(css(".maps figcaption")) == ["On the floor", "Tier 2"]
  expect tab.texts(css(".maps figure:first-child [data-department] text")) == ["2", "5"]
  expect tab.texts(css(".maps figure:last-child [data-department] text")) == ["3"]
  expect tab.count(css(".map rect[x='80'][y='0'][width='60'][height='120']")) == 1
  expect tab.texts(css(".cautions li"))
    == ["Not aboard: Case 4.", "Free to roll: Case 2 and Case 3."]

  // The middles are 110, 95 and 180 cm behind the front axle, so the rear one takes 86 kg.
  expect tab.texts(css(".figures"))
    == ["7.5 t box truck · 3 cases, 300 kg · 1 strap · front axle 2,564 kg · rear axle 1,936 kg"]
}

test "the sample's sheet names each case once" {
  tab = open_tab("/")
  names = listed_names(tab)
  tab.click("Loading calls")
  alone = tab.texts(css(".calls :is(.load-call, .dock-call) b")).filter(it => not it.contains("×"))
  directions = tab.texts(css(".load-call p")).join(" ")
  shared =
    names.flat_map(name => List.filled(directions.split_text("{name}: ").list().size - 1, name))
  expect names.size == 27 and (alone + shared).sorted() == names.sorted()
}

test "an empty pack has no calls" {
  tab = open_with(drafted([]))
  tab.click("Loading calls")
  expect tab.is_visible("There's nothing to call until you've added some cases.")
}

test "the calls are played one at a time, and the door view shows those that have been made" {
  tab = open_tab("/")
  tab.click("Loading calls")
  expect tab.count(css(".door-view .case")) == 24 and tab.count(css(".door-view .webbing")) == 4
  tab.click("Play")
  wait(2s)
  tab.click("Pause")
  wait(5s)
  expect tab.is_visible("Call 3 of 29") and tab.texts(css(".now-calling b")) == ["Tour office"]
  expect tab.texts(css(".now-calling p"))
    == ["Wheels down, crosswise, on top of Merch. At the nose, against the left wall."]
  expect tab.count(css(".door-view .case")) == 3
  tab.click("Previous call")
  expect tab.texts(css(".door-view .latest")) == ["Wardrobe"]
  tab.click("Play")
  wait(1m)
  expect tab.is_visible("Call 26 of 29") and tab.is_visible("Play")
  tab.type("Call", "29")
  expect tab.texts(css(".now-calling b")) == ["Rigging steel"] and tab.is_disabled("Next call")
  expect tab.count(css(".door-view .case")) == 24
}

test "each of the sample's straps is hooked in just before the first case that covers its slots" {
  tab = open_tab("/")
  tab.click("Loading calls")
  calls = tab.texts(css(".calls b"))
  expect calls.size == 29
  hooks =
    List.filled_by(28, at => (calls[at], calls[at + 1])).filter(it => it.0.starts_with("Hook"))
  expect hooks == [
    ("Hook in slot 4, high rail", "Mic box"),
    ("Hook in slot 8, middle rail", "Tops ×2"),
    ("Hook in slot 12, low rail", "Movers ×2"),
    ("Hook in slot 12, middle rail", "Lamp looms"),
  ]
  expect calls.filter(it => not it.starts_with("Hook")) == [
    "Merch",
    "Wardrobe",
    "Tour office",
    "Drums",
    "Bass rig",
    "Guitar vault",
    "Keys",
    "Mic box",
    "Tighten slot 4, high rail",
    "FOH desk",
    "Monitor desk",
    "Sub ×4",
    "Tops ×2",
    "Tighten slot 8, middle rail",
    "Amp rack ×2",
    "Dimmer rack",
    "Movers ×2",
    "Lamp looms",
    "Tighten slot 12, low rail",
    "Tighten slot 12, middle rail",
    "Feeder cable",
    "Power distro",
    "Motors 1",
    "Motors 2",
    "Rigging steel",
  ]
}

test "the sample's like cases share their calls, apart from those on the dock" {
  tab = open_tab("/")
  tab.click("Loading calls")
  calls = tab.texts(css(".calls b"))
  expect [13, 14, 15, 17, 20, 27, 28].map(number => calls[number - 1]) == [
    "Sub ×4",
    "Hook in slot 8, middle rail",
    "Tops ×2",
    "Amp rack ×2",
    "Movers ×2",
    "Motors 1",
    "Motors 2",
  ]
  subs = [
    "Wheels down, lengthwise. 200 cm from the nose.",
    "Sub 1: on the floor, against the left wall.",
    "Sub 2: on the floor, 60 cm from the left wall.",
    "Sub 3: on the floor, 120 cm from the left wall.",
    "Sub 4: on the floor, 180 cm from the left wall.",
  ].join(" ")
  expect tab.texts(css(".calls li:nth-child(13) :is(.call-number, small, p)"))
    == ["13", "90 kg each", subs]
  expect tab.texts(css(".calls li:nth-child(15) p")) == [
    [
      "Wheels down, lengthwise. 200 cm from the nose.",
      "Tops 1: on top of Sub 1, against the left wall.",
      "Tops 2: on top of Sub 4, 180 cm from the left wall.",
    ].join(" "),
  ]
  expect tab.texts(css(".figures")).join("").contains("· 24 cases, 2,250 kg ·")
  tab.type("Call", "13")
  expect tab.texts(css(".now-calling :is(b, p)")) == ["Sub ×4", subs]
  expect tab.texts(css(".door-view .latest")).sorted() == ["Sub 1", "Sub 2", "Sub 3", "Sub 4"]
}

test "the controls stay put when a shared call takes more lines" {
  tab = open_tab("/")
  (width, height) = each((1400, 900), (1400, 600), (390, 800))
  tab.resize(width, height)
  tab.click("Loading calls")
  tab.type("Call", "12")
  before = tab.bounding_box("Next call").y
  tab.click("Next call")
  expect tab.is_visible("Call 13 of 29") and tab.bounding_box("Next call").y == before
}

test "stepping through shows a strap slack from its hook until it's tightened" {
  tab = open_tab("/")
  tab.click("Loading calls")
  for (number, slack, tight) in [
    (7, 0, 0), (8, 1, 0), (9, 1, 0), (10, 0, 1), (22, 2, 2), (26, 0, 4),
  ] {
    tab.type("Call", "{number}")
    expect (tab.count(css(".door-view .slack")), tab.count(css(".door-view .webbing")))
      == (slack, tight)
  }

  tab.type("Call", "8")
  expect tab.texts(css(".now-calling b, .now-calling p"))
    == ["Hook in slot 4, high rail", "Leave the strap slack along its line, 140 cm from the nose."]
  expect tab.count(css(".door-view .latest .slack")) == 1
}
