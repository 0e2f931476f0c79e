import test_tabs { BrowserTab, css, open_tab }
import ../helpers { open_with }
import ../rules/fixtures { brace, crate, drafted, keys_behind_a_stack, long_and_short, middle, put }

with test_tabs

test "both views draw each case where it is" {
  tab = open_tab("/")
  expect tab.count(css("#view-top .case")) == 24 and tab.count(css("#view-side .case")) == 24

  // The power distro is 400 cm in, 120 from the left wall, and 60 by 120 by 100. Its shell is drawn
  // 1 cm small, and above 8 cm of casters.
  from_above = css("#view-top [aria-label='Power distro'] .shell")
  from_the_side = css("#view-side [aria-label='Power distro'] .shell")
  sides = ["x", "y", "width", "height"]
  expect sides.map(name => tab.attribute(from_above, name) else "") == ["401", "5", "58", "118"]
  expect sides.map(name => tab.attribute(from_the_side, name) else "") == ["401", "131", "58", "90"]
}

test "the sample's gauges, wheels, straps and signs are drawn where they belong" {
  tab = open_tab("/")
  expect tab.attribute(css(".gauge:first-of-type .track div"), "style") == "width: 88%;"
  expect tab.attribute(css(".wheel", text: "3,006 kg"), "transform") == "translate(-70 280)"
  expect tab.attribute(css(".wheel", text: "3,444 kg"), "transform") == "translate(380 280)"

  // The strap at slot 4 is 150 cm up a wall that's 230 high, and goes round the row that ends
  // at 140.
  expect tab.count(css("#view-side .strap path[d='M 120 80 H 140']")) == 1

  // The drums are against the left wall, which is the near one, and the keys against the right.
  expect tab.count(css("#view-side [aria-label=Drums].covered")) == 0
  expect tab.count(css("#view-side [aria-label=Keys].covered")) == 1

  expect tab.texts(css(".case-row:has(.is-loose) b")) == ["Feeder cable", "Power distro"]
  expect tab.texts(css(".case-row:has(.is-buried) b")) == ["Mic box"]
  expect tab.texts(css(".case-row.on-dock b")) == ["Motors 1", "Motors 2", "Rigging steel"]
}

test "a loose case's arrows are on its open sides" {
  tab = open_with(drafted([put(crate(1), 100, 184)]))
  arrows = [2, 3, 4].map(
    at => tab.attribute(css("#view-top .loose path:nth-child({at})"), "transform") else ""
  )
  expect arrows == [
    "translate(100 30) rotate(180)",
    "translate(160 30) rotate(0)",
    "translate(130 60) rotate(90)",
  ]
}

// The x, y, width and height of the one brace that's found.
fn bar(tab: BrowserTab, selector: Str) -> Text {
  ["x", "y", "width", "height"]
    .map(name => tab.attribute(css("{selector} rect"), name) else "")
    .join(" ")
}

test "a brace is drawn across its gap in both views and on the map, and an idle one as a stub" {
  // Short is 40 cm long, and from 120 to 240 across. The strap is 90 cm up, and 60 from the nose.
  tab = open_with(long_and_short([middle(2)], [brace(2, :door), brace(2, :left)]))
  expect bar(tab, "#view-top .brace:not(.idle)") == "40 59 20 10"
  expect bar(tab, "#view-side .brace:not(.idle)") == "40 135 20 10"
  expect bar(tab, "#view-top .brace.idle") == "5 124 10 8"
  expect bar(tab, "#view-side .brace.idle") == "5 200 10 10"
  tab.click("Loading calls")
  expect bar(tab, ".map .brace:not(.idle)") == "40 59 20 10"
  expect bar(tab, ".map .brace.idle") == "5 124 10 8"
}

test "a brace between two cases is where they face each other, on its own case's map" {
  pieces = [put(crate(1), 0, 0), put(crate(2), 0, 0, 60), put(crate(3, height: 80), 90, 40)]
  tab = open_with(drafted(pieces, braces: [brace(2, :door)]))
  expect bar(tab, "#view-top .brace") == "60 189 30 10"
  expect bar(tab, "#view-side .brace") == "60 155 30 10"
  tab.click("Loading calls")
  expect bar(tab, ".maps figure:last-child .brace") == "60 189 30 10"
  expect tab.count(css(".map .brace")) == 1
}

test "a brace is drawn along its clear path, when the middle of its face is blocked" {
  // The path is from 230 to 240 across, and from 62 to 72 up.
  tab = open_with(keys_behind_a_stack(230, [brace(4, :nose)]))
  expect bar(tab, "#view-top .brace") == "0 4 60 10"
  expect bar(tab, "#view-side .brace") == "0 158 60 10"
}
