import test_tabs { css, open_tab }

test "both views draw each case where it is" with test_tabs {
  tab = open_tab("/")
  expect tab.count(css("#view-top .case")) == 24 and tab.count(css("#view-side .case")) == 24

  // The power distro is 400 cm in, 120 from the left wall, and 60 by 120 by 100. Its shell is drawn
  // 1 cm small, and above 8 cm of casters.
  from_above = css("#view-top [aria-label='Power distro'] .shell")
  from_the_side = css("#view-side [aria-label='Power distro'] .shell")
  sides = ["x", "y", "width", "height"]
  expect sides.map(name => tab.attribute(from_above, name) else "") == ["401", "5", "58", "118"]
  expect sides.map(name => tab.attribute(from_the_side, name) else "") == ["401", "131", "58", "90"]
}
