import test_tabs { css, open_tab }

test "the first screen reports the sample's axle loads and faults" with test_tabs {
  tab = open_tab("/")

  // The rows' weights times their distances from the front axle come to 717,150 kg·cm, and the
  // wheelbase is 450 cm. So the rear axle takes 1,594 of the 2,250 kg.
  expect tab.texts(css(".gauge"))
    == ["Front 3,006 of 3,400 kg", "Rear 3,444 of 5,000 kg", "Whole truck 6,450 of 7,500 kg"]
  expect tab.texts(css(".wheel")) == ["3,006 kg", "3,444 kg"]
  expect tab.texts(css(".loose-cases li"))
    == ["Feeder cable Can roll back.", "Power distro Can roll back."]
  expect tab.texts(css(".buried-cases li"))
    == ["Mic box 4 cases to set aside first: Tops 1, Sub 1, Sub 2 and FOH desk."]
  expect tab.is_visible("Not ready to drive") and tab.is_visible("3 on the dock · 2 free to roll")
  expect tab.count(css("#view-top .loose path")) == 2 and tab.count(css("#view-top .buried")) == 1
}

test "both screens fit a phone" with test_tabs {
  tab = open_tab("/")
  tab.resize(360, 740)
  tab.click("Select Sub 3")
  expect not tab.overflows_horizontally(css("html"))
  tab.click("Loading calls")
  expect not tab.overflows_horizontally(css("html"))
}

test "the page stands up to random use" with test_tabs {
  set_time_limit(2m)
  tab = open_tab("/")
  expect tab.run_random_steps(80) succeeds
}
