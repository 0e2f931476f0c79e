import test_tabs { becomes_true, css, open_tab, role }

test "the first screen reports the sample's axle loads and faults" with test_tabs {
  tab = open_tab("/")

  // The rows' weights times their distances from the front axle come to 717,150 kg·cm, and the
  // wheelbase is 450 cm. So the rear axle takes 1,594 of the 2,250 kg.
  expect tab.texts(css(".gauge"))
    == ["Front 3,006 of 3,400 kg", "Rear 3,444 of 5,000 kg", "Whole truck 6,450 of 7,500 kg"]
  expect tab.texts(css(".wheel")) == ["3,006 kg", "3,444 kg"]
  expect tab.texts(css(".loose-cases li"))
    == ["Feeder cable Can roll back.", "Power distro Can roll back."]
  expect tab.texts(css(".buried-cases li"))
    == ["Mic box 4 cases to set aside first: Tops 1, Sub 1, Sub 2 and FOH desk."]
  expect tab.is_visible("Not ready to drive") and tab.is_visible("3 on the dock · 2 free to roll")
  expect tab.count(css("#view-top .loose path")) == 2 and tab.count(css("#view-top .buried")) == 1
}

test "the example in README.md runs as it's shown" with test_tabs {
  tab = open_tab("/")
  tab.click("New pack")
  tab.click(role(:menuitem, "Start with no cases"))
  fields = ["Name", "Length, cm", "Width, cm", "Height, cm", "Weight, kg", "How many"]
  for row in [["Amp rack", "60", "80", "110", "120", "1"], ["Sub", "80", "120", "70", "90", "2"]] {
    tab.click("Add a case")
    for at, field in fields { tab.type(field, row[at]) }
    tab.click("Add to the dock")
  }

  tab.click("Pack it for me")
  expect becomes_true(10s, () => tab.is_visible("Ready to drive"))
  expect tab.texts(css(".wheel")) == ["2,558 kg", "1,942 kg"]
  tab.click("Loading calls")
  expect tab.texts(css(".calls li")) == [
    "1 Sub ×2 90 kg each Keep upright, crosswise. At the nose. Sub 2: on the floor, 2 cm from the left wall. Sub 1: on the floor, 122 cm from the left wall.",
    "2 Hook in slot 4, low rail Leave the strap slack along its line, 140 cm from the nose.",
    "3 Amp rack 120 kg Keep upright, crosswise, on the floor. 80 cm from the nose, 82 cm from the left wall.",
    "4 Tighten slot 4, low rail Behind Amp rack.",
  ]
}

test "both screens fit a phone" with test_tabs {
  tab = open_tab("/")
  tab.resize(360, 740)
  tab.click("Select Sub 3")
  expect not tab.overflows_horizontally(css("html"))
  tab.click("Loading calls")
  expect not tab.overflows_horizontally(css("html"))
}

test "the page stands up to random use" with test_tabs {
  set_time_limit(2m)
  tab = open_tab("/")
  expect tab.run_random_steps(80) succeeds
}
