import json
import test_tabs { BrowserTab, css, open_tab, role }
import unicode
import ./helpers { edit_height, listed_names, loose_cases, open_with, saved_pack, sheet_calls }
import ./rules/cases { Case, Tipping }
import ./rules/fixtures { crate, drafted, low, middle, named, put }
import ./rules/truck { Axle, Truck }
import ./rules/plan { Plan }

with test_tabs

fn begin_trunk(tab: BrowserTab) {
  tab.click("Add a case")
  tab.type("Name", " Trunk ")
  for (field, number) in [
    ("Length, cm", "120"), ("Width, cm", "50"), ("Height, cm", "70"), ("Weight, kg", "95"),
  ] {
    tab.type(field, number)
  }
}

test "several of one case are added with numbers, and are needed last" {
  tab = open_with(drafted([put(crate(1), 0, 0)]))
  begin_trunk(tab)
  tab.type("Allowed positions", "May tip on its side")
  tab.click("Stays on the floor")
  tab.click("Nothing may go on top")
  tab.type("How many", "2")
  tab.click("Add to the dock")
  expect listed_names(tab) == ["Case 1", "Trunk 1", "Trunk 2"]
  expect tab.texts(css(".about small"))
    == ["120×50×70 cm · 95 kg · May tip on its side, floor only, nothing on top"]
}

test "a new case is scrolled into view at the end of a long list" {
  tab = open_tab("/")
  tab.resize(1280, 800)
  begin_trunk(tab)
  tab.click("Add to the dock")
  expect tab.bounding_box("Select Trunk").y < 800.0
}

test "a case with a missing or impossible entry isn't added" {
  tab = open_with(drafted([]))
  for (field, wrong) in [
    ("Name", "  "), ("Width, cm", ""), ("Height, cm", "5"), ("Weight, kg", "9.5"),
    ("How many", "0"),
  ] {
    begin_trunk(tab)
    tab.type(field, wrong)
    tab.click("Add to the dock")
    tab.click("Cancel")
  }

  expect listed_names(tab) == [] and tab.is_disabled("Undo")
}

test "the cases on a base that's lowered by 2 cm come down with its lid, and under their strap" {
  pieces = [1, 2].flat_map(n => [
    put(named("Sub {n}", crate(n, 60, 120, 61)), 0, 120 * (n - 1)),
    put(named("Top {n}", crate(n + 2, 60, 120, 30)), 0, 120 * (n - 1), 61),
  ])
  tab = open_with(drafted(pieces, straps: [low(2), middle(2)]))
  expect tab.is_visible("Ready to drive")
  for name in ["Sub 1", "Sub 2"] { edit_height(tab, name, 59) }
  expect saved_pack(tab).placements.map(it => it.z) == [0, 0, 59, 59]
  expect loose_cases(tab) == ["Top 1 Can roll back.", "Top 2 Can roll back."]
  for _ in 0..2 { tab.click("Undo") }
  expect tab.is_visible("Ready to drive")
}

test "a case that's edited keeps its place, and the one that no longer fits on it comes off" {
  tab = open_with(drafted([put(crate(1), 0, 0), put(crate(2), 0, 0, 60)]))
  tab.click("Select Case 1")
  tab.click("Edit")
  expect tab.value("Height, cm") == "60"
  tab.type("Height, cm", "80")
  tab.click("Save")
  expect tab.is_visible("Back on the dock: Case 2.") and tab.is_visible("1 of 2 aboard")
}

test "editing a case keeps every mark and figure that wasn't touched" {
  (tipping, stays_on_floor, bears_nothing) =
    each((Tipping.upright, true, false), (Tipping.end, false, true))
  case = Case {
    ..crate(1, 80, 50, 70),
    department: :lights,
    tipping,
    stays_on_floor,
    bears_nothing,
  }

  tab = open_with(drafted([put(case, 0, 0)]))
  tab.double_click("Select Case 1")
  tab.type("Name", "Dimmers")
  tab.click("Save")
  expect saved_pack(tab) == drafted([put(Case { ..case, name: "Dimmers" }, 0, 0)])
}

test "a new case is upright unless it's marked otherwise" {
  tab = open_with(drafted([]))
  begin_trunk(tab)
  tab.click("Add to the dock")
  expect saved_pack(tab).cases.map(case => case.tipping) == [:upright]
}

test "a deleted case comes back with Undo" {
  tab = open_with(drafted([put(crate(1), 0, 0), put(crate(2), 0, 60)]))
  tab.double_click("Select Case 1")
  tab.click("Delete case")
  expect listed_names(tab) == ["Case 2"]
  tab.click("Undo")
  expect listed_names(tab) == ["Case 1", "Case 2"] and tab.is_visible("2 of 2 aboard")
}

test "another truck has its own limits, and leaves out what doesn't fit" {
  tab = open_with(drafted([put(crate(1), 0, 0), put(crate(2), 500, 0)]))
  tab.click("Change the truck")
  tab.type("Wheelbase, cm", "")
  tab.click("3.5 t Luton van")
  tab.type("Front axle limit, kg", "1450")
  tab.click("Save")

  // The case's middle is 180 cm behind the front axle, so the rear takes 180/395 of it.
  expect tab.texts(css(".gauge"))
    == ["Front 1,454 of 1,450 kg", "Rear 1,046 of 2,300 kg", "Whole truck 2,500 of 3,500 kg"]
  expect tab.texts(css(".gauge.over")) == ["Front 1,454 of 1,450 kg"]
  expect tab.is_visible("The front axle is 4 kg over. Move weight toward the door.")
  expect tab.is_visible("Back on the dock: Case 2.")
}

test "each of the truck's fields sets its own figure" {
  tab = open_with(drafted([]))
  tab.click("Change the truck")
  for (field, entry) in [
    ("Truck's name", "Hired"), ("Gross limit, kg", "12000"), ("Inside length, cm", "720"),
    ("Inside width, cm", "250"), ("Inside height, cm", "240"), ("Front axle to box, cm", "90"),
    ("Front axle empty, kg", "3100"), ("Front axle limit, kg", "4400"), ("Wheelbase, cm", "510"),
    ("Rear axle empty, kg", "2200"), ("Rear axle limit, kg", "8100"), ("Slot spacing, cm", "40"),
  ] {
    tab.type(field, entry)
  }

  tab.click("Save")
  expect saved_pack(tab).truck == Truck {
    name: "Hired",
    length: 720,
    width: 250,
    height: 240,
    slot_spacing: 40,
    cab_reach: 90,
    wheelbase: 510,
    front: Axle { empty: 3100, limit: 4400 },
    rear: Axle { empty: 2200, limit: 8100 },
    gross_limit: 12_000,
  }
}

test "a truck that's half entered, or canceled, isn't used" {
  tab = open_tab("/")
  tab.click("Change the truck")
  tab.type("Inside length, cm", "300")
  tab.type("Inside width, cm", "")
  tab.click("Save")
  tab.click("Cancel")
  expect tab.is_visible("24 of 27 aboard") and tab.is_disabled("Undo")
}

test "a more patient crew has less that's buried" {
  tab = open_tab("/")
  tab.type("Cases the crew will set aside", "4")
  tab.press("enter")
  expect tab.is_visible("Nothing has to be dug out.")
}

test "a dialog that was left open doesn't take away an upright mark from another tab" {
  tab = open_with(drafted([put(Case { ..crate(1), tipping: :either }, 0, 0)]))
  other = open_tab("/")
  tab.double_click("Select Case 1")
  other.double_click("Select Case 1")
  other.type("Allowed positions", "Upright only")
  other.click("Save")
  tab.type("Name", "Dimmers")
  tab.click("Save")
  expect saved_pack(tab).cases.map(case => case.tipping) == [:upright]
}

type Ending = save_case | delete_case | save_truck | add_case
type Meanwhile = reweighed | deleted | replaced | moved | neighbor_reweighed | truck_changed

fn begin(tab: BrowserTab, ending: Ending) -> Str {
  match ending {
    :save_case => {
      tab.double_click("Select Case 1")
      tab.type("Name", "Dimmers")
      "Save"
    }
    :delete_case => {
      tab.double_click("Select Case 1")
      "Delete case"
    }
    :save_truck => {
      tab.click("Change the truck")
      tab.type("Truck's name", "Hired")
      "Save"
    }
    :add_case => {
      begin_trunk(tab)
      "Add to the dock"
    }
  }
}

table is_about(ending: Ending, meanwhile: Meanwhile) -> Bool {
  :save_case or :delete_case | :reweighed or :deleted or :replaced => true
  :save_truck                | :truck_changed                      => true
  _                          | _                                   => false
}

test "a dialog makes just its own change, or says that what it shows is out of date" {
  set_time_limit(2m)
  ending = each(Ending.all)
  meanwhile = each(Meanwhile.all)
  var pack = drafted([], on_dock: [crate(1), crate(2)])
  tab = open_with(pack)
  button = begin(tab, ending)
  match meanwhile {
    :reweighed => pack.update(Case { ..crate(1), weight: 300 })
    :deleted => pack.remove(1)
    :replaced => pack.update(Case { ..crate(1), name: "Another with that id" })
    :moved => pack.arrange([put(crate(1), 100, 0)])
    :neighbor_reweighed => pack.update(Case { ..crate(2), weight: 300 })
    :truck_changed => pack.truck.gross_limit = 7000
  }

  tab.store(:unsent, "plan", json.encode(pack))
  tab.click(button)
  should_refuse = is_about(ending, meanwhile)
  if not should_refuse {
    match ending {
      :save_case => pack.update(Case { ..crate(1), name: "Dimmers" })
      :delete_case => pack.remove(1)
      :save_truck => pack.truck.name = "Hired"
      :add_case => _ = pack.add(Case { ..crate(0, 120, 50, 70), name: "Trunk", weight: 95 })
    }
  }

  expect Plan.of(saved_pack(tab)) == Plan.of(pack)
  expect tab.screen().contains("Another tab has changed this") == should_refuse
}

test "more copies of a case carry on from the numbers that are in use" {
  tab = open_with(drafted([]))
  for _ in 0..2 {
    begin_trunk(tab)
    tab.type("How many", "2")
    tab.click("Add to the dock")
  }

  expect sheet_calls(tab) == ["Trunk 1", "Trunk 2", "Trunk 3", "Trunk 4"]
}

fn problem(tab: BrowserTab) -> Text { tab.texts(css("dialog [role=alert]")).join("") }

test "the form refuses a name that another case has, and says why" {
  tab = open_tab("/")
  begin_trunk(tab)
  tab.type("Name", " merch")
  tab.click("Add to the dock")
  expect problem(tab) == "Another case is called Merch. The crew knows a case only by its name."
  tab.click("Cancel")

  tab.double_click("Select Keys")
  tab.type("Name", "Drums")
  tab.click("Save")
  expect problem(tab).starts_with("Another case is called Drums.")
  tab.click("Cancel")
  expect tab.is_disabled("Undo")

  tab.double_click("Select Keys")
  tab.type("Weight, kg", "61")
  tab.click("Save")
  expect saved_pack(tab).cases.any(case => case.name == "Keys" and case.weight == 61)
}

type Naming = add_one | add_two | rename

test "the form never gives two cases one name, and takes any other" {
  set_time_limit(2m)
  naming = each(Naming.all)
  (typed, is_taken) = each(("sub 1", true), ("  ÉCRAN ", true), ("Sub", false), ("ecran", false))
  names = ["Sub 1", "écran ", "Keys"]
  before = drafted([], on_dock: List.filled_by(3, id => Case { ..crate(id), name: names[id] }))
  tab = open_with(before)
  if naming == :rename { tab.double_click("Select Keys") } else { begin_trunk(tab) }
  tab.type("Name", if naming == :add_two { typed.upper_ascii() } else { typed })
  if naming == :add_two { tab.type("How many", "2") }
  tab.click(if naming == :rename { "Save" } else { "Add to the dock" })

  // Copies are numbered, so they never get the name that was typed.
  after = saved_pack(tab)
  expect (after == before) == (is_taken and naming != :add_two)
  expect Set.of(after.cases.map(it => unicode.lower(unicode.trim(it.name)))).size
    == after.cases.size
}

test "a case may keep its own name in other capitals, and one of two namesakes can be renamed" {
  names = ["Keys", "Sub", "Sub"]
  tab = open_with(drafted([], on_dock: List.filled_by(3, id => Case {
    ..crate(id),
    name: names[id],
  })))

  for (id, name) in [(0, "KEYS"), (2, "Sub 2")] {
    tab.double_click(css("#case-{id} .plain"))
    tab.type("Name", name)
    tab.click("Save")
  }

  expect listed_names(tab) == ["KEYS", "Sub", "Sub 2"]
}

test "a name that another tab took while the form was open is refused, until it's changed" {
  tab = open_with(drafted([]))
  other = open_tab("/")
  for each_tab in [tab, other] { begin_trunk(each_tab) }
  for each_tab in [other, tab] { each_tab.click("Add to the dock") }
  expect listed_names(other) == ["Trunk"] and problem(tab) != ""
  tab.type("Name", "Spares")
  expect problem(tab) == ""
  tab.click("Add to the dock")
  expect listed_names(other) == ["Trunk", "Spares"]
}
