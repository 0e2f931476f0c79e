import json
import test_tabs { BrowserTab, css, open_tab, role }
import ./helpers { cautions, listed_names, open_with, saved_pack, sheet_calls }
import ./rules/cases { Case }
import ./rules/fixtures { brace, crate, drafted, long_and_short, middle, put }

with test_tabs

fn open_file(tab: BrowserTab, bytes: [u8]) {
  tab.add_file("pack.json", "application/json", bytes)
  tab.type(css("input[type=file]"), "pack.json")
}

test "a pack that's saved to a file opens in another browser" {
  tab = open_with(Draft { ..drafted([put(crate(1), 0, 0)], on_dock: [crate(2)]), title: "Oslo" })
  tab.click("Save to a file")
  [saved] = tab.downloads() else panic("there should be one download")
  expect saved.name == "Oslo.json"
  other = open_tab("/", browser: "phone")
  open_file(other, saved.body)
  expect listed_names(other) == ["Case 1", "Case 2"] and other.is_visible("1 of 2 aboard")
}

test "a pack with no name is saved as truck-pack.json" {
  tab = open_with(drafted([put(crate(1), 0, 0)]))
  tab.click("Save to a file")
  expect tab.downloads().map(file => file.name) == ["truck-pack.json"]
}

test "a file keeps the braces and the longest length" {
  pack = Draft { ..long_and_short([middle(2)], [brace(2, :door)]), longest_brace: 45 }
  tab = open_with(pack)
  tab.click("Save to a file")
  other = open_tab("/", browser: "phone")
  open_file(other, tab.downloads()[0].body)
  expect other.is_visible("Ready to drive") and other.value("Longest brace, 10 to 120 cm") == "45"
  expect saved_pack(other).braces == pack.braces
}

const saved_before_braces = """
  \{"title":"","truck":\{"name":"7.5 t box truck","length":610,"width":244,"height":230,
  "slot_spacing":30,"cab_reach":70,"wheelbase":450,"front":\{"empty":2350,"limit":3400},
  "rear":\{"empty":1850,"limit":5000},"gross_limit":7500},
  "cases":[\{"id":1,"name":"Case 1","department":"audio","length":60,"width":120,"height":100,
  "weight":100,"tipping":"upright","stays_on_floor":false,"bears_nothing":false},
  \{"id":2,"name":"Case 2","department":"audio","length":40,"width":120,"height":100,
  "weight":100,"tipping":"upright","stays_on_floor":false,"bears_nothing":false}],
  "placements":[\{"case_id":2,"stance":\{"pose":"wheels","is_turned":false},"x":0,"y":120,"z":0},
  \{"case_id":1,"stance":\{"pose":"wheels","is_turned":false},"x":0,"y":0,"z":0}],
  "straps":[\{"slot":2,"rail":"middle"}],"patience":2}
  """

test "a file that was saved before there were braces opens with none, and the same calls" {
  tab = open_tab("/")
  open_file(tab, saved_before_braces)
  expect saved_pack(tab).braces == [] and tab.value("Longest brace, 10 to 120 cm") == "60"
  expect tab.is_visible("1 free to roll")
  expect sheet_calls(tab) == ["Case 2", "Case 1", "Strap slot 2, middle rail"]
}

test "a stack that was saved with its cases in the air opens with each on the lid under it" {
  pieces = [
    put(crate(1, height: 58), 0, 0),
    put(crate(2, height: 40), 0, 0, 60),
    put(crate(3, height: 40), 0, 0, 102),
  ]
  hanging = drafted(pieces, straps: [middle(2)], braces: [brace(3, :right)])
  is_a_file = each(true, false)
  tab = if is_a_file { open_tab("/") } else { open_with(hanging) }
  if is_a_file { open_file(tab, json.encode(hanging)) }
  tab.click("Save to a file")
  opened = json.decode<Draft>(tab.downloads()[0].body)
  expect opened.placements.map(it => it.z) == [0, 58, 98]
  expect opened.straps == hanging.straps and opened.braces == hanging.braces
}

test "a file that isn't a pack changes nothing" {
  tab = open_tab("/")
  open_file(tab, `{"cases":[]}`)
  expect tab.is_visible("That file isn't a truck pack, or it's damaged. Nothing was changed.")
  expect tab.is_visible("24 of 27 aboard")
}

test "a file can't tip an upright case, or put two in one place" {
  var forged = drafted([put(crate(1), 0, 0), put(crate(2), 100, 0), put(crate(3), 110, 0)])
  forged.placements[0].stance.pose = :side
  tab = open_tab("/")
  open_file(tab, json.encode(forged))
  expect tab.is_visible("Back on the dock: Case 1 and Case 3.")
}

test "starting over can be undone" {
  tab = open_tab("/")
  choose_no_cases(tab)
  expect listed_names(tab) == [] and tab.is_disabled("Pack it for me")
  tab.click("Undo")
  expect tab.is_visible("24 of 27 aboard")
}

fn choose_no_cases(tab: BrowserTab) {
  tab.click("New pack")
  tab.click(role(:menuitem, "Start with no cases"))
}

test "starting over asks first, so a slip and a reload don't lose the pack" {
  tab = open_tab("/")
  tab.click("Load Motors 1")
  choose_no_cases(tab)
  expect tab.is_visible("Start with no cases?")
  tab.click("Cancel")
  tab.reload()
  expect tab.is_visible("25 of 27 aboard") and not tab.is_visible("Load Motors 1")

  choose_no_cases(tab)
  tab.click("Replace it")
  expect listed_names(tab) == []
  tab.click("Undo")
  expect tab.is_visible("25 of 27 aboard")
}

type Choice = no_cases | the_sample | a_file

// Returns the pack that was asked for.
fn choose(tab: BrowserTab, choice: Choice) -> Draft {
  match choice {
    :no_cases => {
      choose_no_cases(tab)
      drafted([])
    }
    :the_sample => {
      tab.click("New pack")
      tab.click(role(:menuitem, "Open the sample"))
      sample.tour()
    }
    :a_file => {
      other = drafted([], on_dock: [crate(9)])
      open_file(tab, json.encode(other))
      other
    }
  }
}

fn has_saved(tab: BrowserTab, pack: Draft) -> Bool { Plan.of(saved_pack(tab)) == Plan.of(pack) }

test "a pack with any work in it is replaced only on a yes, and can be saved first" {
  set_time_limit(2m)
  choice = each(Choice.all)
  work = each(
    drafted([], on_dock: [crate(1)]),
    Draft { ..sample.tour(), title: "Oslo" },
    Draft { ..sample.tour(), straps: [] },
  )
  tab = open_with(work)
  _ = choose(tab, choice)
  tab.click("Cancel")
  _ = choose(tab, choice)
  tab.press("escape")
  expect saved_pack(tab) == work and tab.is_disabled("Undo") and tab.count(css("dialog")) == 0

  wanted = choose(tab, choice)
  tab.click("Save it to a file")
  [kept] = tab.downloads() else panic("there should be one download")
  expect Plan.of(json.decode<Draft>(kept.body)) == Plan.of(work) and saved_pack(tab) == work
  tab.click("Replace it")
  expect has_saved(tab, wanted) and tab.count(css("dialog")) == 0
  tab.click("Undo")
  expect has_saved(tab, work)
}

test "nothing is asked about a pack with no cases, or the untouched sample" {
  choice = each(Choice.all)
  tab = open_with(each(Draft { ..drafted([]), title: "Oslo" }, Plan.of(sample.tour()).to_draft()))
  wanted = choose(tab, choice)
  expect has_saved(tab, wanted) and tab.count(css("dialog")) == 0
}

test "a yes doesn't replace work that another tab did after the question" {
  tab = open_with(drafted([], on_dock: [crate(1)]))
  other = open_tab("/")
  _ = choose(tab, each(Choice.all))
  other.click("Load Case 1")
  tab.click("Replace it")
  expect saved_pack(tab) == drafted([put(crate(1), 0, 0)])
  expect tab.screen().contains("The pack has changed since this was opened.")
}

test "no key reaches the pack behind the question" {
  tab = open_tab("/")
  tab.click("Load Motors 1")
  before = saved_pack(tab)
  choose_no_cases(tab)
  for key in ["right", "delete", "ctrl+z", "enter"] { tab.press(key) }
  expect saved_pack(tab) == before and tab.count(css("dialog")) == 0
}

test "a file with two cases of one name opens with both, and a caution on its sheet" {
  subs = [1, 2].map(id => Case { ..crate(id), name: "Sub" })
  tab = open_tab("/")
  open_file(tab, json.encode(drafted([], on_dock: subs)))
  expect listed_names(tab) == ["Sub", "Sub"]
  expect cautions(tab).has("Same name on several cases: Sub.")
}
