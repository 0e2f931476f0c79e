import test_tabs { css, open_tab }
import ../helpers {
  cautions, edit_height, listed_names, loose_cases, open_with, read_from, saved_pack, sheet_calls,
}
import ../rules/braces { Brace }
import ../rules/cases { Case, Stance }
import ../rules/draft { Draft }
import ../rules/fixtures {
  amps_and_subs, brace, braced_rack, crate, drafted, keys_behind_a_stack, lone_rack, long_and_short,
  low, middle, named, put, rack, racks_and_dimmer, sub,
}
import ../rules/piece { Piece }
import ../rules/truck { Axle, Truck, box_truck }

with test_tabs

fn called(saved: Draft) -> List<Text> { read_from(saved, sheet_calls) }

test "the sheet gives each call in order, with its place, and maps each tier" {
  tipped = Case { ..crate(2, length: 50, width: 70), tipping: :side }
  wide = Case { ..crate(3, width: 120), tipping: :end }
  pieces = [put(crate(1, length: 80), 0, 0), put(tipped, 0, 0, 60), put(wide, 80, 124)]
  var saved = drafted(pieces, on_dock: [crate(4)], straps: [low(2)])
  saved.title = "Oslo"
  saved.cases[3].weight = 1250
  saved.placements[1].stance.pose = :side
  tab = open_with(saved)

  expect sheet_calls(tab) == [
    "Hook in slot 2, low rail",
    "Case 1",
    "Case 2",
    "Tighten slot 2, low rail",
    "Case 3",
    "Case 4",
  ]
  expect tab.texts(css(".calls p")) == [
    "Leave the strap slack along its line, 80 cm from the nose.",
    "Keep upright, lengthwise, on the floor. At the nose, against the left wall.",
    "Tip on its side, crosswise, on top of Case 1. At the nose, against the left wall.",
    "Behind Case 1.",
    "Wheels down, crosswise, on the floor. 80 cm from the nose, against the right wall.",
    "It has no place in the truck, and is still on the dock.",
  ]
  expect tab.texts(css(".sheet h2 small")) == ["Oslo"]
  expect tab.texts(css(".calls small")) == ["100 kg", "100 kg", "100 kg", "1,250 kg"]
  expect tab.texts(css(".maps figcaption")) == ["On the floor", "Tier 2"]
  expect tab.texts(css(".maps figure:first-child [data-department] text")) == ["2", "5"]
  expect tab.texts(css(".maps figure:last-child [data-department] text")) == ["3"]
  expect tab.count(css(".map rect[x='80'][y='0'][width='60'][height='120']")) == 1
  expect tab.texts(css(".cautions li"))
    == ["Not aboard: Case 4.", "Free to roll: Case 2 and Case 3."]

  // The middles are 110, 95 and 180 cm behind the front axle, so the rear one takes 86 kg.
  expect tab.texts(css(".figures"))
    == ["7.5 t box truck · 3 cases, 300 kg · 1 strap · front axle 2,564 kg · rear axle 1,936 kg"]
}

test "the sample's sheet names each case once" {
  tab = open_tab("/")
  names = listed_names(tab)
  tab.click("Loading calls")
  alone = tab.texts(css(".calls :is(.load-call, .dock-call) b")).filter(it => not it.contains("×"))
  directions = tab.texts(css(".load-call p")).join(" ")
  shared =
    names.flat_map(name => List.filled(directions.split_text("{name}: ").list().size - 1, name))
  expect names.size == 27 and (alone + shared).sorted() == names.sorted()
}

test "an empty pack has no calls" {
  tab = open_with(drafted([]))
  tab.click("Loading calls")
  expect tab.is_visible("There's nothing to call until you've added some cases.")
}

// The cautions.

// One strapped case of 100 kg, which makes the axles 2,417 and 1,883 kg.
fn sound() -> Draft {
  drafted([put(crate(1, length: 160), 0, 0)], straps: [low(5)])
}

fn in_truck(changed: Truck) -> Draft { Draft { ..sound(), truck: changed } }

// What the crew chief is told, and then what the crew is.
fn told(saved: Draft) -> (Text, List<Text>) {
  read_from(saved, tab => (tab.texts(css(".verdict b, .verdict small")).join(": "), cautions(tab)))
}

test "a sound pack's sheet has no cautions" { expect told(sound()) == ("Ready to drive", []) }

test "a case that's on the dock, loose or buried is on the sheet, when nothing else is wrong" {
  expect told(Draft { ..sound(), cases: sound().cases + [crate(2)] })
    == ("Not ready to drive: 1 on the dock", ["Not aboard: Case 2."])
  expect told(Draft { ..sound(), straps: [] })
    == ("Not ready to drive: 1 free to roll", ["Free to roll: Case 1."])
  lane = drafted([put(crate(1), 0, 0), put(crate(2), 60, 0)], straps: [low(1), low(3)])
  expect told(Draft { ..lane, patience: 0 }) == ("Ready to drive", ["Buried too deep: Case 1."])
}

test "a name that's shared is on the sheet and in print, and doesn't keep the truck from leaving" {
  pieces = [put(crate(1), 0, 0), put(Case { ..crate(2), name: "case 1 " }, 0, 60)]
  caution = "Same name on several cases: Case 1."
  saved = drafted(pieces, straps: [low(1)])
  expect told(saved) == ("Ready to drive", [caution])
  tab = open_with(saved)
  tab.set_printing(true)
  expect tab.is_visible(caution)
}

test "a fouled strap is on the sheet as a caution, and not as a call" {
  saved = Draft { ..sound(), straps: [low(1), low(5)] }
  expect told(saved)
    == (
      "Not ready to drive: 1 fouled strap",
      ["A strap at slot 1, low rail has no clear line across the truck, so it holds nothing."],
    )
  tab = open_with(saved)
  expect sheet_calls(tab) == ["Hook in slot 5, low rail", "Case 1", "Tighten slot 5, low rail"]
  expect tab.texts(css(".figures")).join("").contains("· 1 strap ·")
}

test "each axle warning is on the sheet, when nothing else is wrong" {
  verdict = "Not ready to drive: check the axles"
  expect told(in_truck(Truck { ..box_truck, front: Axle { empty: 2350, limit: 2400 } }))
    == (verdict, ["The front axle is 17 kg over. Move weight toward the door."])
  expect told(in_truck(Truck { ..box_truck, rear: Axle { empty: 1850, limit: 1880 } }))
    == (verdict, ["The rear axle is 3 kg over. Move weight toward the nose."])
  expect told(in_truck(Truck { ..box_truck, gross_limit: 4250 }))
    == (verdict, ["The whole truck is 50 kg over. Something has to stay behind."])
  expect told(in_truck(Truck { ..box_truck, front: Axle { empty: 400, limit: 3400 } }))
    == (verdict, ["The front axle is too light to steer well. Move weight toward the nose."])
}

// The middles are 150 and 260 cm behind the front axle, so the rear one takes 91 kg of the 200.
fn everything_wrong() -> Draft {
  pieces = [put(crate(1, length: 160, height: 100), 0, 0), put(crate(2), 160, 0)]
  straps = [low(1), middle(1)]
  overloaded = Truck { ..box_truck, rear: Axle { empty: 1850, limit: 1900 }, gross_limit: 4000 }
  on_dock = List.filled_by(5, at => crate(at + 3))
  Draft { ..drafted(pieces, on_dock: on_dock, straps: straps), truck: overloaded, patience: 0 }
}

const every_caution: List<Text> = [
  "Not aboard: Case 3, Case 4, Case 5, Case 6 and Case 7.",
  "Free to roll: Case 1 and Case 2.",
  "A strap at slot 1, low rail has no clear line across the truck, so it holds nothing.",
  "A strap at slot 1, middle rail has no clear line across the truck, so it holds nothing.",
  "The rear axle is 41 kg over. Move weight toward the nose.",
  "The whole truck is 400 kg over. Something has to stay behind.",
  "Buried too deep: Case 1.",
]

test "no caution crowds out another, on the screen or on the sheet" {
  tab = open_with(everything_wrong())
  expect tab.is_visible("5 on the dock · 2 free to roll · 2 fouled straps · check the axles")
  expect tab.texts(css(".checks .alert")).sorted() == every_caution[2..6].sorted()
  expect cautions(tab) == every_caution
}

// The straps' calls.

test "a strap has a hook call only if a case reaches past its slots" {
  expect called(lone_rack(55, 1))
    == ["Hook in slot 1, middle rail", "Case 1", "Tighten slot 1, middle rail"]
  expect called(lone_rack(60, 2)) == ["Case 1", "Strap slot 2, middle rail"]
}

test "each of the sample's straps is hooked in just before the first case that covers its slots" {
  tab = open_tab("/")
  tab.click("Loading calls")
  calls = tab.texts(css(".calls b"))
  expect calls.size == 29
  hooks =
    List.filled_by(28, at => (calls[at], calls[at + 1])).filter(it => it.0.starts_with("Hook"))
  expect hooks == [
    ("Hook in slot 4, high rail", "Mic box"),
    ("Hook in slot 8, middle rail", "Tops ×2"),
    ("Hook in slot 12, low rail", "Movers ×2"),
    ("Hook in slot 12, middle rail", "Lamp looms"),
  ]
  expect calls.filter(it => not it.starts_with("Hook")) == [
    "Merch",
    "Wardrobe",
    "Tour office",
    "Drums",
    "Bass rig",
    "Guitar vault",
    "Keys",
    "Mic box",
    "Tighten slot 4, high rail",
    "FOH desk",
    "Monitor desk",
    "Sub ×4",
    "Tops ×2",
    "Tighten slot 8, middle rail",
    "Amp rack ×2",
    "Dimmer rack",
    "Movers ×2",
    "Lamp looms",
    "Tighten slot 12, low rail",
    "Tighten slot 12, middle rail",
    "Feeder cable",
    "Power distro",
    "Motors 1",
    "Motors 2",
    "Rigging steel",
  ]
}

test "a strap's call names a case whose brace bears on it" {
  braces = [brace(1, :nose), brace(1, :door)]
  pieces = [put(crate(1, 60, 240, 100), 100, 0)]
  tab = open_with(drafted(pieces, straps: [middle(3), middle(6), middle(7)], braces: braces))
  tab.click("Loading calls")
  expect tab.texts(css(".strap-call p"))
    == ["Straight across, ahead of Case 1.", "Behind Case 1.", "It isn't against any case."]
}

test "a strap's call names up to four cases, and otherwise three and a count" {
  (count, expected) = each((5, "Behind A, B, C and 2 more."), (4, "Behind A, B, C and D."))
  names = ["A", "B", "C", "D", "E"]
  row = List.filled_by(count, at => put(named(names[at], crate(at + 1, 60, 48, 100)), 0, 48 * at))
  tab = open_with(drafted(row, straps: [middle(2)]))
  tab.click("Loading calls")
  expect tab.texts(css(".strap-call p")) == [expected]
}

// The braces' calls.

test "a brace is called just before its later end, and ahead of any hooks there" {
  expect called(long_and_short([middle(2)], [brace(2, :door)])) == [
    "Short",
    "Long",
    "20 cm brace",
    "Between the back of Short and the strap at slot 2, middle rail.",
    "Strap slot 2, middle rail",
  ]
  expect called(long_and_short([middle(1)], [brace(2, :door), brace(2, :right)])) == [
    "4 cm brace",
    "Between the right wall and the right side of Short.",
    "Hook in slot 1, middle rail",
    "Short",
    "Long",
    "20 cm brace",
    "Between the back of Short and the strap at slot 1, middle rail.",
    "Tighten slot 1, middle rail",
  ]
  expect called(braced_rack(92)) == [
    "92 cm brace",
    "Between the left wall and the left side of Rack.",
    "92 cm brace",
    "Between the right wall and the right side of Rack.",
    "Rack",
    "Strap slot 2, middle rail",
  ]
}

test "two braces with the same ends are called and counted as one" {
  (back, front) = (brace(1, :door), brace(2, :nose))
  choices: List<List<Brace>> = [[back], [front], [back, front]]
  tab = open_with(amps_and_subs(90, [middle(5)], each(choices)))
  expect sheet_calls(tab) == [
    "Amps",
    "30 cm brace",
    "Between the back of Amps and the front of Subs.",
    "Subs",
    "Strap slot 5, middle rail",
  ]
  expect tab.texts(css(".figures")).join("").contains("· 1 strap · 1 brace · front axle")
}

test "a brace that's as long as the longest is called, and one that's longer isn't" {
  back = [brace(1, :door)]
  expect called(amps_and_subs(120, [middle(6)], back))[1] == "60 cm brace"
  expect called(amps_and_subs(121, [middle(6)], back))
    == ["Amps", "Hook in slot 6, middle rail", "Subs", "Tighten slot 6, middle rail"]
}

test "a brace on a strap ahead is called once the strap is tight, and an idle one is a caution" {
  saved = amps_and_subs(90, [middle(2), middle(5)], [brace(1, :door), brace(2, :nose)])
  expect called(saved) == [
    "Amps",
    "Strap slot 2, middle rail",
    "30 cm brace",
    "Between the strap at slot 2, middle rail and the front of Subs.",
    "Subs",
    "Strap slot 5, middle rail",
  ]
  caution = "The brace on the back of Amps is idle, since there's no gap."
  expect told(saved) == ("Ready to drive", [caution])
  tab = open_with(saved)
  tab.set_printing(true)
  expect tab.is_visible(caution) and tab.is_visible("30 cm brace")
}

test "an idle brace's caution says why it's idle" {
  expect told(long_and_short([], [brace(2, :door)])).1[1..]
    == ["The brace on the back of Short is idle, since it has nothing to bear on."]
  expect told(braced_rack(91)).1[1..] == ["left", "right"].map(
    side => "The brace on the {side} side of Rack is idle, since its gap of 92 cm is more than the longest brace."
  )
}

test "a brace is called if it has a path 10 cm wide, and is otherwise idle, with a caution" {
  front = [brace(4, :nose)]
  expect called(keys_behind_a_stack(230, front))[3..6]
    == ["60 cm brace", "Between the nose and the front of Keys.", "Keys"]

  blocked = keys_behind_a_stack(each(231, 240), front)
  expect called(blocked) == ["Sub", "Top", "Trunk", "Keys", "Rack"]
  expect told(blocked).1.has("The brace on the front of Keys is idle, since it has no clear path.")
}

test "a brace has nothing to bear on once its case has come down below its strap" {
  pieces = [
    put(named("Sub", crate(1, 60, 240, 61)), 0, 0),
    put(named("Top", crate(2, 40, 240, 30)), 0, 0, 61),
  ]
  tab = open_with(drafted(pieces, straps: [low(2), middle(2)], braces: [brace(2, :door)]))
  expect tab.is_visible("Ready to drive") and sheet_calls(tab).has("20 cm brace")

  tab.click("Pack")
  edit_height(tab, "Sub", 59)
  expect saved_pack(tab).placements.map(it => it.z) == [0, 59]
  expect loose_cases(tab) == ["Top Can roll back."]
  expect sheet_calls(tab) == ["Sub", "Top", "Strap slot 2, low rail", "Strap slot 2, middle rail"]
  expect cautions(tab) == [
    "Free to roll: Top.",
    "The brace on the back of Top is idle, since it has nothing to bear on.",
  ]
}

test "a blocked brace is called once its whole path has been unloaded, and not before" {
  tab = open_with(keys_behind_a_stack(240, [brace(4, :nose)]))
  tab.click("Select Top")
  tab.click("Unload")

  // Only 7 cm of Keys is above Sub.
  expect cautions(tab).has("The brace on the front of Keys is idle, since it has no clear path.")
  expect sheet_calls(tab) == ["Sub", "Trunk", "Keys", "Rack", "Top"]

  tab.click("Undo")
  tab.click("Pack")
  tab.click("Select Sub")
  tab.click("Unload")
  expect sheet_calls(tab) == [
    "Trunk",
    "60 cm brace",
    "Between the nose and the front of Keys.",
    "Keys",
    "Rack",
    "Sub",
    "Top",
  ]
}

test "a brace is called even if its case is loose" {
  cubes = List.filled_by(3, at => put(crate(at + 1), 0, 20 * at, 60 * at))
  expect called(drafted(cubes, braces: [brace(3, :left)]))[2..]
    == ["40 cm brace", "Between the left wall and the left side of Case 3.", "Case 3"]
}

// The shared calls.

test "the sample's like cases share their calls, apart from those on the dock" {
  tab = open_tab("/")
  tab.click("Loading calls")
  calls = tab.texts(css(".calls b"))
  expect [13, 14, 15, 17, 20, 27, 28].map(number => calls[number - 1]) == [
    "Sub ×4",
    "Hook in slot 8, middle rail",
    "Tops ×2",
    "Amp rack ×2",
    "Movers ×2",
    "Motors 1",
    "Motors 2",
  ]
  subs = [
    "Wheels down, lengthwise. 200 cm from the nose.",
    "Sub 1: on the floor, against the left wall.",
    "Sub 2: on the floor, 60 cm from the left wall.",
    "Sub 3: on the floor, 120 cm from the left wall.",
    "Sub 4: on the floor, 180 cm from the left wall.",
  ].join(" ")
  expect tab.texts(css(".calls li:nth-child(13) :is(.call-number, small, p)"))
    == ["13", "90 kg each", subs]
  expect tab.texts(css(".calls li:nth-child(15) p")) == [
    [
      "Wheels down, lengthwise. 200 cm from the nose.",
      "Tops 1: on top of Sub 1, against the left wall.",
      "Tops 2: on top of Sub 4, 180 cm from the left wall.",
    ].join(" "),
  ]
  expect tab.texts(css(".figures")).join("").contains("· 24 cases, 2,250 kg ·")
}

test "racks with a dimmer between them have one call and one number" {
  tab = open_with(racks_and_dimmer())
  expect tab.is_visible("Ready to drive")
  expect sheet_calls(tab) == ["Rack ×2", "Dimmer", "Strap slot 2, middle rail"]
  expect tab.texts(css(".calls small")) == ["100 kg each", "100 kg"]
  expect tab.texts(css(".calls p"))[..2] == [
    "Keep upright, crosswise. At the nose. Rack 2: on the floor, against the left wall. Rack 1: on the floor, 160 cm from the left wall.",
    "Keep upright, crosswise, on the floor. At the nose, 80 cm from the left wall.",
  ]

  // On a map, the left wall is at the bottom.
  expect [164, 84, 4].flat_map(y => tab.texts(css(".map rect[y='{y}'] + text"))) == ["1", "2", "1"]
}

test "a case that's renamed leaves its shared call, and is back in it after an undo" {
  tab = open_with(racks_and_dimmer())
  tab.click("Select Rack 1")
  tab.click("Edit")
  tab.type("Name", "Spare")
  tab.click("Save")
  expect sheet_calls(tab) == ["Rack 2", "Dimmer", "Spare", "Strap slot 2, middle rail"]
  tab.click("Undo")
  expect tab.texts(css(".calls b")) == ["Rack ×2", "Dimmer", "Strap slot 2, middle rail"]
}

fn two_subs_and(others: [Piece]) -> Draft {
  drafted(others + [put(sub(1), 0, 0), put(sub(2), 0, 120)])
}

test "each row has a call of its own, and a stacked one says which case is on which" {
  expect called(two_subs_and([put(sub(3), 60, 0), put(sub(4), 60, 120)])) == ["Sub ×2", "Sub ×2"]
  tab = open_with(two_subs_and([put(sub(3), 0, 0, 70), put(sub(4), 0, 120, 70)]))
  expect sheet_calls(tab) == ["Sub ×2", "Sub ×2"]
  expect tab.texts(css(".calls p"))[1]
    == "Keep upright, crosswise. At the nose. Sub 3: on top of Sub 1, against the left wall. Sub 4: on top of Sub 2, 120 cm from the left wall."
  expect tab.texts(css(".maps figure:last-child [data-department] text")) == ["2", "2"]
}

test "two subs are called one by one if they differ, or aren't in one row" {
  second = each(
    put(Case { ..sub(2), weight: 101 }, 0, 120),
    put(sub(2), 1, 120),
    put(sub(2), 0, 120, stance: Stance { is_turned: true }),
    put(Case { ..sub(2), stays_on_floor: true }, 0, 120),
  )
  expect called(drafted([put(sub(1), 0, 0), second])) == ["Sub 1", "Sub 2"]
}

fn called_as(left: Str, right: Str) -> List<Text> {
  called(drafted([put(named(left, sub(2)), 0, 0), put(named(right, sub(1)), 0, 120)]))
}

test "a shared call's heading is the leftmost name, less its number" {
  expect called_as("K1", "K2") == ["K1", "K2"]
  expect called_as("Sub", "sub 7") == ["Sub ×2"]
  expect called_as("sub 7", "Sub") == ["sub ×2"]
}

// Each rack is 60 by 100 cm.
fn wide_racks(left: Int, right: Int, braces: [Brace]) -> Draft {
  pieces = [
    put(Case { ..rack(1), width: 100 }, 0, left),
    put(Case { ..rack(2), width: 100 }, 0, right),
  ]
  drafted(pieces, straps: [middle(1)], braces: braces)
}

test "a brace and a hook come before a shared call, and a brace between like cases parts them" {
  expect called(wide_racks(20, 120, [brace(1, :left)])) == [
    "20 cm brace",
    "Between the left wall and the left side of Rack 1.",
    "Hook in slot 1, middle rail",
    "Rack ×2",
    "Tighten slot 1, middle rail",
  ]
  expect called(wide_racks(0, 120, [brace(1, :right)])) == [
    "Hook in slot 1, middle rail",
    "Rack 1",
    "20 cm brace",
    "Between the right side of Rack 1 and the left side of Rack 2.",
    "Rack 2",
    "Tighten slot 1, middle rail",
  ]
}

// On paper.

test "the browser's Print gives every caution and call, and none of the controls" {
  tab = open_with(everything_wrong())
  expect tab.is_visible("Undo")
  tab.set_printing(true)
  expect tab.texts(css(".sheet .cautions li")) == every_caution
  expect every_caution.all(it => tab.is_visible(it))
  expect tab.texts(css(".calls b")) == List.filled_by(7, at => "Case {at + 1}")
  expect tab.texts(css(".calls .call-number")) == List.filled_by(7, at => "{at + 1}")
  expect not tab.is_visible("Undo") and not tab.is_visible("Print the calls")
}

test "a hook is printed with its directions" {
  tab = open_with(sound())
  tab.set_printing(true)
  for words in [
    "Hook in slot 5, low rail",
    "Leave the strap slack along its line, 160 cm from the nose.",
  ] {
    expect tab.is_visible(css(".hook-call :is(b, p)", text: words))
  }
}

test "a sheet that's longer than the window isn't cut off when it's printed" {
  tab = open_tab("/")
  tab.resize(700, 400)
  tab.set_printing(true)
  last = tab.bounding_box(css(".sheet footer"))
  expect last.y > 400
  for frame in [".paper", ".calls-screen", ".screen", ".app"] {
    box = tab.bounding_box(css(frame))
    expect box.y + box.height >= last.y + last.height
  }
}
