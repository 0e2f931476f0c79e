import test_tabs { css }
import ../helpers { loose_cases, open_with, read_from }
import ../rules/draft { Draft }
import ../rules/fixtures {
  amp_between_racks, amps_and_subs, brace, braced_rack, crate, drafted, lone_rack, long_and_short,
  middle, put,
}
import ../rules/straps { Rail, Strap }

with test_tabs

// Each row is one case, 55 cm deep, that leaves 4 cm at the right wall.
fn rows(starts: [Int], straps: [Strap]) -> Draft {
  pieces = List.filled_by(starts.size, at => put(crate(at + 1, 55, 240, 100), starts[at], 0))
  drafted(pieces, straps: straps)
}

// The verdict, and then the list of loose cases.
fn checked(saved: Draft) -> List<Text> {
  read_from(saved, tab => tab.texts(css(".verdict b")) + loose_cases(tab))
}

test "nine rows with small gaps are loose, and the list says how far each can run" {
  expect checked(rows(List.filled_by(9, at => 5 + 60 * at), [middle(18)])) == [
    "Not ready to drive",
    "Case 1 Can run 40 cm back.",
    "Case 2 Can run 35 cm back.",
    "Case 3 Can run 30 cm back.",
    "Case 4 Can run 20 cm forward or 25 cm back.",
    "Case 5 Can run 25 cm forward or 20 cm back.",
    "Case 6 Can run 30 cm forward.",
    "Case 7 Can run 35 cm forward.",
    "Case 8 Can run 40 cm forward.",
    "Case 9 Can run 45 cm forward.",
  ]
}

test "15 cm of play is allowed and 16 isn't, until a strap takes some of it up" {
  expect checked(rows([5, 65, 125, 180], [middle(8)])) == ["Ready to drive"]
  expect checked(rows([5, 65, 125, 181], [middle(8)])) == [
    "Not ready to drive",
    "Case 4 Can run 16 cm forward.",
    "Case 1 Depends on a loose case.",
    "Case 2 Depends on a loose case.",
    "Case 3 Depends on a loose case.",
  ]
  expect checked(rows([5, 65, 125, 181], [middle(6), middle(8)])) == ["Ready to drive"]
}

test "gaps add up across the truck too" {
  // The strap grips only the row behind, so the four at the nose lean on the side walls.
  front = List.filled_by(4, at => put(crate(at + 1, 60, 56, 100), 0, 4 + 60 * at))
  found = checked(drafted(front + [put(crate(5, 60, 240, 100), 60, 0)], straps: [middle(3)]))
  expect found[..3]
    == ["Not ready to drive", "Case 1 Can run 16 cm right.", "Case 4 Can run 16 cm left."]
}

test "a case's play is the least that any of its neighbors leaves it" {
  left_lane = List.filled_by(3, at => put(crate(at + 1, 55, 120, 100), 5 + 60 * at, 0))
  last = put(crate(4, 55, 240, 100), 185, 0)
  for (length, expected) in [(180, "Ready to drive"), (179, "Case 4 Can run 20 cm forward.")] {
    beside = put(crate(5, length, 120, 100), 0, 120)
    expect checked(drafted(left_lane + [last, beside], straps: [middle(8)])).has(expected)
  }
}

test "a case that's open one way and has too much play in another is listed and drawn with both" {
  tab = open_with(rows([5, 65, 125, 185], []))
  expect loose_cases(tab)[0] == "Case 4 Can roll back. Can run 20 cm forward."
  expect tab.count(css("#view-top .loose:not(.dependent) path")) == 2
  expect tab.count(css("#view-top .loose.dependent")) == 3
}

test "a strap grips a case sideways only if it can be pulled against the case's back" {
  for short in [55, 59] {
    expect checked(lone_rack(short, 2)) == ["Not ready to drive", "Case 1 Can roll left or right."]
  }

  expect checked(lone_rack(55, 1)) == ["Ready to drive"]
  expect checked(lone_rack(60, 2)) == ["Ready to drive"]
}

test "a strap that longer cases hold off a case doesn't grip it" {
  for x in [0, 4] {
    expect checked(amp_between_racks(x)) == ["Not ready to drive", "Amp Can roll left or right."]
  }

  expect checked(amp_between_racks(5)) == ["Ready to drive"]
}

fn stepped_cubes(step: Int) -> Draft {
  cubes = List.filled_by(3, at => put(crate(at + 1), 0, step * at, 60 * at))
  drafted(cubes, straps: Rail.all.map(rail => Strap { slot: 2, rail }))
}

test "a stacked case could topple once its middle is past the edge of the floor case" {
  for step in [16, 20] {
    expect checked(stepped_cubes(step)) == ["Not ready to drive", "Case 3 Could topple."]
  }

  expect checked(stepped_cubes(15)) == ["Ready to drive"]
}

test "a brace to a strap secures a short case, for as long as the strap is there" {
  back = [brace(2, :door)]
  expect checked(long_and_short([middle(2)], [])) == ["Not ready to drive", "Short Can roll back."]
  expect checked(long_and_short([middle(2)], back)) == ["Ready to drive"]
  expect checked(long_and_short([], back))
    == ["Not ready to drive", "Short Can roll back.", "Long Can roll back."]
}

test "a brace between two cases stops both, and secures neither by itself" {
  only = [each(brace(1, :door), brace(2, :nose))]
  expect checked(amps_and_subs(90, [], only))
    == ["Not ready to drive", "Subs Can roll back.", "Amps Depends on a loose case."]
  expect checked(amps_and_subs(90, [middle(5)], only)) == ["Ready to drive"]
  expect checked(amps_and_subs(120, [middle(6)], only)) == ["Ready to drive"]
  expect checked(amps_and_subs(121, [middle(6)], only))
    == ["Not ready to drive", "Amps Can roll back.", "Subs Can roll forward."]
}

test "a brace that a strap has made idle doesn't stop the case beyond it" {
  straps = [middle(2), middle(5)]
  expect checked(amps_and_subs(90, straps, [brace(1, :door)]))
    == ["Not ready to drive", "Subs Can roll forward."]
  expect checked(amps_and_subs(90, straps, [brace(1, :door), brace(2, :nose)]))
    == ["Ready to drive"]
}

test "a brace holds nothing if its gap is more than the longest brace" {
  expect checked(braced_rack(91)) == ["Not ready to drive", "Rack Can roll left or right."]
  expect checked(braced_rack(92)) == ["Ready to drive"]
}

test "a strap that a brace bears on gains no sideways grip" {
  expect checked(Draft { ..lone_rack(40, 2), braces: [brace(1, :door)] })
    == ["Not ready to drive", "Case 1 Can roll left or right."]
}

test "a brace adds no play, and passes on that of the case that it bears on" {
  third = [brace(3, :door)]
  expect checked(Draft { ..rows([5, 65, 125, 181], [middle(8)]), braces: third })
    == ["Ready to drive"]
  expect checked(Draft { ..rows([5, 65, 125, 210, 266], [middle(10)]), braces: third })
    .has("Case 5 Can run 16 cm forward.")
}

test "a brace doesn't keep a case from toppling" {
  expect checked(Draft { ..stepped_cubes(20), braces: [brace(3, :left)] })
    == ["Not ready to drive", "Case 3 Could topple."]
}
