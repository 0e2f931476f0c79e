import ./cases { Kilograms, Tipping }
import ./draft { Draft }
import ./fixtures { crate, drafted, loaded, put }
import ./sample

fn packed(entered: Draft) -> Plan {
  plan = Plan.of(entered)
  finish(plan, styles(entered.truck).map(style => attempt(plan, style)))
}

test "the sample is packed with nothing loose, buried or overloaded" {
  survey = Survey.of(packed(sample.tour()))
  expect survey.is_roadworthy() and survey.buried == [] and survey.struts == []
}

test "cases are stacked when the floor won't hold them all" {
  cases = List.filled_by(30, id => Case { ..crate(id, length: 120), weight: 50 })
  expect Survey.of(packed(drafted([], on_dock: cases))).is_roadworthy()
}

test "a case that can't fit stays on the dock, and the rest are packed" {
  survey = Survey.of(packed(drafted([], on_dock: [crate(1), crate(2, height: 300), crate(3)])))
  expect survey.dock.map(case => case.id) == [2] and survey.loose == []
}

test "short cases aren't all put in one lane, where their gaps would add up" {
  cases = List.filled_by(14, id => crate(id, 62 + id % 2 * 5, 120, 140))
  expect Survey.of(packed(drafted([], on_dock: cases))).is_roadworthy()
}

test "a row of uneven cases has its backs in line, so that one strap grips them all" {
  cases = [crate(1, 65, 65, 120), crate(2, 65, 65, 120), crate(3, 60, 60, 120)]
  plan = packed(drafted([], on_dock: cases))
  expect plan.load.pieces.map(piece => piece.block.along.to) == [65, 65, 65]
  expect Survey.of(plan).is_roadworthy() and plan.straps.size == 1 and plan.braces == []
}

test "a case that straps can't secure is braced, if the longest brace allows" {
  // Case 2 is too low for any rail, and is left 30 cm from the right wall.
  entered =
    drafted([], on_dock: [crate(1, 50, 120, 100), crate(2, 50, 130, 20), crate(3, 50, 70, 100)])
  braced = Survey.of(packed(entered))
  expect braced.is_roadworthy() and braced.struts.map(it => (it.piece.id(), it.length)) == [(2, 30)]
  expect packed(Draft { ..entered, longest_brace: 29 }).braces == []
}

test "a leftover goes on the first lids that together weigh as much as it does" {
  // The floor is full. Case 1 weighs 100 kg, and Cases 2 and 3 are side by side behind it.
  behind = [put(crate(2, 305, 122), 305, 0), put(crate(3, 305, 122), 305, 122)]
  full = loaded(behind[..] + [put(crate(1, 305, 244, 70), 0, 0)])
  for (weight, x) in [(100, some(0)), (101, some(305)), (200, some(305)), (201, none)] {
    leftover = Case { ..crate(4, 240, 240), weight }
    expect with_leftovers(full, [leftover]).find(4)?.block.along.from == x
  }
}

type Side = Int where 10 <= it <= 150

test "up to eight cases of any sizes all get aboard" (sizes: List<(Side, Side, Side, Tipping)>) {
  cases = List.filled_by(min(sizes.size, 8), id => {
    (length, width, height, tipping) = sizes[id]
    Case { ..crate(id, length, width, height), tipping }
  })

  plan = Plan.of(Draft { truck: Truck { ..truck.rigid, length: 1300 }, cases })
  style = Style { lookahead: 6, ceiling: 150, strictness: 4 }
  expect finish(plan, [attempt(plan, style)]).dock() == []
}

type Bulk = Int where 60 <= it <= 120

test "no case is stacked on cases that together weigh less, however full the truck is" (
  gear: List<(Bulk, Bulk, Side, Kilograms)>,
  style: u8,
) {
  cases = List.filled_by(min(gear.size, 16), id => {
    (length, width, height, weight) = gear[id]
    Case { ..crate(id, length, width, height), weight }
  })

  plan = Plan.of(Draft { truck: Truck { ..truck.van, length: 200 }, cases })
  all = styles(plan.load.truck)
  pieces = finish(plan, [attempt(plan, all[style % all.size])]).load.pieces
  for piece in pieces.filter(it => it.block.up.from > 0) {
    under = pieces.filter(it => piece.block.rests_on(it.block))
    expect piece.case.weight <= under.sum(it => it.case.weight)
  }
}
