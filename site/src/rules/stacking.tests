import ./cases { Case, Tipping }
import ./fixtures { crate, holding, loaded, put }
import ./load { Refusal }

test "a case is turned if that's what it takes to stack it" {
  base = put(crate(1, length: 60, width: 120), 0, 0)
  spot = stacked_on(holding(crate(2, length: 120), [base]), base) else panic("it fits when turned")
  expect spot.hand.held.stance.is_turned and spot.corner == Corner { x: 0, y: 0, z: 60 }
  expect stacked_on(holding(crate(2, length: 200), [base]), base) is none
}

test "a case is tipped if that's what it takes to fit in the room that's left on a lid" {
  base = put(crate(1, length: 120), 0, 0)
  pieces = [base, put(crate(2, length: 90), 0, 0, 60)]
  flat = crate(3, height: 30)
  expect stacked_on(holding(flat, pieces), base) is none
  spot =
    stacked_on(holding(Case { ..flat, tipping: :end }, pieces), base) else panic("it fits on end")
  expect spot.hand.held.stance.pose == :end and spot.corner == Corner { x: 90, y: 0, z: 60 }
}

test "a case that's too large for a lid overhangs it, from a front corner" {
  base = put(crate(1), 0, 0)
  expect stacked_on(holding(crate(2, length: 80), [base]), base)?.corner
    == Corner { x: 0, y: 0, z: 60 }
}

test "a case goes further along a lid, if its front corner would leave no loading order" {
  // Case 3 needs Case 2, which needs Case 1. But Case 1 would block a case that's right of Case 2,
  // and that would block Case 3 if it were in its lane.
  base = put(crate(5, 60, 160, 20), 70, 60)
  pieces = [
    base,
    put(crate(1, length: 100, width: 240), 140, 0),
    put(crate(2, length: 180), 0, 0, 60),
    put(crate(3, width: 80), 0, 0, 120),
    put(crate(6, length: 100), 0, 0),
  ]
  hand = holding(crate(4, height: 160), pieces)
  expect hand.put_down(Corner { x: 70, y: 60, z: 20 }) fails Refusal.no_order
  expect stacked_on(hand, base)?.corner == Corner { x: 70, y: 80, z: 20 }
}

type Tens = Int where 1 <= it <= 7
type Cell = Int where 0 <= it <= 11
data Clutter { length: Tens, width: Tens, x: Cell, y: Cell, is_on_the_lid: Bool }

// Whether the hand could put its case wholly on the lid. This tries every place on a 10 cm grid.
fn has_room(hand: Hand, lid: Block) -> Bool {
  for way in [hand] + hand.held.case.stances().filter_map(stance => hand.standing(stance)) {
    for x in lid.along.from..=lid.along.to - way.held.block.along.size() by 10 {
      for y in lid.across.from..=lid.across.to - way.held.block.across.size() by 10 {
        _ = way.put_down(Corner { x, y, z: lid.up.to }) catch _ { continue }
        return true
      }
    }
  }

  false
}

test "a case is stacked on any lid that has room for it anywhere, in any way that it may stand" (
  clutter: List<Clutter>,
  size: (Tens, Tens, Tens),
  tipping: Tipping,
  has_rider: Bool,
) {
  // The rider overhangs the case by 10 cm, ahead and on the left.
  case = Case { ..crate(-1, 10 * size.0, 10 * size.1, 10 * size.2), tipping }
  base = put(crate(-2, 120, 120), 0, 0)
  var load = loaded([base, put(case, 400, 100)])
  if has_rider {
    rider = put(crate(-3, 10 * size.0 + 10, 10 * size.1 + 10), 390, 90, case.height)
    load = loaded(load.pieces + [rider]) catch _ { load }
  }

  for id, it in clutter {
    (x, y) = (10 * it.x, 10 * it.y)
    other = crate(id, 10 * it.length, 10 * it.width, if it.is_on_the_lid { 40 } else { 150 })
    piece = if it.is_on_the_lid { put(other, x, y, 60) } else { put(other, 120, y) }
    load = loaded(load.pieces + [piece]) catch _ { continue }
  }

  hand = Hand.pick_up(load, case)
  for lid in hand.rest {
    found = stacked_on(hand, lid)
    expect can_stack_on(hand, lid) == (found is not none)
    if found is some(spot) {
      stacked = spot.hand.put_down(spot.corner)
      expect stacked.find(case.id)?.block.rests_on(lid.block) == true
    } else {
      expect not has_room(hand, lid.block)
    }
  }
}
