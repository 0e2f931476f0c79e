import ./cases { Case }
import ./fixtures { crate, ids, loaded, put }
import ./load { Refusal }

// Case 9 comes from the dock, to a truck that has case 1 in its front left corner.
fn from_the_dock(first: Case = crate(1)) -> Hand {
  Hand.pick_up(loaded([put(first, 0, 0)]), crate(9))
}

test "a case snaps to a wall or a neighbor that's near, and otherwise goes where it's put" {
  expect from_above(from_the_dock(), 70, 8) == Corner { x: 60, y: 0 }
  expect from_above(from_the_dock(), 73, 100) == Corner { x: 73, y: 100 }
  expect from_above(from_the_dock(), 900, 900) == Corner { x: 550, y: 184 }
}

test "a case that's mostly over another is stacked, and one that clips it slides off" {
  expect from_above(from_the_dock(), 8, 5) == Corner { x: 0, y: 0, z: 60 }
  expect from_above(from_the_dock(), 42, 0) == Corner { x: 60, y: 0 }
}

test "a case that fits nowhere near is refused where it was aimed" {
  hand = from_the_dock(Case { ..crate(1), bears_nothing: true })
  expect hand.put_down(from_above(hand, 3, 3)) fails Refusal.crushes("Case 9", under: "Case 1")
}

test "from the side, the height chooses between stacking and the next lane" {
  expect from_the_side(from_the_dock(), 4, 50) == Corner { x: 0, y: 0, z: 60 }
  expect from_the_side(from_the_dock(), 4, 10) == Corner { x: 0, y: 60 }
}

test "a stack moves as one" {
  load = loaded([
    put(crate(1), 0, 0), put(crate(2), 10, 0, 60), put(crate(3), 10, 0, 120), put(crate(4), 0, 60),
  ])
  hand = Hand.pick_up(load, crate(1))
  expect ids(hand.riders) == [2, 3]
  moved = hand.put_down(from_above(hand, 200, 0))
  expect moved.pieces.map(it => (it.id(), it.corner().x, it.corner().z))
    == [(4, 0, 0), (1, 200, 0), (2, 210, 60), (3, 210, 120)]
}

test "a case from the dock carries nothing" {
  load = loaded([put(crate(1), 0, 0), put(crate(2), 0, 0, 60)])
  expect Hand.pick_up(load, crate(9)).riders == []
}
