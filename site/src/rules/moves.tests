import ./cases { Case }
import ./fixtures { crate, holding, put }
import ./load { Refusal }

test "a case rolls until it meets something" {
  hand = holding(crate(2), [put(crate(1), 0, 0), put(crate(2), 100, 0)])
  expect rolled(hand, :nose, 5) == Corner { x: 95, y: 0 }
  expect rolled(hand, :nose, 999) == Corner { x: 60, y: 0 }
  expect rolled(hand, :door, 999) == Corner { x: 550, y: 0 }
  expect rolled(hand, :right, 999) == Corner { x: 100, y: 184 }
  expect hand.put_down(rolled(hand, :left, 5)) fails Refusal.outside("Case 2")
}

test "a stacked case stops before it would fall" {
  hand = holding(crate(2), [put(crate(1), 0, 0), put(crate(2), 0, 0, 60)])
  expect rolled(hand, :door, 999) == Corner { x: 20, y: 0, z: 60 }
}

test "a stack stops when a case that overhangs it meets the wall" {
  hand = holding(crate(1), [put(crate(1), 100, 0), put(crate(2), 90, 0, 60)])
  expect rolled(hand, :nose, 999) == Corner { x: 10, y: 0 }
}

test "tipping goes round the poses that are allowed" {
  either = put(Case { ..crate(1), tipping: :either }, 0, 0)
  expect tipped(either).pose == :side
  expect tipped(put(Case { ..crate(1), tipping: :end }, 0, 0)).pose == :end
  expect tipped(put(crate(1), 0, 0)).pose == :wheels
}

test "a case that's turned by a wall is moved in from it" {
  long = crate(1, length: 120)
  hand = holding(long, [put(long, 0, 184)])
  expect hand.standing(turned(hand.held)).map(it => resettled(it)) == Corner { x: 0, y: 124 }
}

test "a case is rolled in as far as it can go, and never past one that's in its way" {
  wide = crate(1, width: 240)
  expect rolled_in(holding(crate(2), [put(crate(1), 0, 0)]))?.corner == Corner { x: 0, y: 60 }
  expect rolled_in(holding(crate(2), [put(wide, 200, 0)]))?.corner == Corner { x: 260, y: 0 }
  expect rolled_in(holding(crate(2), [put(wide, 550, 0)]))?.corner == Corner { x: 550, y: 0, z: 60 }
}

test "a case that's too tall is tipped to get in, unless it's marked upright" {
  tall = crate(1, height: 250)
  expect rolled_in(holding(tall, [])) is none
  expect rolled_in(holding(Case { ..tall, tipping: :side }, []))?.hand.held.stance.pose == :side
}
