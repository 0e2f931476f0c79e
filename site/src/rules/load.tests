import ./cases { Case }
import ./fixtures { Drop, crate, heap, ids, loaded, put }

test "a case may touch the walls and the roof, and not pass through them" {
  expect loaded([put(crate(1, height: 230), 550, 184)]).pieces.size == 1
  expect loaded([put(crate(1), 551, 0)]) fails Refusal.outside("Case 1")
  expect loaded([put(crate(1), 0, 185)]) fails Refusal.outside("Case 1")
  expect loaded([put(crate(1), -1, 0)]) fails Refusal.outside("Case 1")
  expect loaded([put(crate(1, height: 231), 0, 0)]) fails Refusal.too_tall("Case 1")
}

test "two cases can't share a space, and one can't be in two" {
  expect loaded([put(crate(1), 0, 0), put(crate(2), 59, 0)]) fails Refusal.collides(
    "Case 2",
    other: "Case 1",
  )
  expect loaded([put(crate(1), 0, 0), put(crate(1), 99, 0)]) fails Refusal.collides(
    "Case 1",
    other: "Case 1",
  )
}

test "a stacked case needs lids under two thirds of it" {
  base = put(crate(1), 0, 0)
  expect loaded([base, put(crate(2), 20, 0, 60)]).pieces.size == 2
  expect loaded([base, put(crate(2), 21, 0, 60)]) fails Refusal.unsteady("Case 2")
  expect loaded([put(crate(2), 0, 0, 60)]) fails Refusal.unsteady("Case 2")
  expect loaded([base, put(crate(3, height: 58), 60, 0), put(crate(2), 30, 0, 60)]).pieces.size == 3
}

test "marks about stacking are kept" {
  fragile = put(Case { ..crate(1), bears_nothing: true }, 0, 0)
  expect loaded([fragile, put(crate(2), 0, 0, 60)]) fails Refusal.crushes("Case 2", under: "Case 1")
  heavy = put(Case { ..crate(2), stays_on_floor: true }, 0, 0, 60)
  expect loaded([put(crate(1), 0, 0), heavy]) fails Refusal.off_the_floor("Case 2")
}

test "a truck is filled a row at a time, from the floor up and from the left" {
  load = loaded([
    put(crate(4), 60, 0),
    put(crate(3), 0, 0, 60),
    put(crate(2), 0, 60),
    put(crate(1), 0, 0),
  ])
  expect ids(load.pieces) == [1, 2, 3, 4]
}

test "a case that's nearer the nose still waits for everything under it" {
  plank = put(crate(3, length: 120), 0, 0, 60)
  load = loaded([put(crate(4), 0, 0, 120), plank, put(crate(2), 60, 0), put(crate(1), 0, 0)])
  expect ids(load.pieces) == [1, 2, 3, 4]
}

test "an arrangement that can't be loaded in any order is refused" {
  // 1 is under 2, which is under 3. But 3 has to be in before the tall 4, and 4 before 1.
  pieces = [
    put(crate(1, length: 100, width: 120), 140, 0),
    put(crate(2, length: 180), 0, 0, 60),
    put(crate(3, width: 80), 0, 0, 120),
    put(crate(4, height: 180), 70, 60),
    put(crate(5, length: 100), 0, 0),
  ]
  expect loaded(pieces) fails Refusal.no_order
  expect ids(loaded(pieces.filter(it => it.id() != 4)).pieces) == [5, 1, 2, 3]
}

test "the order doesn't depend on how the pieces were listed" (drops: List<Drop>) {
  load = heap(drops)
  expect loaded(load.pieces.reversed()) == load
}
