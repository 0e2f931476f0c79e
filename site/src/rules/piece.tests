const trunk = Case {
  id: 1,
  name: "Trunk",
  department: :power,
  length: 120,
  width: 60,
  height: 70,
  weight: 90,
  tipping: :either,
}

fn sizes(case: Case, stance: Stance) -> (Int, Int, Int)? {
  block = (try Piece.at(case, stance, Corner { x: 5, y: 7, z: 9 })).block
  (block.along.size(), block.across.size(), block.up.size())
}

test "tipping and turning a case swap its sizes" {
  expect sizes(trunk, Stance {}) == (120, 60, 70)
  expect sizes(trunk, Stance { is_turned: true }) == (60, 120, 70)
  expect sizes(trunk, Stance { pose: :side }) == (120, 70, 60)
  expect sizes(trunk, Stance { pose: :end }) == (70, 60, 120)
  expect sizes(trunk, Stance { pose: :end, is_turned: true }) == (60, 70, 120)
}

test "a case stands only in the ways that it's marked for" {
  expect Case { ..trunk, tipping: :upright }.poses() == [:wheels]
  expect Case { ..trunk, tipping: :side }.poses() == [:wheels, :side]
  expect Case { ..trunk, tipping: :end }.poses() == [:wheels, :end]
  expect trunk.stances().size == 6
  expect sizes(Case { ..trunk, tipping: :upright }, Stance { pose: :side }) is none
}
