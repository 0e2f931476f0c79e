import ./fixtures { crate }
import ./truck

test "a case isn't stacked where it could topple" {
  // The floor is too full for the last two, and nothing may go on Case 2.
  bay = Bay { truck: truck.box_truck, x: 0, depth: 70, ceiling: 230, ahead: Map() }
  floor = [crate(1, 70, 40), Case { ..crate(2, 70, 160, 30), bears_nothing: true }]
  for (width, expected) in [(80, 4), (81, 3)] {
    expect bay.filled(floor + [crate(3, 70, 60), crate(4, 70, width)]).size == expected
  }
}

test "a row's backs are in line on every tier, and its deepest case has no gap ahead of it" {
  bay = Bay { truck: truck.box_truck, x: 0, depth: 65, ceiling: 230, ahead: Map() }
  row = bay.filled([crate(1, 60, 120), crate(2, 63, 120), crate(3, 61, 120)])
  expect row.map(piece => (piece.corner().x, piece.corner().z)) == [(3, 0), (0, 0), (2, 60)]
}
