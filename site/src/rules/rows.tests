import ./fixtures { crate }
import ./truck

test "a case isn't stacked where it could topple" {
  // The floor is too full for the last two, and nothing may go on Case 2.
  bay = Bay { truck: truck.box_truck, x: 0, depth: 70, ceiling: 230, ahead: Map() }
  floor = [crate(1, 70, 40), Case { ..crate(2, 70, 160, 30), bears_nothing: true }]
  for (width, expected) in [(80, 4), (81, 3)] {
    expect bay.filled(floor + [crate(3, 70, 60), crate(4, 70, width)]).size == expected
  }
}
