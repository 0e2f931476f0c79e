import ./cases { Case }
import ./fixtures { crate, loaded, put }
import ./truck { box_truck }

// The box truck's front axle is 70 cm ahead of the nose, and its rear axle 380 cm behind it.
fn with_900_kg_at(middle: Int) -> Weights {
  weigh(loaded([put(Case { ..crate(1), weight: 900 }, middle - 30, 0)]))
}

test "an empty truck weighs what it weighs" {
  expect weigh(loaded([])) == Weights { front: 2350, rear: 1850, cargo: 0 }
}

test "a case's weight is shared by how far it is from each axle" {
  expect with_900_kg_at(80) == Weights { front: 2950, rear: 2150, cargo: 900 }
  expect with_900_kg_at(380) == Weights { front: 2350, rear: 2750, cargo: 900 }
}

test "a case behind the rear axle lifts the front one" {
  expect with_900_kg_at(530) == Weights { front: 2050, rear: 3050, cargo: 900 }
}

fn warned(front: Int, rear: Int) -> List<Warning> {
  warnings(box_truck, Weights { front, rear, cargo: 0 })
}

test "a weight may reach its limit, and not pass it" {
  expect warned(3400, 4100) == []
  expect warned(3401, 2000) == [:front_over(1)]
  expect warned(2400, 5002) == [:rear_over(2)]
  expect warned(3400, 4103) == [:gross_over(3)]
  expect warned(1000, 4000) == []
  expect warned(999, 4000) == [:light_steering]
}
