import ./fixtures { crate, loaded, put }
import ./truck

fn seam(load: Load, slot: Slot, rail: Rail) -> Int? { Strap { slot, rail }.run(load)?.seam }

test "a strap is led round the cases beside its slot" {
  load = loaded([put(crate(1, length: 80), 0, 0), put(crate(2), 80, 0)])
  expect seam(load, 1, :low) == 80
  expect seam(load, 3, :low) == 140
  expect seam(load, 5, :low) == 150
  expect seam(load, 1, :middle) == 30
}

test "a strap can't find a way through rows that are staggered for more than its reach" {
  load = loaded([put(crate(1, length: 100), 0, 0), put(crate(2, length: 100), 80, 60)])
  expect seam(load, 1, :low) is none
  expect seam(load, 2, :low) == 180
}

test "a strap takes the first clear line, even one that has no width" {
  load = loaded([put(crate(1, length: 40), 0, 0), put(crate(2, length: 20), 40, 60)])
  expect seam(load, 1, :low) == 40
  expect seam(loaded([put(crate(1), 30, 0)]), 1, :low) == 30
}

test "a strap reaches 120 cm behind its slots, and as far as the door" {
  expect seam(loaded([put(crate(1, length: 150), 0, 0)]), 1, :low) == 150
  expect seam(loaded([put(crate(1, length: 151), 0, 0)]), 1, :low) is none
  expect seam(loaded([put(crate(1), 550, 0)]), 20, :low) == 610
}

test "the slots end at the door" {
  expect slots(truck.box_truck).last() == 20
  expect seam(loaded([]), 20, :low) == 600
  expect seam(loaded([]), 21, :low) is none
}
