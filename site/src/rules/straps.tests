import ./fixtures { crate, loaded, put }
import ./truck

fn seam(load: Load, slot: Slot, rail: Rail) -> Int? { Strap { slot, rail }.run(load)?.seam }

test "a strap is led round the cases beside its slot" {
  load = loaded([put(crate(1, length: 80), 0, 0), put(crate(2), 80, 0)])
  expect seam(load, 1, :low) == 80
  expect seam(load, 3, :low) == 140
  expect seam(load, 5, :low) == 150
  expect seam(load, 1, :middle) == 30
}

test "a strap can't find a way through rows that are staggered for more than its reach" {
  load = loaded([put(crate(1, length: 100), 0, 0), put(crate(2, length: 100), 80, 60)])
  expect seam(load, 1, :low) is none
  expect seam(load, 2, :low) == 180
}

test "the slots end at the door" {
  expect slots(truck.box_truck).last() == 20
  expect seam(loaded([]), 20, :low) == 600
  expect seam(loaded([]), 21, :low) is none
}
