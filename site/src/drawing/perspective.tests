import ../rules/fixtures { crate, put }
import ../rules/truck

const eye = Eye.behind(truck.box_truck)

test "a case is full size at the door, and half size at the nose" {
  expect eye.section(put(crate(1), 550, 0).block, 610)
    == Area { x: 0, y: 170, width: 60, height: 60 }
  expect eye.section(put(crate(1), 0, 0).block, 0) == Area { x: 61, y: 96, width: 30, height: 30 }
}

test "a long case by the wall is painted before the short ones that hide its side" {
  blocks = [put(crate(1), 0, 60), put(crate(2), 60, 60), put(crate(3, length: 200), 0, 0)].map(
    it => it.block
  )
  expect eye.painting_order(blocks) == [2, 0, 1]
}
