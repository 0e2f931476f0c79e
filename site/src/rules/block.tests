fn cube(x: Int, y: Int, z: Int) -> Block {
  Block {
    along: Span { from: x, to: x + 60 },
    across: Span { from: y, to: y + 60 },
    up: Span { from: z, to: z + 60 },
  }
}

test "blocks that only touch don't collide" {
  expect not cube(0, 0, 0).collides_with(cube(60, 0, 0))
  expect not cube(0, 0, 0).collides_with(cube(0, 60, 0))
  expect not cube(0, 0, 0).collides_with(cube(0, 0, 60))
  expect cube(0, 0, 0).collides_with(cube(59, 59, 59))
}

test "a block rests on a lid that's level with its base, or up to 2 cm lower" {
  expect cube(59, 0, 60).rests_on(cube(0, 0, 0))
  expect cube(0, 0, 62).rests_on(cube(0, 0, 0))
  expect not cube(0, 0, 63).rests_on(cube(0, 0, 0))
  expect not cube(60, 0, 60).rests_on(cube(0, 0, 0))
  expect not cube(0, 0, 0).rests_on(cube(0, 0, 60))
}

test "a block is in the way of those ahead of it in its lane, unless they can pass over it" {
  expect cube(300, 59, 0).blocks(cube(0, 0, 0))
  expect cube(60, 0, 120).blocks(cube(0, 0, 0))
  expect cube(60, 0, 0).blocks(cube(0, 0, 59))
  expect not cube(60, 0, 0).blocks(cube(0, 0, 60))
  expect not cube(60, 60, 0).blocks(cube(0, 0, 0))
  expect not cube(0, 0, 0).blocks(cube(60, 0, 0))
}
