import ./fixtures { Drop, NearSlot, crate, heap, ids, loaded, low, middle, put, straps_at }
import ./straps { Rail, Strap }

fn secured_ids(pieces: [Piece], used: [Strap]) -> List<Int> {
  load = loaded(pieces)
  ids(secured(load, straps.runs(load, used), [])).sorted()
}

// Four cases from wall to wall, with 4 cm to spare.
fn row(x: Int, first_id: Int) -> List<Piece> {
  List.filled_by(4, at => put(crate(first_id + at), x, at * 60))
}

test "a case against the nose is secured once it's strapped" {
  expect secured_ids([put(crate(1), 0, 90)], []) == []
  expect secured_ids([put(crate(1), 0, 90)], [low(1)]) == [1]
  expect secured_ids([put(crate(1), 0, 90)], [middle(1)]) == []
}

test "a gap of 5 cm is tight, and one of 6 isn't" {
  expect secured_ids([put(crate(1), 5, 0)], [low(1)]) == [1]
  expect secured_ids([put(crate(1), 6, 0)], [low(1)]) == []
  expect secured_ids([put(crate(1, 55, 240), 0, 0)], [low(2)]) == [1]
  expect secured_ids([put(crate(1, 54, 240), 0, 0)], [low(2)]) == []
}

test "one strap behind the last row secures full rows ahead of it" {
  expect secured_ids(row(0, 1) + row(60, 5), [low(3)]) == [1, 2, 3, 4, 5, 6, 7, 8]
  expect secured_ids(row(0, 1) + row(60, 5), [low(1)]) == [1, 2, 3, 4]
}

test "a gap in a row frees that row, and the row that leans on it" {
  pieces = row(0, 1)[..3] + row(60, 5)[..3]
  expect secured_ids(pieces, [low(3)]) == []
  expect secured_ids(pieces, [low(1), low(3)]) == [1, 2, 3, 5, 6, 7]
}

test "a case that's boxed in by a loose one isn't secured" {
  // Case 2 has nothing ahead of it, so it can't be trusted to stop case 3.
  pieces = [put(crate(2), 20, 0), put(crate(3), 80, 0)]
  expect secured_ids(pieces, [low(2), low(4)]) == []
  load = loaded(pieces)
  runs = straps.runs(load, [low(2), low(4)])
  expect load.pieces.map(it => open_ways(load, runs, [], it.block)) == [[:nose], []]
}

test "cases have to meet on 10 cm to stop each other" {
  expect secured_ids([put(crate(1), 0, 0), put(crate(2), 60, 50)], [low(1), low(3)]) == [1, 2]
  expect secured_ids([put(crate(1), 0, 0), put(crate(2), 60, 51)], [low(1), low(3)]) == [1]
}

test "cases have to meet on 10 cm of height too" {
  for (height, expected) in [(70, 3), (69, 2)] {
    pieces = [put(crate(1, height: height), 0, 0), put(crate(2), 60, 0), put(crate(3), 60, 0, 60)]
    expect secured_ids(pieces, [low(1), low(3), middle(3)]).size == expected
  }
}

fn open_ways_at(y: Int) -> List<Way> {
  piece = put(crate(1), 0, y)
  open_ways(loaded([piece]), [], [], piece.block)
}

test "each side wall stops a case that's within 5 cm of it" {
  expect open_ways_at(5) == [:door, :right]
  expect open_ways_at(6) == [:door, :left, :right]
  expect open_ways_at(178) == [:door, :left, :right]
  expect open_ways_at(179) == [:door, :left]
}

test "a stacked case needs its own strap, and a secured case under it" {
  stack = [put(crate(1), 0, 0), put(crate(2), 0, 0, 60)]
  expect secured_ids(stack, [low(1)]) == [1]
  expect secured_ids(stack, [middle(1)]) == []
  expect secured_ids(stack, [low(1), middle(1)]) == [1, 2]
}

test "a straight strap stops a case from rolling forward, and a bent one doesn't" {
  expect secured_ids([put(crate(1), 300, 0)], [low(10), low(11)]) == [1]
  expect secured_ids([put(crate(1), 0, 0), put(crate(2), 60, 90)], [low(1), low(3)]) == [1]
}

test "a strap stops a case from rolling forward across 5 cm, and not 6" {
  expect secured_ids([put(crate(1), 305, 0)], [low(10), low(11)]) == [1]
  expect secured_ids([put(crate(1), 306, 0)], [low(10), low(11)]) == []
}

test "a strap stops nothing that would pass over it or under it" {
  (ahead, behind) = (middle(10), middle(11))
  for (height, expected) in [(91, 1), (90, 0)] {
    piece = put(crate(1, height: height), 300, 0)
    expect secured_ids([piece], [ahead, low(11)]).size == expected
    expect secured_ids([piece], [low(10), behind]).size == expected
  }

  for (height, expected) in [(89, 2), (90, 1)] {
    stack = [put(crate(1, height: height), 300, 0), put(crate(2), 300, 0, height)]
    expect secured_ids(stack, [low(10), low(11), ahead, behind]).size == expected
  }
}

test "a case stops another across 5 cm, and not 6, on each of its sides" {
  block = put(crate(1), 100, 100).block
  for (gap, stops) in [(0, true), (5, true), (6, false)] {
    sides = [
      (Way.nose, 40 - gap, 100),
      (Way.door, 160 + gap, 100),
      (Way.left, 100, 40 - gap),
      (Way.right, 100, 160 + gap),
    ]
    for (side, x, y) in sides {
      for way in Way.all {
        expect case_stops(put(crate(2), x, y).block, block, way) == (stops and way == side)
      }
    }
  }
}

test "the door doesn't hold anything" {
  expect secured_ids([put(crate(1, length: 610, width: 244), 0, 0)], []) == []
}

test "a secured case has a strap somewhere behind it, and no strap ever frees one" (
  drops: List<Drop>,
  places: List<(NearSlot, Rail)>,
) {
  load = heap(drops)
  runs = straps.runs(load, straps_at(places))
  held = secured(load, runs, [])
  expect held.all(piece => runs.any(run => run.seam >= piece.block.along.to))
  expect secured(load, runs[..runs.size / 2], []).all(piece => held.has(piece))
}
