import ./block { Span }
import ./fixtures { crate, loaded, put }

fn toppling(pieces: [Piece]) -> List<Int> {
  load = loaded(pieces)
  load.pieces.filter(it => could_topple(load.pieces, it.block)).map(it => it.id()).sorted()
}

test "the edge counts as inside, on each of the four sides" {
  (x, y) = each((1, 0), (-1, 0), (0, 1), (0, -1))
  for (step, expected) in [(30, 0), (31, 1)] {
    middle = put(crate(2), 100 + 15 * x, 100 + 15 * y, 60)
    top = put(crate(3), 100 + step * x, 100 + step * y, 120)
    expect toppling([put(crate(1), 100, 100), middle, top]).size == expected
  }
}

test "half a centimeter past the edge is outside" {
  stack = [put(crate(1), 0, 0), put(crate(2), 0, 15, 60), put(crate(3, width: 61), 0, 30, 120)]
  expect toppling(stack) == [3]
}

test "a case may stand over the gap between two floor cases that carry it" {
  bridge = [put(crate(1), 0, 0), put(crate(2), 0, 80), put(crate(3, width: 140), 0, 0, 60)]
  expect toppling(bridge + [put(crate(4, width: 20), 0, 60, 120)]) == []
}

test "a floor case that's under the middle counts only if it carries the case" {
  stack = List.filled_by(3, at => put(crate(at + 1), 0, 20 * at, 60 * at))
  expect toppling(stack + [put(crate(4, height: 57), 0, 60)]) == [3]
  expect toppling(stack + [put(crate(4, height: 58), 0, 60)]) == []
}

// The slow model follows every path down to the floor.
fn floor_under(pieces: [Piece], block: Block) -> List<Block> {
  if block.up.from == 0 { return [block] }
  pieces.filter(it => block.rests_on(it.block)).flat_map(it => floor_under(pieces, it.block))
}

fn is_between_ends(span: Span, bases: [Span]) -> Bool {
  middle = F64(span.from + span.to) / 2.0
  first = bases.map(it => it.from).min() else panic("every case is carried by the floor")
  last = bases.map(it => it.to).max() else panic("every case is carried by the floor")
  F64(first) <= middle <= F64(last)
}

type Step = Int where -20 <= it <= 20

test "a case could topple just when its middle is outside the rectangle" (
  steps: List<(Step, Step, Bool)>,
) {
  // A tower leans this way and that, from one of two floor cases that are side by side.
  var load = loaded([put(crate(0, height: 20), 200, 60), put(crate(1, height: 20), 200, 120)])
  var (x, y, z) = (200, 120, 0)
  for at, (along, across, goes_along) in steps {
    (next_x, next_y) = if goes_along { (x + along, y) } else { (x + along / 4, y + across) }
    load = loaded(load.pieces + [put(crate(at + 2, height: 20), next_x, next_y, z + 20)]) catch _ {
      continue
    }

    (x, y, z) = (next_x, next_y, z + 20)
  }

  for piece in load.pieces {
    bases = floor_under(load.pieces, piece.block)
    is_inside = is_between_ends(piece.block.along, bases.map(it => it.along))
      and is_between_ends(piece.block.across, bases.map(it => it.across))
    expect could_topple(load.pieces, piece.block) == not is_inside
  }
}
