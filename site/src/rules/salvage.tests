import ./cases { Case }
import ./draft { Draft }
import ./fixtures { crate, drafted, dropped_in, ids, loaded, put }
import ./plan { Plan }

test "what's salvaged keeps the lower of two that collide, and whatever still has a lid" {
  pieces = [
    put(crate(1), 0, 0, 60),
    put(crate(2, height: 100), 30, 0),
    put(crate(3), 200, 0, 60),
    put(crate(4), 200, 0),
    put(crate(5), 230, 0),
  ]
  expect ids(salvaged(truck.box_truck, pieces).pieces) == [2, 4, 3]
}

// How high each case stands, in the order of their ids. One that's on the dock has no height.
fn heights(entered: Draft) -> List<Int?> {
  plan = Plan.of(entered)
  plan.cases.map(case => plan.load.find(case.id)?.block.up.from)
}

test "a stack comes down with a base that's lowered by 1 or 2 cm, and goes to the dock at 3" {
  var entered = drafted([put(crate(1), 0, 0), put(crate(2), 0, 0, 60), put(crate(3), 0, 0, 120)])
  for height in [59, 58] {
    entered.update(crate(1, height: height))
    expect heights(entered) == [0, height, height + 60]
  }

  entered.update(crate(1, height: 57))
  expect heights(entered) == [0, none, none]
}

test "a case across two lids stands on the higher, and comes down when that one goes" {
  var entered =
    drafted([put(crate(1), 0, 0), put(crate(2, height: 58), 0, 60), put(crate(3), 0, 50, 60)])
  expect heights(entered) == [0, 0, 60]
  entered.remove(1)
  expect heights(entered) == [0, 58]
}

test "a case that's carried down stops at any higher lid, and has to have enough under it there" {
  // Case 2 comes down 2 cm, and a sixth of Case 3 is over Case 4.
  stacked = [put(crate(1, height: 58), 0, 0), put(crate(2), 0, 0, 60), put(crate(3), 0, 10, 122)]
  for height in 117..=122 {
    expected: Int? = if height <= 120 { max(height, 118) } else { none }
    beside = put(crate(4, height: height), 0, 60)
    expect heights(drafted(stacked[..] + [beside])) == [0, 58, expected, 0]
  }
}

type Shortfall = Int where 0 <= it <= 2
type Place = Int where 0 <= it <= 4

// Stacks cases whose lids aren't quite level, and leaves each up to 2 cm above the highest. Nothing
// may go on the lower one that's beside them.
fn hanging(cases: [(Place, Shortfall, Shortfall)]) -> Load {
  var load = loaded([put(Case { ..crate(-1, height: 37), bears_nothing: true }, 0, 120)])
  for id, (place, shortfall, gap) in cases {
    case = crate(id, height: 40 - shortfall)
    load = dropped_in(load, case, 0, [0, 60, 10, 30, 70][place], gap: gap) catch _ { continue }
  }

  load
}

// Gravity, done slowly. Each case sinks a centimeter at a time, until the floor or a lid stops it.
fn sunk(pieces: [Piece]) -> List<Piece> {
  for at, piece in pieces {
    lower = piece.moved_to(Corner { ..piece.corner(), z: piece.corner().z - 1 })
    if lower.corner().z >= 0 and pieces.count(it => it.block.collides_with(lower.block)) == 1 {
      return sunk(pieces[..at] + [lower] + pieces[at + 1..])
    }
  }

  pieces
}

test "cases that were left in the air end up where gravity puts them, if they can stand there" (
  cases: List<(Place, Shortfall, Shortfall)>,
) {
  pieces = hanging(cases).pieces
  plan = Plan.of(drafted(pieces))
  fallen = loaded(sunk(pieces)) catch _ {
    expect plan.dock() != []
    return
  }

  expect plan.load == fallen
}
