import json
import ./fixtures { Drop, brace, crate, drafted, dropped_in, heap, ids, loaded, low, put }
import ./piece { Corner }
import ./truck
import ./ways { Way }

fn stack() -> Draft {
  drafted([put(crate(1), 0, 0), put(crate(2), 0, 0, 60), put(crate(3), 500, 0)])
}

fn on_dock(entered: Draft) -> List<Int> { Plan.of(entered).dock().map(case => case.id) }

test "a plan is the same after it's saved and read back" (drops: List<Drop>) {
  load = heap(drops)
  plan = Plan.of(drafted(load.pieces, on_dock: [crate(-1)]))
  expect plan.load == load
  expect Plan.of(json.decode<Draft>(json.encode(plan.to_draft()))) == plan
}

test "removing a case sends what stood on it to the dock" {
  var entered = stack()
  entered.remove(1)
  expect on_dock(entered) == [2]
}

test "a case that's made taller leaves no room for the one on it" {
  var entered = stack()
  entered.update(crate(1, height: 70))
  expect on_dock(entered) == [2]
}

// How high each case stands, in the order of their ids. One that's on the dock has no height.
fn heights(entered: Draft) -> List<Int?> {
  plan = Plan.of(entered)
  plan.cases.map(case => plan.load.find(case.id)?.block.up.from)
}

test "a stack comes down with a base that's lowered by 1 or 2 cm, and goes to the dock at 3" {
  var entered = drafted([put(crate(1), 0, 0), put(crate(2), 0, 0, 60), put(crate(3), 0, 0, 120)])
  for height in [59, 58] {
    entered.update(crate(1, height: height))
    expect heights(entered) == [0, height, height + 60]
  }

  entered.update(crate(1, height: 57))
  expect heights(entered) == [0, none, none]
}

test "a case across two lids stands on the higher, and comes down when that one goes" {
  var entered =
    drafted([put(crate(1), 0, 0), put(crate(2, height: 58), 0, 60), put(crate(3), 0, 50, 60)])
  expect heights(entered) == [0, 0, 60]
  entered.remove(1)
  expect heights(entered) == [0, 58]
}

test "a case that's carried down stops at any higher lid, and has to have enough under it there" {
  // Case 2 comes down 2 cm, and a sixth of Case 3 is over Case 4.
  stacked = [put(crate(1, height: 58), 0, 0), put(crate(2), 0, 0, 60), put(crate(3), 0, 10, 122)]
  for height in 117..=122 {
    expected: Int? = if height <= 120 { max(height, 118) } else { none }
    beside = put(crate(4, height: height), 0, 60)
    expect heights(drafted(stacked[..] + [beside])) == [0, 58, expected, 0]
  }
}

type Shortfall = Int where 0 <= it <= 2
type Place = Int where 0 <= it <= 4

// Stacks cases whose lids aren't quite level, and leaves each up to 2 cm above the highest. Nothing
// may go on the lower one that's beside them.
fn hanging(cases: [(Place, Shortfall, Shortfall)]) -> Load {
  var load = loaded([put(Case { ..crate(-1, height: 37), bears_nothing: true }, 0, 120)])
  for id, (place, shortfall, gap) in cases {
    case = crate(id, height: 40 - shortfall)
    load = dropped_in(load, case, 0, [0, 60, 10, 30, 70][place], gap: gap) catch _ { continue }
  }

  load
}

// Gravity, done slowly. Each case sinks a centimeter at a time, until the floor or a lid stops it.
fn sunk(pieces: [Piece]) -> List<Piece> {
  for at, piece in pieces {
    lower = piece.moved_to(Corner { ..piece.corner(), z: piece.corner().z - 1 })
    if lower.corner().z >= 0 and pieces.count(it => it.block.collides_with(lower.block)) == 1 {
      return sunk(pieces[..at] + [lower] + pieces[at + 1..])
    }
  }

  pieces
}

test "cases that were left in the air end up where gravity puts them, if they can stand there" (
  cases: List<(Place, Shortfall, Shortfall)>,
) {
  pieces = hanging(cases).pieces
  plan = Plan.of(drafted(pieces))
  fallen = loaded(sunk(pieces)) catch _ {
    expect plan.dock() != []
    return
  }

  expect plan.load == fallen
}

test "a tipped case goes to the dock once it's marked upright" {
  var entered = drafted([put(Case { ..crate(1), tipping: :side }, 0, 0)])
  entered.placements[0].stance.pose = :side
  expect on_dock(entered) == []
  entered.update(crate(1))
  expect on_dock(entered) == [1]
}

test "a shorter truck leaves out the cases and straps that are past its door" {
  straps = [low(14), low(13)]
  plan = Plan.of(Draft { ..stack(), truck: truck.van, straps: straps[..] + straps })
  expect ids(plan.load.pieces) == [1, 2]
  expect plan.straps == [low(13)]
}

test "a plan has one brace on a side, and none on a case that isn't aboard" {
  braces = [brace(3, :left), brace(2, :door), brace(9, :nose), brace(3, :left), brace(3, :nose)]
  var entered = Draft { ..stack(), braces }
  expect Plan.of(entered).braces == [brace(2, :door), brace(3, :nose), brace(3, :left)]

  // Case 2 falls off the stack.
  entered.remove(1)
  expect Plan.of(entered).braces == [brace(3, :nose), brace(3, :left)]
}

test "braces are saved and read back, with a longest brace of 10 to 120 cm" {
  entered = Draft { ..stack(), braces: Way.all.map(side => brace(1, side)), longest_brace: 45 }
  saved = json.encode(Plan.of(entered).to_draft())
  expect json.decode<Draft>(saved) == entered
  for (longest, is_read) in [
    ("9", false), ("10", true), ("120", true), ("121", false), ("45.5", false),
  ] {
    changed = saved.replace(`"longest_brace":45`, `"longest_brace":` + longest)
    expect (json.try_decode<Draft>(changed) is not none) == is_read
  }
}
