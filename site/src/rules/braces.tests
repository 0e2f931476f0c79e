import ./fixtures { brace, crate, loaded, low, middle, put }
import ./straps { Strap }

// What a brace on this side of the first piece would bear on.
fn bearing(pieces: [Piece], side: Way, used: [Strap] = []) -> Text {
  load = loaded(pieces)
  Reach { end, length } =
    measured(load, straps.runs(load, used), pieces[0], side, 60).reach() else return "nothing"
  match end {
    :wall(wall) => "{length} to the {wall.name}"
    :strap(run) => "{length} to {run.strap.rail.name} {run.strap.slot}"
    :case(other) => "{length} to case {other.id()}"
  }
}

test "a brace bears on the nose or a side wall, and never on the door" {
  expect Way.all.map(side => bearing([put(crate(1), 540, 30)], side))
    == ["540 to the nose", "nothing", "30 to the left", "154 to the right"]
}

test "a brace bears on the nearest case on each side" {
  around = [(30, 90), (250, 90), (320, 90), (100, 23), (100, 150)]
  pieces = [put(crate(1), 100, 90)]
    + List.filled_by(5, at => put(crate(at + 2), around[at].0, around[at].1))
  expect Way.all.map(side => bearing(pieces, side))
    == ["10 to case 2", "90 to case 3", "7 to case 5", "0 to case 6"]
}

test "a brace passes a case that it doesn't meet on 10 cm each way" {
  (first, far) = (put(crate(1), 0, 0), put(crate(9), 200, 0))
  expect bearing([first, put(crate(2), 70, 50), far], :door) == "10 to case 2"
  expect bearing([first, put(crate(2), 70, 51), far], :door) == "140 to case 9"

  top = put(crate(2), 0, 0, 60)
  expect bearing([top, first, put(crate(3, height: 70), 70, 0)], :door) == "10 to case 3"
  expect bearing([top, first, put(crate(3, height: 69), 70, 0)], :door) == "nothing"
}

test "a brace bears on a strap at its case's height, and one ahead has to be straight" {
  (case, beside) = (put(crate(1), 100, 0), put(crate(2), 20, 120))
  expect bearing([case], :door, used: [middle(6), low(7)]) == "50 to low 7"
  expect bearing([case], :nose, used: [low(1), low(2)]) == "40 to low 2"
  expect bearing([case, beside], :nose, used: [low(2)]) == "100 to the nose"

  // One behind may be led round another case, and then the brace reaches to its line.
  expect bearing([case, put(crate(2), 140, 120)], :door, used: [low(6)]) == "40 to low 6"
}

test "a strap's sideways grip is nothing to bear on" {
  expect bearing([put(crate(1), 0, 30)], :left, used: [low(1)]) == "30 to the left"
}

test "of equally near things, a strap comes first, and then the case that's called first" {
  wide = put(crate(1, width: 200), 0, 0)
  (left, right) = (put(crate(2, length: 80), 90, 0), put(crate(3), 90, 100))
  expect bearing([wide, left, right], :door) == "30 to case 3"
  expect bearing([wide, left, right], :door, used: [low(3)]) == "30 to low 3"
}

test "of equally near straps, the one that's tightened first comes first" {
  (tall, deep) = (put(crate(1, 40, 60, 100), 0, 0), put(crate(2, 60, 60, 100), 0, 60))
  expect bearing([tall, deep], :door, used: [low(2), middle(1)]) == "20 to middle 1"

  // Case 4 can be passed over the low strap. The middle one has to wait for it, and so for case 3.
  late = [put(crate(3, 120, 60, 25), 0, 180), put(crate(4), 0, 180, 25)]
  expect bearing([tall, deep] + late, :door, used: [middle(1), low(2)]) == "20 to low 2"
}

test "a brace is idle if its gap is 0 or more than the longest, or it has nothing to bear on" {
  braces = Way.all.map(side => brace(1, side))
  for (x, longest, lengths) in [(0, 60, []), (1, 10, [1]), (60, 60, [60]), (61, 60, [])] {
    load = loaded([put(crate(1), x, 92)])
    expect struts(load, [], braces, longest).map(it => it.length) == lengths
  }
}

// The lengths of the first piece's braces on this side that aren't idle.
fn working(pieces: [Piece], side: Way, used: [Strap] = []) -> List<Int> {
  load = loaded(pieces)
  struts(load, straps.runs(load, used), [brace(pieces[0].id(), side)], 120).map(it => it.length)
}

test "a brace needs a path that's 10 cm high, on each of its case's sides" {
  // Case 1 is from 60 to 78 cm up, and Case 3 is between it and Case 4.
  (side, x, y) = each((Way.nose, -40, 0), (Way.door, 40, 0), (Way.left, 0, -40), (Way.right, 0, 40))
  for (height, expected) in [(68, 1), (69, 0)] {
    pieces = [
      put(crate(1, 40, 40, 18), 100, 100, 60),
      put(crate(2, 40, 40), 100, 100),
      put(crate(3, 40, 40, height), 100 + x, 100 + y),
      put(crate(4, 40, 40, 100), 100 + 2 * x, 100 + 2 * y),
    ]
    expect working(pieces, side) == List.filled(expected, 40)
  }
}

test "a path has to end on the other case's face, though there's room beside that" {
  // Case 2 covers 9 cm of Case 1's back, and Case 3 is behind them both.
  pieces = [put(crate(1), 0, 60), put(crate(2, 20), 70, 9)]
  expect working(pieces[..] + [put(crate(3), 100, 19)], :door) == [40]
  expect working(pieces[..] + [put(crate(3), 100, 18)], :door) == []
}

test "a brace doesn't turn to an equally near case, if its path to the first is blocked" {
  pieces = [put(crate(1), 0, 60), put(crate(2, 20), 70, 9), put(crate(4), 100, 80)]
  expect working(pieces, :door) == [40]
  expect working(pieces[..] + [put(crate(3), 100, 18)], :door) == []
}

test "a path to a strap has to be at the strap's height" {
  stack = [put(crate(1), 0, 0, 85), put(crate(2, height: 85), 0, 0)]
  used = [middle(4)]
  expect working(stack[..] + [put(crate(3, height: 89), 60, 0)], :door, used: used) == [60]
  expect working(stack[..] + [put(crate(3, height: 90), 60, 0)], :door, used: used) == []
}
