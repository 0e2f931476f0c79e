import ./braces { Brace }
import ./cases { Stance }
import ./fixtures { brace, crate, drafted, high, ids, loaded, low, named, put, rack, sub }
import ./plan { Plan }
import ./straps { Strap }

fn together(pieces: [Piece], used: [Strap] = [], braced: [Brace] = []) -> List<List<Int>> {
  plan = Plan.of(drafted(pieces, straps: used, braces: braced))
  batched(plan.load, plan.runs(), plan.struts()).map(batch => ids(batch.pieces))
}

test "like cases in a row share a call, though another stands between them" {
  dimmer = named("Dimmer", rack(3))
  expect together([put(rack(2), 0, 0), put(dimmer, 0, 80), put(rack(1), 0, 160)]) == [[2, 1], [3]]
  expect together([]) == []
}

test "each row has a call of its own" {
  front = [put(sub(1), 0, 0), put(sub(2), 0, 120)]
  expect together(front[..] + [put(sub(3), 60, 0), put(sub(4), 60, 120)]) == [[1, 2], [3, 4]]
  expect together(front[..] + [put(sub(3), 0, 0, 70), put(sub(4), 0, 120, 70)]) == [[1, 2], [3, 4]]
}

test "any difference but the name's number and capitals keeps two cases apart" {
  other = each(
    Case { ..sub(2), length: 61 },
    Case { ..sub(2), width: 119 },
    Case { ..sub(2), height: 71 },
    Case { ..sub(2), weight: 101 },
    Case { ..sub(2), department: :lights },
    Case { ..sub(2), tipping: :side },
    Case { ..sub(2), stays_on_floor: true },
    Case { ..sub(2), bears_nothing: true },
    named("Sub2", sub(2)),
  )
  expect together([put(sub(1), 0, 0), put(other, 0, 120)]) == [[1], [2]]
  expect together([put(named("Sub", sub(1)), 0, 0), put(named("sub 7", sub(2)), 0, 120)])
    == [[1, 2]]
}

test "cubes aren't in one row if one is tipped, turned, or 1 cm further back" {
  (first, second) = (Case { ..crate(1), tipping: :either }, Case { ..crate(2), tipping: :either })
  (stance, x) = each((Stance { pose: :side }, 0), (Stance { is_turned: true }, 0), (Stance {}, 1))
  expect together([put(first, 0, 0), put(second, x, 60, stance: stance)]) == [[1], [2]]
}

test "a case doesn't go in before what it rests on, and begins a call that others can join" {
  // Case 5 reaches further back than the tops, so it isn't called until Case 2 needs it.
  bases = [put(crate(4, 50), 0, 0), put(crate(5, 100, 130), 0, 60)]
  tops = [put(crate(1), 0, 0, 60), put(crate(2), 0, 60, 60), put(crate(3), 0, 120, 60)]
  expect together(bases[..] + tops) == [[4], [1], [5], [2, 3]]
}

test "a case doesn't go in before one that it would block" {
  // Case 1 is called early, since Case 5 needs Case 4, which bridges to it from Case 3.
  stack = [put(crate(3), 0, 0), put(crate(4, 120), 0, 0, 60), put(crate(5, 40), 0, 0, 120)]
  pieces = stack[..] + [put(crate(1), 60, 0), put(crate(2), 60, 120)]
  expect together(pieces) == [[3], [1, 2], [4], [5]]
  expect together(pieces + [put(crate(6, width: 50), 0, 120)]) == [[3], [1], [4], [5], [6], [2]]
}

test "a shared call is where its first case was, even if that isn't the leftmost" {
  // Case 3 is called as early as it can be, and rests on Case 2.
  pieces = [put(crate(1), 0, 0), put(crate(2), 0, 100), put(crate(3, 40), 0, 100, 60)]
  expect ids(loaded(pieces).pieces) == [2, 3, 1]
  expect together(pieces) == [[1, 2], [3]]
}

test "two cases with a brace between them don't share a call, unless it's idle" {
  pieces = [put(crate(1), 0, 0), put(crate(2), 0, 64), put(crate(3), 0, 124)]
  between = each(brace(1, :right), brace(2, :left))
  expect together(pieces, braced: [between]) == [[1, 3], [2]]
  expect together(pieces, braced: [brace(2, :right), brace(3, :right)]) == [[1, 2, 3]]
}

// Case 4 is 20 cm behind the row, and 100 wide.
fn row_with_a_case_behind(y: Int) -> List<Piece> {
  dimmer = named("Dimmer", rack(3))
  [put(rack(1), 0, 0), put(dimmer, 0, 80), put(rack(2), 0, 160), put(crate(4, width: 100), 80, y)]
}

test "a case doesn't go ahead of one that a brace bears on for being called first" {
  front = [brace(4, :nose)]
  expect together(row_with_a_case_behind(100), braced: front) == [[1], [3], [2], [4]]
  expect together(row_with_a_case_behind(100)) == [[1, 2], [3], [4]]

  // Here it faces Rack 1 and the dimmer, and bears on Rack 1.
  expect together(row_with_a_case_behind(40), braced: front) == [[1, 2], [3], [4]]
}

test "two cases that are equally near a brace can share a call" {
  pieces = [put(sub(1), 0, 0), put(sub(2), 0, 120), put(crate(3), 80, 90)]
  expect together(pieces, braced: [brace(3, :nose)]) == [[1, 2], [3]]
}

test "a case doesn't join a call if a brace's strap would no longer be tightened first" {
  // Both straps cross at 60 cm, and wait for Case 2. Once that's in, the low one needn't wait for
  // the stack on Case 1.
  pieces = [
    put(crate(1), 0, 0),
    put(crate(2), 0, 60),
    put(crate(3, 90), 0, 0, 60),
    put(crate(4), 0, 0, 120),
    put(crate(5, 40, 60, 40), 0, 0, 180),
    put(crate(6, 40, 60, 160), 0, 180),
  ]
  used = [high(1), low(2)]
  expect together(pieces, used) == [[6], [1, 2], [3], [4], [5]]
  expect together(pieces, used, [brace(6, :door)]) == [[6], [1], [3], [4], [5], [2]]
}
