import json
import ./fixtures { Drop, brace, crate, drafted, heap, ids, low, put }
import ./truck
import ./ways { Way }

fn stack() -> Draft {
  drafted([put(crate(1), 0, 0), put(crate(2), 0, 0, 60), put(crate(3), 500, 0)])
}

fn on_dock(entered: Draft) -> List<Int> { Plan.of(entered).dock().map(case => case.id) }

test "a plan is the same after it's saved and read back" (drops: List<Drop>) {
  load = heap(drops)
  plan = Plan.of(drafted(load.pieces, on_dock: [crate(-1)]))
  expect plan.load == load
  expect Plan.of(json.decode<Draft>(json.encode(plan.to_draft()))) == plan
}

test "removing a case sends what stood on it to the dock" {
  var entered = stack()
  entered.remove(1)
  expect on_dock(entered) == [2]
}

test "a case that's made taller leaves no room for the one on it" {
  var entered = stack()
  entered.update(crate(1, height: 70))
  expect on_dock(entered) == [2]
}

test "a tipped case goes to the dock once it's marked upright" {
  var entered = drafted([put(Case { ..crate(1), tipping: :side }, 0, 0)])
  entered.placements[0].stance.pose = :side
  expect on_dock(entered) == []
  entered.update(crate(1))
  expect on_dock(entered) == [1]
}

test "a shorter truck leaves out the cases and straps that are past its door" {
  straps = [low(14), low(13)]
  plan = Plan.of(Draft { ..stack(), truck: truck.van, straps: straps[..] + straps })
  expect ids(plan.load.pieces) == [1, 2]
  expect plan.straps == [low(13)]
}

test "a plan has one brace on a side, and none on a case that isn't aboard" {
  braces = [brace(3, :left), brace(2, :door), brace(9, :nose), brace(3, :left), brace(3, :nose)]
  var entered = Draft { ..stack(), braces }
  expect Plan.of(entered).braces == [brace(2, :door), brace(3, :nose), brace(3, :left)]

  // Case 2 falls off the stack.
  entered.remove(1)
  expect Plan.of(entered).braces == [brace(3, :nose), brace(3, :left)]
}

test "braces are saved and read back, with a longest brace of 10 to 120 cm" {
  entered = Draft { ..stack(), braces: Way.all.map(side => brace(1, side)), longest_brace: 45 }
  saved = json.encode(Plan.of(entered).to_draft())
  expect json.decode<Draft>(saved) == entered
  for (longest, is_read) in [
    ("9", false), ("10", true), ("120", true), ("121", false), ("45.5", false),
  ] {
    changed = saved.replace(`"longest_brace":45`, `"longest_brace":` + longest)
    expect (json.try_decode<Draft>(changed) is not none) == is_read
  }
}
