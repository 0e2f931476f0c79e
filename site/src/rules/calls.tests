import ./block { Block }
import ./braces { Brace, End }
import ./draft { Draft }
import ./fixtures {
  Drop, NearSlot, brace, crate, drafted, dropped_in, heap, high, ids, loaded, low, middle, named,
  put, rack, straps_at,
}
import ./gaps
import ./straps { Rail, Strap }
import ./ways { Way }

fn called(
  pieces: [Piece],
  used: [Strap],
  on_dock: [Case] = [],
  braces: [Brace] = [],
) -> List<Text> {
  loading_calls(Plan.of(drafted(pieces, on_dock: on_dock, straps: used, braces: braces)))
    .map(call => match call {
      :load(batch) => batch.pieces.map(piece => "{piece.id()}").join("+")
      :hook(run) => "hook {run.strap.rail.name} {run.strap.slot}"
      :strap(run, _) => "{run.strap.rail.name} {run.strap.slot}"
      :brace(it) => "brace {it.strut.length}"
      :no_place(case) => "dock {case.id}"
    })
}

test "each row is strapped before the next goes in, and the dock is called last" {
  pieces = [put(crate(1), 60, 0), put(crate(2), 0, 0, 60), put(crate(3), 0, 0)]
  used = [
    low(3),
    middle(1),
    low(1),
  ]
  expect called(pieces, used, on_dock: [crate(4)]) == [
    "hook low 1", "3", "hook middle 1", "2", "low 1", "middle 1", "hook low 3", "1", "low 3",
    "dock 4",
  ]
}

test "a strap ahead of a case goes in before it" {
  expect called([put(crate(1), 300, 0)], [low(10)]) == ["low 10", "1"]
}

test "a strap between two rows doesn't wait for what bridges them" {
  pieces = [
    put(crate(1), 0, 0),
    put(crate(2), 60, 0),
    put(crate(3, length: 120), 0, 0, 60),
    put(crate(4), 0, 0, 120),
  ]
  expect called(pieces, [low(1)]) == ["hook low 1", "1", "low 1", "2", "3", "4"]
}

test "a strap waits for a case that it would shut out, though it doesn't touch it" {
  // Case 3 is lower than the strap, and stands on case 2, which reaches past the strap's line.
  pieces = [
    put(crate(1, length: 55, height: 100), 0, 0),
    put(crate(2, length: 120, height: 20), 0, 100),
    put(crate(3), 0, 100, 20),
  ]
  expect called(pieces, [middle(2)]) == ["1", "2", "3", "middle 2"]
}

test "hooks before the same case go by slot, and then from low to high" {
  used = [low(2), high(1), middle(2), low(1)]
  expect called([put(crate(1, 80, 60, 160), 0, 0)], used)[..5]
    == ["hook low 1", "hook high 1", "hook low 2", "hook middle 2", "1"]
}

test "a strap is hooked in before a case behind its line, if that has to go in first" {
  // The strap waits for Case 5. That's on Case 4, which bridges to Case 3, which would block
  // Case 2.
  pieces = [
    put(crate(1, height: 30), 0, 0),
    put(crate(2, 20, 60, 100), 60, 60),
    put(crate(3, 60, 120, 30), 80, 0),
    put(crate(4, 120, 60, 20), 0, 0, 30),
    put(crate(5), 0, 0, 50),
  ]
  expect called(pieces, [middle(2)]) == ["1", "hook middle 2", "2", "3", "4", "5", "middle 2"]
}

test "a fouled strap isn't called" {
  used = [low(1), low(2)]
  expect called([put(crate(1, length: 160), 0, 0)], used) == ["hook low 2", "1", "low 2"]
}

test "braces before one call go by their other ends: the nose, the walls, and then as called" {
  all_round = Way.all.map(side => brace(1, side))
  expect called([put(crate(1, 60, 200, 100), 7, 30)], [middle(3)], braces: all_round)
    == ["brace 7", "brace 30", "brace 14", "1", "brace 23", "middle 3"]

  // Case 1 is called last, since it reaches furthest back.
  pieces = [put(crate(1, 60, 200), 70, 20), put(crate(2, 50), 0, 20), put(crate(3, 40), 0, 100)]
  expect called(pieces, [], braces: [brace(1, :right), brace(2, :door), brace(3, :door)])
    == ["3", "2", "brace 24", "brace 30", "brace 20", "1"]
}

test "a strap doesn't wait behind a long case, once a shared call has brought its last case in" {
  stack = [put(crate(3, 90), 0, 0, 60), put(crate(4, 40), 0, 0, 120)]
  expect called(stack[..] + [put(crate(1), 0, 0), put(named("Other", crate(2)), 0, 60)], [low(2)])
    == ["1", "3", "4", "2", "low 2"]
  expect called(stack[..] + [put(crate(1), 0, 0), put(crate(2), 0, 60)], [low(2)])
    == ["1+2", "low 2", "3", "4"]
}

test "a brace waits for whichever of its ends is later once the calls are shared" {
  dimmer = named("Dimmer", rack(3))
  pieces = [put(rack(1), 0, 0), put(dimmer, 0, 80), put(rack(2), 0, 163)]
  expect called(pieces, [], braces: [brace(2, :left), brace(2, :right)])
    == ["brace 1", "1+2", "brace 3", "3"]
}

test "braces whose ends share a call go from left to right" {
  // Case 2 is on the left, and Case 3 is behind them both.
  row = [put(crate(2), 30, 0), put(crate(1), 30, 60)]
  plan = Plan.of(drafted(row[..] + [put(crate(3, width: 120), 100, 0)], braces: [
    brace(1, :nose), brace(2, :nose), brace(1, :door), brace(2, :door),
  ]))
  expect loading_calls(plan).map(call => if call is :brace(it) { it.strut.piece.id() } else { 0 })
    == [2, 1, 0, 2, 1, 0]
}

test "a brace bears on the first of the nearest things to be called" (
  drops: List<Drop>,
  places: List<(NearSlot, Rail)>,
) {
  used = straps_at(places)
  unbraced = Plan.of(drafted(heap(drops).pieces, straps: used))
  for piece in unbraced.load.pieces {
    for side in Way.all {
      measured = braces.measured(unbraced.load, unbraced.runs(), piece, side, 120)
      reach = measured.reach() else continue

      // It's only a brace that isn't idle that keeps its end from being overtaken.
      plan = Plan.of(Draft {
        ..unbraced.to_draft(),
        braces: [brace(piece.id(), side)],
        longest_brace: 120,
      })

      calls = if measured is :holds(_) { loading_calls(plan) } else { one_by_one(plan) }
      rivals = calls
        .map(call => ends_at(call, piece.block, side, reach.length))
        .filter(ends => not ends.is_empty())
      first =
        rivals.first_where(ends => ends[0] is :strap(_)) else (rivals.first() else [End.wall(side)])
      expect first.has(reach.end)
    }
  }
}

fn one_by_one(plan: Plan) -> List<Call> {
  strap_calls.with_straps(plan.load.pieces.map(Batch.of), plan.runs())
}

// What the call puts in that a brace of this length could bear on, from this side of the block.
fn ends_at(call: Call, block: Block, side: Way, length: Int) -> List<End> {
  if call is :load(batch) {
    return batch.pieces
      .filter(other => gaps.faces(other.block, block, side))
      .filter(other => gaps.gap_to_case(other.block, block, side) == length)
      .map(other => End.case(other))
  }

  if call is :strap(run, _) and block.up.surrounds(run.strap.rail.height) {
    is_behind = side == :door and run.seam == block.along.to + length
    is_ahead = side == :nose and run.seam == block.along.from - length
    if is_behind or (is_ahead and run.seam == run.anchor) { return [:strap(run)] }
  }

  []
}

test "a strap is called once, after every case that it presses on" (
  drops: List<Drop>,
  slot: NearSlot,
  rail: Rail,
) {
  plan = Plan.of(drafted(heap(drops).pieces, straps: [Strap { slot, rail }]))
  calls = loading_calls(plan)
  for run in plan.runs() {
    expect calls.count(call => call.tightens(run)) == 1
    at = calls.find_where(call => call.tightens(run)) else panic("it was just counted")
    expect not calls[at..].any(call => {
      call is :load(batch) and batch.pieces.any(piece => run.presses_on(piece.block))
    })
  }
}

table Kind | label: Str | size: (Int, Int, Int) {
  sub      | "Sub"      | (60, 50, 60)
  top      | "Top"      | (60, 50, 60)
  tall     | "Tall"     | (40, 56, 160)
  plank    | "Plank"    | (90, 50, 60)
  wide     | "Wide"     | (40, 110, 60)
}

type Place = Int where 0 <= it <= 3
data Item { kind: Kind, row: Place, lane: Place, is_braced: (Bool, Bool, Bool, Bool) }

// There are few kinds of case and few places, so that like cases often stand in one row, on
// different things, and equally near a brace.
fn crowded(items: [Item], used: [Strap]) -> Plan {
  var load = loaded([]), braced = List<Brace>()
  for id, item in items {
    (length, width, height) = item.kind.size
    case = named("{item.kind.label} {id}", crate(id, length, width, height))
    load = dropped_in(load, case, [0, 0, 60, 130][item.row], item.lane * 60) catch _ { continue }
    (nose, door, left, right) = item.is_braced
    for at, side in Way.all {
      if [nose, door, left, right][at] { braced.push(brace(id, side)) }
    }
  }

  Plan.of(drafted(load.pieces, straps: used, braces: braced))
}

// README.md's rule, done slowly. A case tries each earlier call in turn, and stays in the first
// where the whole load still keeps the other rules.
fn slowly_shared(plan: Plan) -> List<List<Piece>> {
  var found = List<List<Piece>>()
  for next, piece in plan.load.pieces {
    rest = plan.load.pieces[next + 1..].map(it => List.filled(1, it))
    place = List.filled_by(found.size, at => at).first_where(at => {
      var tried = copy found
      tried[at].push(piece)
      could_share(found[at][0], piece) and keeps_every_rule(plan, tried + rest)
    })

    if place is some(at) { found[at].push(piece) } else { found.push([piece]) }
  }

  found.map(together => together.sorted_by(piece => piece.corner().y))
}

// Cases of one kind differ only in their numbers, and none is tipped or turned.
fn could_share(a: Piece, b: Piece) -> Bool {
  (a.case.name.cut(' ').0, a.corner().x, a.corner().z)
    == (b.case.name.cut(' ').0, b.corner().x, b.corner().z)
}

fn keeps_every_rule(plan: Plan, order: [List<Piece>]) -> Bool {
  for at, together in order {
    for later in order[at..].flat_map(it => it) {
      if together.any(it => it.block.rests_on(later.block) or it.block.blocks(later.block)) {
        return false
      }
    }
  }

  calls = strap_calls.with_straps(order.flat_map(it => it).map(Batch.of), plan.runs())
  plan.struts().all(strut => {
    rivals = calls.flat_map(call => ends_at(call, strut.piece.block, strut.side, strut.length))
    match strut.end {
      :wall(_) => true
      :strap(_) => rivals.first_where(it => it is :strap(_)) == strut.end
      :case(end) => not order.any(it => it.has(end) and it.has(strut.piece))
        and order.first_where(it => it.any(piece => rivals.has(:case(piece))))?.has(end) == true
    }
  })
}

test "the cases that share each call are those that a slow model finds" (
  items: List<Item>,
  more: List<Item>,
  places: List<(NearSlot, Rail)>,
) {
  plan = crowded(items + more, straps_at(places))
  shared =
    loading_calls(plan).filter_map(call => if call is :load(it) { ids(it.pieces) } else { none })
  expect shared == slowly_shared(plan).map(together => ids(together))
}
