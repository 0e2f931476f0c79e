import ./draft { Draft }
import ./fixtures {
  Drop, Gear, NearSlot, Parked, brace, crate, drafted, heap, ids, loaded, low, middle, mixed_gear,
  put, straps_at, uneven_rows,
}
import ./straps { Rail }
import ./securing

test "full rows need only one strap, wrapped round the last" {
  rows = List.filled_by(8, at => put(crate(at), at / 4 * 60, at % 4 * 60))
  expect enough_for(loaded(rows), 60) == Tackle { straps: [low(3)] }
}

test "a case in the middle of the floor is strapped at both ends" {
  expect enough_for(loaded([put(crate(1), 300, 0)]), 60) == Tackle { straps: [low(10), low(11)] }
}

test "a strap is led from an earlier slot, if the last wouldn't grip a short case" {
  expect enough_for(loaded([put(crate(1, length: 58), 0, 100)]), 60) == Tackle { straps: [low(1)] }
}

test "a short case is braced, if a longer one holds every strap off it" {
  row = [put(crate(1, 62, 120), 0, 0), put(crate(2, length: 58), 0, 124)]
  expect enough_for(loaded(row), 60) == Tackle { straps: [low(2)], braces: [brace(2, :right)] }
}

test "a strap is added just for a brace to bear on" {
  expect enough_for(loaded([put(crate(1), 200, 0)]), 60)
    == Tackle { straps: [low(8), low(6)], braces: [brace(1, :nose)] }
}

test "a placed strap stays for a brace, until a strap that's needed takes that brace over" {
  short = put(crate(1, 40, 120, 100), 0, 124)
  placed = Tackle { straps: [middle(3)], braces: [brace(1, :door), brace(1, :left)] }
  beside = put(crate(2, 90, 120, 100), 0, 0)
  expect enough_for(loaded([short, beside]), 60, placed: placed) == placed

  // This case is too low for the middle rail, so it needs a strap of its own.
  lower = put(crate(2, 60, 120, 60), 0, 0)
  expect enough_for(loaded([short, lower]), 60, placed: placed)
    == Tackle { ..placed, straps: [low(1)] }
}

test "a strap that has taken over from a placed one stays, though the brace could do without both" {
  pieces = [
    put(crate(1, 60, 240, 70), 0, 0), put(crate(2, 40, 240, 120), 60, 0),
    put(crate(3, 60, 240, 70), 120, 0),
  ]
  placed = Tackle { straps: [middle(4)], braces: [brace(2, :door)] }
  expect enough_for(loaded(pieces), 20, placed: placed)
    == Tackle { ..placed, straps: [low(4), low(5)] }
}

test "no strap is added to take over from a brace that holds more than it would" {
  // Case 3 is loose whatever is done, and it's the nearest thing ahead of case 2. So only case 1's
  // brace can stop case 2, and a strap behind case 1 would leave that idle.
  pieces = [
    put(crate(1, 60, 184, 100), 0, 0), put(crate(2, 60, 240, 100), 100, 0),
    put(crate(3, 25, 54, 20), 70, 190),
  ]
  placed = Tackle { straps: [middle(5)], braces: [brace(1, :door), brace(1, :right)] }
  expect enough_for(loaded(pieces), 60, placed: placed) == placed
}

// The checks below go by the plan, as the page does.
fn planned(load: Load, longest_brace: Longest, tackle: Tackle) -> Plan {
  entered = drafted(load.pieces, straps: tackle.straps, braces: tackle.braces)
  Plan.of(Draft { ..entered, longest_brace })
}

fn secured_by(plan: Plan, used: [Strap], braced: [Brace]) -> List<Int> {
  runs = straps.runs(plan.load, used)
  struts = braces.struts(plan.load, runs, braced, plan.longest_brace)
  ids(securing.secured(plan.load, runs, struts))
}

fn check_choice(load: Load, longest: Longest, placed: Tackle) {
  before = planned(load, longest, placed)
  plan = planned(load, longest, enough_for(load, longest, placed: placed))
  every_strap =
    straps.slots(load.truck).flat_map(slot => Rail.all.map(rail => Strap { slot, rail }))
  every_brace = ids(load.pieces).flat_map(id => Way.all.map(side => brace(id, side)))
  most = secured_by(plan, every_strap, every_brace)
  secured = secured_by(plan, plan.straps, plan.braces)
  expect has_all(secured, most)

  // Nothing that was added is spare, and no strap could stand in for a brace that was added.
  held = before.runs().filter(run => not touched(load, before.struts(), run).is_empty())
  for strap in plan.straps.filter(it => not held.any(run => run.strap == it)) {
    expect not has_all(secured_by(plan, plan.straps.filter(it => it != strap), plan.braces), most)
  }

  for added in plan.braces.filter(it => not placed.braces.has(it)) {
    others = plan.braces.filter(it => it != added)
    expect not has_all(secured_by(plan, plan.straps, others), secured)
    expect not has_all(secured_by(plan, every_strap, others), most)
  }

  // A strap that was against a case goes only if it would now be against none.
  for run in held.filter(it => not plan.straps.has(it.strap)) {
    put_back = plan.repacked(load, plan.tackle().plus(Tackle { straps: [run.strap] }))
    expect touched(load, put_back.struts(), run).is_empty()
  }

  // Nothing is left idle, and a second press changes nothing.
  expect plan.struts().size == plan.braces.size
  expect plan.runs().count(run => not touched(load, plan.struts(), run).is_empty())
    == plan.straps.size
  again = enough_for(load, longest, placed: plan.tackle())
  expect planned(load, longest, again) == plan
}

fn has_all(found: [Int], wanted: [Int]) -> Bool { wanted.all(id => found.has(id)) }

test "what's chosen secures as much as all the straps and braces there are, and each is needed" (
  drops: List<Drop>,
  queue: List<Parked>,
  gear: List<Gear>,
  longest: Longest,
) {
  check_choice(each(heap(drops), uneven_rows(queue), mixed_gear(gear)), longest, Tackle {})
}

type Early = Int where 0 <= it <= 7

test "straps and braces are added to those that were placed only as they're needed" (
  drops: List<Drop>,
  queue: List<Parked>,
  gear: List<Gear>,
  longest: Longest,
  places: List<(NearSlot, Rail)>,
  sides: List<(Early, Way)>,
) {
  placed = Tackle { straps: straps_at(places), braces: sides.map(((id, side)) => brace(id, side)) }

  check_choice(each(heap(drops), uneven_rows(queue), mixed_gear(gear)), longest, placed)
}
