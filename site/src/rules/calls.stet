// The loading calls: what the crew chief shouts down the ramp, in order.
import ./batches { Batch }
import ./braces { End, Strut }
import ./cases { Case }
import ./load { Load }
import ./piece { Piece }
import ./plan { Plan }
import ./straps { Run }
import ./words

part proofs/calls

// A strap whose slots would be covered is hooked in early, and then its own call just tightens it.
// A case that has no place yet is called last, so that nobody drives off without noticing it.
pub type Call =
  | load(Batch)
  | hook(Run)
  | strap(Run, is_hooked: Bool)
  | brace(Bracing)
  | no_place(Case)

// A brace, with its two ends in the order that they go in.
pub data Bracing { strut: Strut, first: End, second: End }

pub fn Call.names(self, id: Int) -> Bool {
  match self {
    :load(batch) => batch.names(id)
    :no_place(case) => case.id == id
    :hook(_) | :strap(_, _) | :brace(_) => false
  }
}

spec fn Call.batch(self) -> Batch? {
  if self is :load(it) { it } else { none }
}

pub fn Call.loads(self, piece: Piece) -> Bool { self is :load(batch) and batch.pieces.has(piece) }

pub fn Call.tightens(self, run: Run) -> Bool { self is :strap(it, _) and it == run }

// A wall is there from the start, and a strap once it's tightened.
fn Call.puts_in(self, end: End) -> Bool {
  claim result == match self {
    :load(batch) => end is :case(piece) and batch.pieces.has(piece)
    :strap(run, _) => end == :strap(run)
    :hook(_) | :brace(_) | :no_place(_) => false
  }

  match end {
    :wall(_) => false
    :strap(run) => @tightens(run)
    :case(piece) => @loads(piece)
  }
}

// Whether this calls a brace that has the strut's two ends.
pub fn Call.braces(self, strut: Strut) -> Bool {
  claim result == (self is :brace(it) and words.has_ends(strut, it.first, it.second))

  self is :brace(it)
    and [(it.first, it.second), (it.second, it.first)].has((:case(strut.piece), strut.end))
}

// Each case's call comes after that of anything that it rests on, and anything that it would block.
spec fn is_in_loading_order(calls: [Call]) -> Bool {
  every later in 0..calls.size {
    every earlier in 0..=later {
      if calls[earlier] is :load(first) and calls[later] is :load(second) {
        not first.must_follow(second)
      }
    }
  }
}

// Nobody is told to load a case that a strap has already shut out.
spec fn shuts_nothing_out(calls: [Call]) -> Bool {
  every later in 0..calls.size {
    every earlier in 0..later {
      if calls[earlier] is :strap(run, _) and calls[later] is :load(batch) {
        not batch.is_shut_out_by(run)
      }
    }
  }
}

// A case that reaches past a strap's line goes in before the strap only if that's still waiting
// for one that it would shut out.
spec fn has_no_late_strap(calls: [Call]) -> Bool {
  every later in 0..calls.size {
    every earlier in 0..later {
      if calls[earlier] is :load(batch) and calls[later] is :strap(run, _) {
        not batch.reaches_past(run.seam) or any between in earlier..later {
          calls[between] is :load(awaited) and awaited.is_shut_out_by(run)
        }
      }
    }
  }
}

// Whether the strap is in its slots once this call has been made.
spec fn hooks_in(call: Call, run: Run) -> Bool { call == :hook(run) or call.tightens(run) }

spec fn is_hooked_in_time(calls: [Call], run: Run) -> Bool {
  every at, call in calls {
    if call is :load(batch) and batch.covers_slots(run) {
      any earlier in 0..at { hooks_in(calls[earlier], run) }
    }
  }
}

// A hook comes just before a case that covers its slots, and before its strap is tightened.
spec fn has_no_early_hook(calls: [Call]) -> Bool {
  every at, call in calls {
    if call is :hook(run) {
      (every earlier in 0..at { not hooks_in(calls[earlier], run) })
        and any next in at..calls.size {
          calls[next] is :load(batch)
            and batch.covers_slots(run)
            and every between in at..next { calls[between] is :hook(_) }
        }
    }
  }
}

// Hooks before the same case go by slot, and then from low to high.
spec fn is_hooked_first(a: Run, b: Run) -> Bool {
  a.strap.slot < b.strap.slot
    or (a.strap.slot == b.strap.slot
      and words.height_of(a.strap.rail) <= words.height_of(b.strap.rail))
}

spec fn has_hooks_in_order(calls: [Call]) -> Bool {
  every at in 1..calls.size {
    if calls[at - 1] is :hook(first) and calls[at] is :hook(second) {
      is_hooked_first(first, second)
    }
  }
}

// A strap's own call knows whether it has been hooked in.
spec fn knows_its_hooks(calls: [Call]) -> Bool {
  every call in calls {
    if call is :strap(run, is_hooked) { is_hooked == calls.has(:hook(run)) }
  }
}

// Whether the end is in once this many calls have been made.
spec fn is_in(calls: [Call], made: Int, end: End) -> Bool {
  end is :wall(_) or any at in 0..made { calls[at].puts_in(end) }
}

// Whether this position is just before the end's call, and ahead of any hooks there.
spec fn is_just_before(calls: [Call], at: Size, end: End) -> Bool {
  not is_in(calls, at, end)
    and (at == 0 or calls[at - 1] is not :hook(_))
    and any next in at..calls.size {
      calls[next].puts_in(end)
        and every between in at..next { calls[between] is :brace(_) | :hook(_) }
    }
}

// A brace comes after its first end, and just before its second.
spec fn has_braces_in_their_turn(calls: [Call]) -> Bool {
  every at, call in calls {
    if call is :brace(it) {
      is_in(calls, at, it.first) and is_just_before(calls, at, it.second)
    }
  }
}

// The order is nose, left wall, right wall, and then as called.
spec fn is_in_no_later(calls: [Call], a: End, b: End) -> Bool {
  match (a, b) {
    (:wall(first), :wall(second)) => first == second or first == :nose or second == :right
    (_, :wall(_)) => false
    else => every made in 0..=calls.size {
      if is_in(calls, made, b) { is_in(calls, made, a) }
    }
  }
}

// Braces before the same call go in the order that their first ends have among the other calls.
spec fn has_braces_in_order(calls: [Call], others: [Call]) -> Bool {
  every at in 1..calls.size {
    if calls[at - 1] is :brace(earlier) and calls[at] is :brace(later) {
      is_in_no_later(others, earlier.first, later.first)
    }
  }
}

pub fn loading_calls(plan: Plan) -> List<Call> {
  spec batched = batches.batched(plan.load, plan.runs(), plan.struts())
  spec others = calls_aboard(batched, plan.runs())

  // Every case appears exactly once.
  claim every case in plan.cases { result.count(call => call.names(case.id)) == 1 }

  // It's called to the place that it has in the plan.
  claim every piece in plan.load.pieces { result.any(call => call.loads(piece)) }
  claim is_in_loading_order(result)

  // The cases share their calls just as they're batched.
  claim result.filter_map(call => call.batch()) == batched

  // Every strap that has a clear line is tightened once, and in its turn.
  claim every run in plan.runs() { result.count(call => call.tightens(run)) == 1 }
  claim shuts_nothing_out(result)
  claim has_no_late_strap(result)

  // It's hooked in before any case at its height reaches past its slots.
  claim every run in plan.runs() { is_hooked_in_time(result, run) }
  claim has_no_early_hook(result)
  claim has_hooks_in_order(result)
  claim knows_its_hooks(result)

  // Every brace that isn't idle is called once, after one of its ends is in and before the other.
  claim every strut in plan.struts() { result.count(call => call.braces(strut)) == 1 }
  claim has_braces_in_their_turn(result)
  claim has_braces_in_order(result, others)

  // Braces make no difference to the other calls, apart from which cases share one.
  claim result.filter(call => call is not :brace(_))
    == others + plan.dock().map(case => Call.no_place(case))
  claim if plan.braces.is_empty() {
    result == others + plan.dock().map(case => Call.no_place(case))
  }

  // Nothing else is called, and the cases that have no place come last.
  claim every at, call in result {
    match call {
      :load(batch) => every piece in batch.pieces { plan.load.pieces.has(piece) }
      :hook(run) | :strap(run, _) => plan.runs().has(run)
      :brace(it) => plan.struts().has(it.strut) and call.braces(it.strut)
      :no_place(case) => plan.dock().has(case) and at >= result.size - plan.dock().size
    }
  }

  (runs, struts) = (plan.runs(), plan.struts())
  all = batches.batched(plan.load, runs, struts)
  unbraced = calls_aboard(all, runs)
  prove every piece in plan.load.pieces { unbraced.any(call => call.loads(piece)) }
  prove every strut in struts { has_both_ends(unbraced, strut) } by {
    ends_are_called(plan.load, runs, all, unbraced, strut)
  }

  var calls = with_braces(unbraced, struts)
  prove every run in runs { calls.count(call => call.tightens(run)) == 1 }
  prove if plan.braces.is_empty() { struts.is_empty() }
  calls.extend(plan.dock().map(case => Call.no_place(case)))
  prove every case in plan.cases { calls.count(call => call.names(case.id)) == 1 } by {
    is_aboard_or_on_the_dock(plan, case)
  }

  calls
}

// Whatever blocking is taken to mean, no case meets another on its way in from the door, even one
// that shares its call.
pub proof fn no_case_is_in_the_way(plan: Plan, earlier: Size, later: Size, still_to_go: Size) {
  spec calls = loading_calls(plan)

  require earlier <= later < calls.size

  claim if calls[earlier] is :load(first) and calls[later] is :load(second) {
    every other in first.pieces {
      every piece in second.pieces {
        piece == other or not words.runs_into(piece.block, still_to_go, 0, other.block)
      }
    }
  }

  if calls[earlier] is :load(first) and calls[later] is :load(second) {
    prove not first.must_follow(second)
    prove every other in first.pieces {
      every piece in second.pieces {
        piece == other or not words.runs_into(piece.block, still_to_go, 0, other.block)
      }
    } by {
      passes_by(plan.load, piece, other, still_to_go)
    }
  }
}

// A case that's off the floor stands right on a lid from an earlier call.
pub proof fn nothing_is_called_onto_thin_air(plan: Plan, at: Size, piece: Piece) {
  spec calls = loading_calls(plan)

  require at < calls.size and calls[at].loads(piece) and piece.block.up.from > 0

  claim any under in plan.load.pieces {
    words.stands_on(piece.block, under.block)
      and any earlier in 0..at { calls[earlier].loads(under) }
  }

  prove plan.load.pieces.has(piece)
  prove any under in plan.load.pieces { words.stands_on(piece.block, under.block) }
  prove every under in plan.load.pieces {
    if words.rests_on(piece.block, under.block) {
      any earlier in 0..at { calls[earlier].loads(under) }
    }
  } by {
    comes_after_its_lid(calls, at, piece, under)
  }
}

// Whatever shutting out is taken to mean, no case meets a strap on its way in from the door.
pub proof fn no_strap_is_in_the_way(plan: Plan, earlier: Size, later: Size, still_to_go: Size) {
  spec calls = loading_calls(plan)

  require earlier < later < calls.size

  claim if calls[earlier] is :strap(run, _) and calls[later] is :load(batch) {
    every piece in batch.pieces { not words.runs_into_strap(piece.block, still_to_go, run) }
  }
}

proof fn is_aboard_or_on_the_dock(plan: Plan, case: Case) {
  require plan.cases.has(case)
  claim plan.load.pieces.count(piece => piece.case.id == case.id)
      + plan.dock().count(other => other.id == case.id)
    == 1
}

// Puts each brace in among the other calls. Two with the same ends are one brace.
fn with_braces(others: [Call], struts: [Strut]) -> List<Call> {
  proved require every call in others { call is not :brace(_) }
  proved require every strut in struts { has_both_ends(others, strut) }
  claim only_adds_braces(others, result)
  claim if struts.is_empty() { result == others }
  claim every id: Int {
    result.count(call => call.names(id)) == others.count(call => call.names(id))
  }

  claim every run: Run {
    result.count(call => call.tightens(run)) == others.count(call => call.tightens(run))
  }

  claim every strut in struts { result.count(call => call.braces(strut)) == 1 }
  claim every call in result {
    if call is :brace(it) { struts.has(it.strut) and call.braces(it.strut) }
  }

  claim has_braces_in_their_turn(result)
  claim has_braces_in_order(result, others)

  var calls = List<Call>()
  calls.extend(others)
  waiting = bracings(others, struts)
  for done, bracing in waiting {
    // Each brace that goes in leaves the rules so far as they were.
    invariant only_adds_braces(others, calls)
    invariant has_braces_in_their_turn(calls)
    invariant has_braces_in_order(calls, others)

    invariant every it in waiting { is_in_turn(calls, it) }
    invariant every call in calls {
      if call is :brace(it) { waiting[..done].has(it) }
    }

    invariant every strut: Strut { calls.count(call => call.braces(strut)) <= 1 }
    invariant every it in waiting[..done] { calls.count(call => call.braces(it.strut)) == 1 }

    if calls.any(call => call.braces(bracing.strut)) { continue }
    at = place_before(calls, bracing.second)
    spec before = calls
    calls.insert(at, :brace(bracing))
    proof adds_one_more(others, before, calls, at, bracing)
    prove every it in waiting { is_in_turn(calls, it) } by {
      stays_in_turn(before, calls, at, bracing, it)
    }

    proof comes_in_its_turn(before, calls, at, bracing)
    proof comes_in_order(others, before, calls, at, bracing)
    proof is_called_once(before, calls, at, bracing)
  }

  calls
}

// The struts in the order of their first ends. Ends that share a call go from left to right.
fn bracings(calls: [Call], struts: [Strut]) -> List<Bracing> {
  proved require every strut in struts { has_both_ends(calls, strut) }
  claim every strut in struts {
    any it in result { it.strut == strut }
  }

  claim every it in result {
    struts.has(it.strut) and Call.brace(it).braces(it.strut) and is_in_turn(calls, it)
  }

  claim every later in 0..result.size {
    every earlier in 0..later {
      is_in_no_later(calls, result[earlier].first, result[later].first)
    }
  }

  sorted = struts
    .map(it => in_turn(calls, it))
    .sorted_by(it => (turn(calls, it.first), from_the_left(it.first), from_the_left(it.second)))
  prove every later in 0..sorted.size {
    every earlier in 0..later {
      is_in_no_later(calls, sorted[earlier].first, sorted[later].first)
    }
  } by {
    goes_by_turn(calls, sorted[earlier].first, sorted[later].first)
  }

  sorted
}

fn from_the_left(end: End) -> Int {
  if end is :case(piece) { piece.block.across.from } else { 0 }
}

fn in_turn(calls: [Call], strut: Strut) -> Bracing {
  proved require has_both_ends(calls, strut)
  claim result.strut == strut and Call.brace(result).braces(strut) and is_in_turn(calls, result)

  own = End.case(strut.piece)
  if turn(calls, own) < turn(calls, strut.end) {
    Bracing { strut, first: own, second: strut.end }
  } else {
    Bracing { strut, first: strut.end, second: own }
  }
}

// The position just before the end's call, and ahead of any hooks there.
fn place_before(calls: [Call], end: End) -> Size {
  proved require end is not :wall(_)
  claim result < calls.size
    and is_just_before(calls, result, end)
    and calls[result] is not :brace(_)

  next = turn(calls, end)
  calls[..next].find_last_where(call => call is not :hook(_)).map(at => at + 1) else 0
}

// The position of the call that puts the end in. The walls come before any call.
fn turn(calls: [Call], end: End) -> Int {
  match end {
    :wall(:nose) => -3
    :wall(:left) => -2
    :wall(_) => -1
    else =>
      calls.find_where(call => call.puts_in(end)) else panic("both ends of a brace are called")
  }
}

// The batches in their order, with each strap put in among them.
fn calls_aboard(all: [Batch], runs: [Run]) -> List<Call> {
  proved require runs.all_distinct(it => it)
  proved require batches.is_loadable(all)
  claim every id: Int {
    result.count(call => call.names(id)) == all.count(batch => batch.names(id))
  }

  claim every batch in all { result.has(:load(batch)) }
  claim result.filter_map(call => call.batch()) == all
  claim is_in_loading_order(result)
  claim every run: Run {
    result.count(call => call.tightens(run)) == runs.count(it => it == run)
  }

  claim shuts_nothing_out(result)
  claim has_no_late_strap(result)
  claim every run in runs { is_hooked_in_time(result, run) }
  claim has_no_early_hook(result)
  claim has_hooks_in_order(result)
  claim knows_its_hooks(result)
  claim every call in result {
    match call {
      :load(batch) => all.has(batch)
      :hook(run) | :strap(run, _) => runs.has(run)
      :brace(_) | :no_place(_) => false
    }
  }

  leaders = batches.leaders(all)
  prove leaders.size == all.size and every at, batch in all { leaders[at] == batch.leftmost() }
  strappings = runs.map(run => (loaded_before(run, leaders), run))
  hookings = hooks_needed(runs, leaders)

  // A strap is among the hookings just when it needs a hook call.
  prove every run in runs {
    if hooked_before(run, leaders) is some(due) { hookings.has((due, run)) }
  }

  prove every run in runs {
    (any it in hookings { it.1 == run }) == (hooked_before(run, leaders) is not none)
  }

  // Each strap is due at just one point.
  prove every run: Run {
    every loaded: Int {
      strappings.count(it => it == (loaded, run))
        == if loaded_before(run, leaders) == loaded { runs.count(it => it == run) } else { 0 }
    }
  }

  var calls = straps_due(strappings, hookings, 0)

  // Where each batch so far is among the calls.
  spec var places: [Int] = []
  for at, batch in all {
    invariant every id: Int {
      calls.count(call => call.names(id)) == all[..at].count(it => it.names(id))
    }

    invariant every call in calls {
      if call is :load(done) { all[..at].has(done) }
    }

    invariant calls.filter_map(call => call.batch()) == all[..at]
    invariant is_in_loading_order(calls)
    invariant every run: Run {
      calls.count(call => call.tightens(run))
        == if loaded_before(run, leaders) <= at { runs.count(it => it == run) } else { 0 }
    }

    invariant every call in calls {
      if call is :strap(run, _) { runs.has(run) and loaded_before(run, leaders) <= at }
    }

    // A strap goes in just when it's due, so it's neither too early nor too late.
    invariant shuts_nothing_out(calls)
    invariant has_no_late_strap(calls)
    invariant places.size == at and every i in 0..at {
      0 <= places[i] < calls.size and calls[places[i]] == :load(all[i])
    }

    invariant every j in 0..at {
      every i in 0..j { places[i] < places[j] }
    }

    invariant every place, call in calls {
      if call is :load(_) { places.has(place) }
    }

    invariant every call in calls { call is not :brace(_) | :no_place(_) }
    invariant every run: Run {
      calls.has(:hook(run))
        == (runs.has(run) and hooked_before(run, leaders) is some(due) and due < at)
    }

    invariant every call in calls {
      if call is :strap(run, is_hooked) { is_hooked == (hooked_before(run, leaders) is not none) }
    }

    invariant every run in runs { is_hooked_in_time(calls, run) }
    invariant has_no_early_hook(calls)
    invariant has_hooks_in_order(calls) and calls.last() is not some(:hook(_))

    // A hook that's due is its strap's first call.
    prove every run: Run {
      if hookings.has((at, run)) {
        batch.covers_slots(run) and every call in calls { not hooks_in(call, run) }
      }
    }

    prove every run in runs {
      if loaded_before(run, leaders) <= at { calls.count(call => call.tightens(run)) > 0 }
    }

    prove every run in runs {
      if loaded_before(run, leaders) <= at {
        any call in calls { hooks_in(call, run) }
      }
    }

    calls.extend(hooks_due(hookings, at))
    prove every run in runs {
      if batch.covers_slots(run) and at < loaded_before(run, leaders) { calls.has(:hook(run)) }
    }

    prove every run in runs {
      if batch.covers_slots(run) {
        any call in calls { hooks_in(call, run) }
      }
    }

    spec places = places + [calls.size]
    calls.push(:load(batch))
    prove has_no_early_hook(calls)

    // A strap that's due now has waited behind a long batch only for one that it would shut out.
    prove every run: Run {
      if loaded_before(run, leaders) == at + 1 { has_waited_rightly(calls, run) }
    } by {
      waits_rightly(all, calls, places, run)
    }

    spec before = calls
    tightenings = straps_due(strappings, hookings, at + 1)
    prove every call in tightenings {
      call is :strap(run, _) and loaded_before(run, leaders) == at + 1 and runs.has(run)
    }

    calls.extend(tightenings)
    proof tightens_in_turn(before, tightenings, calls)
  }

  calls
}

// Each strap that needs a hook call, with how many pieces go in before that.
fn hooks_needed(runs: [Run], pieces: [Piece]) -> List<(Size, Run)> {
  claim every it: (Size, Run) {
    result.has(it) == (runs.has(it.1) and hooked_before(it.1, pieces) == it.0)
  }

  claim if runs.all_distinct(it => it) { result.all_distinct(it => it) }
  claim every later in 0..result.size {
    every earlier in 0..later { is_hooked_first(result[earlier].1, result[later].1) }
  }

  runs
    .filter_map(run => (try hooked_before(run, pieces), run))
    .sorted_by(((_, run)) => (run.strap.slot, run.strap.rail.height))
}

fn hooks_due(hookings: [(Size, Run)], loaded: Size) -> List<Call> {
  claim every call in result { call is :hook(_) }
  claim every id: Int { result.count(call => call.names(id)) == 0 }
  claim result.filter_map(call => call.batch()).is_empty()
  claim every run: Run { result.count(call => call.tightens(run)) == 0 }
  claim every run: Run { result.has(:hook(run)) == hookings.has((loaded, run)) }
  claim if hookings.all_distinct(it => it) { result.all_distinct(it => it) }
  claim if every later in 0..hookings.size {
    every earlier in 0..later { is_hooked_first(hookings[earlier].1, hookings[later].1) }
  } {
    has_hooks_in_order(result)
  }

  hookings.filter(((due, _)) => due == loaded).map(((_, run)) => Call.hook(run))
}

fn straps_due(strappings: [(Size, Run)], hookings: [(Size, Run)], loaded: Int) -> List<Call> {
  claim every id: Int { result.count(call => call.names(id)) == 0 }
  claim result.filter_map(call => call.batch()).is_empty()
  claim every call in result {
    call is :strap(run, is_hooked) and is_hooked == any it in hookings { it.1 == run }
  }

  claim every run: Run {
    result.count(call => call.tightens(run)) == strappings.count(it => it == (loaded, run))
  }

  strappings
    .filter(((due, _)) => due == loaded)
    .map(((_, run)) => Call.strap(run, is_hooked: hookings.any(it => it.1 == run)))
}

// How many pieces go in before a strap does. It waits for all those that it would shut out, and
// then for the rest of their row.
pub fn loaded_before(run: Run, pieces: [Piece]) -> Size {
  claim result <= pieces.size
  claim every at in result..pieces.size { not words.shuts_out(run, pieces[at].block) }

  // It waits for a piece that reaches past its line only if one that it would shut out comes later.
  claim every at in 0..result {
    pieces[at].block.along.to <= run.seam
      or any later in at..result { words.shuts_out(run, pieces[later].block) }
  }

  claim if result < pieces.size { pieces[result].block.along.to > run.seam }

  last_shut_out = pieces.find_last_where(piece => {
    piece.block.along.to <= run.seam and piece.block.up.from < run.strap.rail.height
  })

  var count: Size = last_shut_out.map(at => at + 1) else 0
  while count < pieces.size and pieces[count].block.along.to <= run.seam { count += 1 }
  count
}

// How many pieces go in before a strap is hooked in. Returns none if its slots are still clear when
// its own call comes.
fn hooked_before(run: Run, pieces: [Piece]) -> Size? {
  claim if result is some(at) {
    at < loaded_before(run, pieces) and words.covers_slots(run, pieces[at].block)
  }

  claim every at in 0..(result else loaded_before(run, pieces)) {
    not words.covers_slots(run, pieces[at].block)
  }

  pieces[..loaded_before(run, pieces)].find_where(piece => {
    piece.block.up.surrounds(run.strap.rail.height) and piece.block.along.to > run.anchor
  })
}
