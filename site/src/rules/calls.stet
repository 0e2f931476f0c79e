// The loading calls: what the crew chief shouts down the ramp, in order.
import ./cases { Case }
import ./load { Load }
import ./piece { Piece }
import ./plan { Plan }
import ./straps { Run }
import ./words

// A case that has no place yet is called last, so that nobody drives off without noticing it.
pub type Call = load(Piece) | strap(Run) | no_place(Case)

pub fn Call.names(self, id: Int) -> Bool {
  match self {
    :load(piece) => piece.case.id == id
    :no_place(case) => case.id == id
    :strap(_) => false
  }
}

// Each case comes after anything that it rests on, and anything that it would block.
spec fn is_in_loading_order(calls: [Call]) -> Bool {
  every later in 0..calls.size {
    every earlier in 0..later {
      if calls[earlier] is :load(first) and calls[later] is :load(second) {
        not first.block.rests_on(second.block) and not first.block.blocks(second.block)
      }
    }
  }
}

// Nobody is told to load a case that a strap has already shut out.
spec fn shuts_nothing_out(calls: [Call]) -> Bool {
  every later in 0..calls.size {
    every earlier in 0..later {
      if calls[earlier] is :strap(run) and calls[later] is :load(piece) {
        not words.shuts_out(run, piece.block)
      }
    }
  }
}

// A case that reaches past a strap's line goes in before the strap only if that's still waiting
// for one that it would shut out.
spec fn has_no_late_strap(calls: [Call]) -> Bool {
  every later in 0..calls.size {
    every earlier in 0..later {
      if calls[earlier] is :load(piece) and calls[later] is :strap(run) {
        piece.block.along.to <= run.seam or any between in earlier..later {
          calls[between] is :load(awaited) and words.shuts_out(run, awaited.block)
        }
      }
    }
  }
}

// Whether the strap is in its slots once this call has been made.
spec fn hooks_in(call: Call, run: Run) -> Bool { call == :strap(run) }

spec fn is_hooked_in_time(calls: [Call], run: Run) -> Bool {
  every at, call in calls {
    if call is :load(piece) and words.covers_slots(run, piece.block) {
      any earlier in 0..at { hooks_in(calls[earlier], run) }
    }
  }
}

pub fn loading_calls(plan: Plan) -> List<Call> {
  // Every case appears exactly once.
  claim every case in plan.cases { result.count(call => call.names(case.id)) == 1 }

  // It's called to the place that it has in the plan.
  claim every piece in plan.load.pieces { result.has(:load(piece)) }
  claim is_in_loading_order(result)

  // Every strap that could secure a case is called once, and in its turn.
  claim every run in plan.runs() { result.count(call => call == :strap(run)) == 1 }
  claim shuts_nothing_out(result)
  claim has_no_late_strap(result)

  // It's hooked in before any case at its height reaches past its slots.
  claim every run in plan.runs() { is_hooked_in_time(result, run) }

  // Nothing else is called, and the cases that have no place come last.
  claim every at, call in result {
    match call {
      :load(piece) => plan.load.pieces.has(piece)
      :strap(run) => plan.runs().has(run)
      :no_place(case) => plan.dock().has(case) and at >= result.size - plan.dock().size
    }
  }

  var calls = calls_aboard(plan.load, plan.runs())
  calls.extend(plan.dock().map(case => Call.no_place(case)))
  prove every case in plan.cases { calls.count(call => call.names(case.id)) == 1 } by {
    is_aboard_or_on_the_dock(plan, case)
  }

  calls
}

// Whatever shutting out is taken to mean, no case meets a strap on its way in from the door.
pub proof fn no_strap_is_in_the_way(plan: Plan, earlier: Size, later: Size, still_to_go: Size) {
  spec calls = loading_calls(plan)

  require earlier < later < calls.size

  claim if calls[earlier] is :strap(run) and calls[later] is :load(piece) {
    not words.runs_into_strap(piece.block, still_to_go, run)
  }
}

proof fn is_aboard_or_on_the_dock(plan: Plan, case: Case) {
  require plan.cases.has(case)
  claim plan.load.pieces.count(piece => piece.case.id == case.id)
      + plan.dock().count(other => other.id == case.id)
    == 1
}

// The load's pieces in their order, with each strap put in among them.
fn calls_aboard(load: Load, runs: [Run]) -> List<Call> {
  claim every id: Int {
    result.count(call => call.names(id)) == load.pieces.count(piece => piece.case.id == id)
  }

  claim every piece in load.pieces { result.has(:load(piece)) }
  claim is_in_loading_order(result)
  claim every run: Run {
    result.count(call => call == :strap(run)) == runs.count(it => it == run)
  }

  claim shuts_nothing_out(result)
  claim has_no_late_strap(result)
  claim every call in result {
    match call {
      :load(piece) => load.pieces.has(piece)
      :strap(run) => runs.has(run)
      :no_place(_) => false
    }
  }

  strappings = runs.map(run => (loaded_before(run, load.pieces), run))

  // Each strap is due at just one point.
  prove every run: Run {
    every loaded: Int {
      strappings.count(it => it == (loaded, run))
        == if loaded_before(run, load.pieces) == loaded { runs.count(it => it == run) } else { 0 }
    }
  }

  var calls = straps_due(strappings, 0)

  // Where each piece so far is among the calls.
  spec var places: [Int] = []
  for at, piece in load.pieces {
    invariant every id: Int {
      calls.count(call => call.names(id)) == load.pieces[..at].count(it => it.case.id == id)
    }

    invariant every call in calls {
      if call is :load(done) { load.pieces[..at].has(done) }
    }

    invariant is_in_loading_order(calls)
    invariant every run: Run {
      calls.count(call => call == :strap(run))
        == if loaded_before(run, load.pieces) <= at { runs.count(it => it == run) } else { 0 }
    }

    invariant every call in calls {
      if call is :strap(run) { runs.has(run) and loaded_before(run, load.pieces) <= at }
    }

    // A strap goes in just when it's due, so it's neither too early nor too late.
    invariant shuts_nothing_out(calls)
    invariant has_no_late_strap(calls)
    invariant places.size == at and every i in 0..at {
      0 <= places[i] < calls.size and calls[places[i]] == :load(load.pieces[i])
    }

    invariant every j in 0..at {
      every i in 0..j { places[i] < places[j] }
    }

    invariant every place, call in calls {
      if call is :load(_) { places.has(place) }
    }

    spec places = places + [calls.size]
    calls.push(:load(piece))
    calls.extend(straps_due(strappings, at + 1))
  }

  calls
}

fn straps_due(strappings: [(Size, Run)], loaded: Int) -> List<Call> {
  claim every call in result { call is :strap(_) }
  claim every run: Run {
    result.count(call => call == :strap(run)) == strappings.count(it => it == (loaded, run))
  }

  strappings.filter(((due, _)) => due == loaded).map(((_, run)) => Call.strap(run))
}

// How many pieces go in before a strap does. It waits for all those that it would shut out, and
// then for the rest of their row.
fn loaded_before(run: Run, pieces: [Piece]) -> Size {
  claim result <= pieces.size
  claim every at in result..pieces.size { not words.shuts_out(run, pieces[at].block) }

  // It waits for a piece that reaches past its line only if one that it would shut out comes later.
  claim every at in 0..result {
    pieces[at].block.along.to <= run.seam
      or any later in at..result { words.shuts_out(run, pieces[later].block) }
  }

  claim if result < pieces.size { pieces[result].block.along.to > run.seam }

  last_shut_out = pieces.find_last_where(piece => {
    piece.block.along.to <= run.seam and piece.block.up.from < run.strap.rail.height
  })

  var count: Size = last_shut_out.map(at => at + 1) else 0
  while count < pieces.size and pieces[count].block.along.to <= run.seam { count += 1 }
  count
}
