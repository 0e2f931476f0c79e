// The loading calls: what the crew chief shouts down the ramp, in order.
import ./cases { Case }
import ./load { Load }
import ./piece { Piece }
import ./plan { Plan }
import ./straps { Run }

// A case that has no place yet is called last, so that nobody drives off without noticing it.
pub type Call = load(Piece) | strap(Run) | no_place(Case)

pub fn Call.names(self, id: Int) -> Bool {
  match self {
    :load(piece) => piece.case.id == id
    :no_place(case) => case.id == id
    :strap(_) => false
  }
}

// Each case comes after anything that it rests on, and anything that it would block.
spec fn is_in_loading_order(calls: [Call]) -> Bool {
  every later in 0..calls.size {
    every earlier in 0..later {
      if calls[earlier] is :load(first) and calls[later] is :load(second) {
        not first.block.rests_on(second.block) and not first.block.blocks(second.block)
      }
    }
  }
}

pub fn loading_calls(plan: Plan) -> List<Call> {
  // Every case appears exactly once.
  claim every case in plan.cases { result.count(call => call.names(case.id)) == 1 }

  // It's called to the place that it has in the plan.
  claim every piece in plan.load.pieces { result.has(:load(piece)) }
  claim is_in_loading_order(result)

  var calls = calls_aboard(plan.load, plan.runs())
  calls.extend(plan.dock().map(case => Call.no_place(case)))
  prove every case in plan.cases { calls.count(call => call.names(case.id)) == 1 } by {
    is_aboard_or_on_the_dock(plan, case)
  }

  calls
}

proof fn is_aboard_or_on_the_dock(plan: Plan, case: Case) {
  require plan.cases.has(case)
  claim plan.load.pieces.count(piece => piece.case.id == case.id)
      + plan.dock().count(other => other.id == case.id)
    == 1
}

// The load's pieces in their order, with each strap put in among them.
fn calls_aboard(load: Load, runs: [Run]) -> List<Call> {
  claim every id: Int {
    result.count(call => call.names(id)) == load.pieces.count(piece => piece.case.id == id)
  }

  claim every piece in load.pieces { result.has(:load(piece)) }
  claim is_in_loading_order(result)

  strappings = runs.map(run => (loaded_before(run, load.pieces), run))
  var calls = straps_due(strappings, 0)
  for at, piece in load.pieces {
    invariant every id: Int {
      calls.count(call => call.names(id)) == load.pieces[..at].count(it => it.case.id == id)
    }

    invariant every done in load.pieces[..at] { calls.has(:load(done)) }
    invariant every call in calls {
      if call is :load(done) { load.pieces[..at].has(done) }
    }

    invariant is_in_loading_order(calls)

    calls.push(:load(piece))
    calls.extend(straps_due(strappings, at + 1))
  }

  calls
}

fn straps_due(strappings: [(Size, Run)], loaded: Int) -> List<Call> {
  claim every call in result { call is :strap(_) }

  strappings.filter(((due, _)) => due == loaded).map(((_, run)) => Call.strap(run))
}

// How many pieces go in before a strap does. It waits for all those that it would shut out, and
// then for the rest of their row.
fn loaded_before(run: Run, pieces: [Piece]) -> Size {
  last_shut_out = pieces.find_last_where(piece => {
    piece.block.along.to <= run.seam and piece.block.up.from < run.strap.rail.height
  })

  var count: Size = last_shut_out.map(at => at + 1) else 0
  while count < pieces.size and pieces[count].block.along.to <= run.seam { count += 1 }
  count
}
