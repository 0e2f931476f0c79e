// The lemmas that show that each strap is tightened in its turn.
part of strap_calls

// Whether each batch that reaches past the strap's line comes before one that it would shut out.
spec fn has_waited_rightly(calls: [Call], run: Run) -> Bool {
  every at, call in calls {
    if call is :load(batch) and batch.reaches_past(run.seam) {
      any later in at..calls.size {
        calls[later] is :load(awaited) and awaited.is_shut_out_by(run)
      }
    }
  }
}

// `places` has the position among the calls of each batch that's in.
proof fn waits_rightly(all: [Batch], calls: [Call], places: [Int], run: Run) {
  require places.size <= all.size
  require every i, place in places { 0 <= place < calls.size and calls[place] == :load(all[i]) }
  require every j in 0..places.size {
    every i in 0..j { places[i] < places[j] }
  }

  require every place, call in calls {
    if call is :load(_) { places.has(place) }
  }

  claim if loaded_before(run, batches.leaders(all)) == places.size {
    has_waited_rightly(calls, run)
  }

  spec leaders = batches.leaders(all)
  if loaded_before(run, leaders) == places.size {
    prove every i in 0..places.size {
      not all[i].reaches_past(run.seam) or any j in i..places.size { all[j].is_shut_out_by(run) }
    }

    prove every i, place in places {
      not all[i].reaches_past(run.seam) or any later in place..calls.size {
        calls[later] is :load(awaited) and awaited.is_shut_out_by(run)
      }
    }
  }
}

proof fn tightens_in_turn(before: [Call], due: [Call], after: [Call]) {
  require after == before + due and has_no_late_strap(before) and has_no_early_hook(before)
  require every call in due { call is :strap(run, _) and has_waited_rightly(before, run) }
  claim has_no_late_strap(after) and has_no_early_hook(after)
}
