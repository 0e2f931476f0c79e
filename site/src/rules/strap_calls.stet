// Puts the calls that hook in and tighten the straps among those of the cases.
import ./batches { Batch }
import ./call { Call }
import ./call_order {
  has_hooks_in_order, has_no_early_hook, has_no_late_strap, hooks_in, is_hooked_first,
  is_hooked_in_time, is_in_loading_order, knows_its_hooks, shuts_nothing_out,
}
import ./piece { Piece }
import ./straps { Run, loaded_before }
import ./words

part proofs/strap_calls

// The batches in their order, with each strap put in among them.
pub fn with_straps(all: [Batch], runs: [Run]) -> List<Call> {
  proved require runs.all_distinct(it => it)
  proved require batches.is_loadable(all)
  claim every id: Int {
    result.count(call => call.names(id)) == all.count(batch => batch.names(id))
  }

  claim every batch in all { result.has(:load(batch)) }
  claim result.filter_map(call => call.batch()) == all
  claim is_in_loading_order(result)
  claim every run: Run {
    result.count(call => call.tightens(run)) == runs.count(it => it == run)
  }

  claim shuts_nothing_out(result)
  claim has_no_late_strap(result)
  claim every run in runs { is_hooked_in_time(result, run) }
  claim has_no_early_hook(result)
  claim has_hooks_in_order(result)
  claim knows_its_hooks(result)
  claim every call in result {
    match call {
      :load(batch) => all.has(batch)
      :hook(run) | :strap(run, _) => runs.has(run)
      :brace(_) | :no_place(_) => false
    }
  }

  leaders = batches.leaders(all)
  prove leaders.size == all.size and every at, batch in all { leaders[at] == batch.leftmost() }
  strappings = runs.map(run => (loaded_before(run, leaders), run))
  hookings = hooks_needed(runs, leaders)

  // A strap is among the hookings just when it needs a hook call.
  prove every run in runs {
    if hooked_before(run, leaders) is some(due) { hookings.has((due, run)) }
  }

  prove every run in runs {
    (any it in hookings { it.1 == run }) == (hooked_before(run, leaders) is not none)
  }

  // Each strap is due at just one point.
  prove every run: Run {
    every loaded: Int {
      strappings.count(it => it == (loaded, run))
        == if loaded_before(run, leaders) == loaded { runs.count(it => it == run) } else { 0 }
    }
  }

  var calls = straps_due(strappings, hookings, 0)

  // Where each batch so far is among the calls.
  spec var places: [Int] = []
  for at, batch in all {
    invariant every id: Int {
      calls.count(call => call.names(id)) == all[..at].count(it => it.names(id))
    }

    invariant every call in calls {
      if call is :load(done) { all[..at].has(done) }
    }

    invariant calls.filter_map(call => call.batch()) == all[..at]
    invariant is_in_loading_order(calls)
    invariant every run: Run {
      calls.count(call => call.tightens(run))
        == if loaded_before(run, leaders) <= at { runs.count(it => it == run) } else { 0 }
    }

    invariant every call in calls {
      if call is :strap(run, _) { runs.has(run) and loaded_before(run, leaders) <= at }
    }

    // A strap goes in just when it's due, so it's neither too early nor too late.
    invariant shuts_nothing_out(calls)
    invariant has_no_late_strap(calls)
    invariant places.size == at and every i in 0..at {
      0 <= places[i] < calls.size and calls[places[i]] == :load(all[i])
    }

    invariant every j in 0..at {
      every i in 0..j { places[i] < places[j] }
    }

    invariant every place, call in calls {
      if call is :load(_) { places.has(place) }
    }

    invariant every call in calls { call is not :brace(_) | :no_place(_) }
    invariant every run: Run {
      calls.has(:hook(run))
        == (runs.has(run) and hooked_before(run, leaders) is some(due) and due < at)
    }

    invariant every call in calls {
      if call is :strap(run, is_hooked) { is_hooked == (hooked_before(run, leaders) is not none) }
    }

    invariant every run in runs { is_hooked_in_time(calls, run) }
    invariant has_no_early_hook(calls)
    invariant has_hooks_in_order(calls) and calls.last() is not some(:hook(_))

    // A hook that's due is its strap's first call.
    prove every run: Run {
      if hookings.has((at, run)) {
        batch.covers_slots(run) and every call in calls { not hooks_in(call, run) }
      }
    }

    prove every run in runs {
      if loaded_before(run, leaders) <= at { calls.count(call => call.tightens(run)) > 0 }
    }

    prove every run in runs {
      if loaded_before(run, leaders) <= at {
        any call in calls { hooks_in(call, run) }
      }
    }

    calls.extend(hooks_due(hookings, at))
    prove every run in runs {
      if batch.covers_slots(run) and at < loaded_before(run, leaders) { calls.has(:hook(run)) }
    }

    prove every run in runs {
      if batch.covers_slots(run) {
        any call in calls { hooks_in(call, run) }
      }
    }

    spec places = places + [calls.size]
    calls.push(:load(batch))
    prove has_no_early_hook(calls)

    // A strap that's due now has waited behind a long batch only for one that it would shut out.
    prove every run: Run {
      if loaded_before(run, leaders) == at + 1 { has_waited_rightly(calls, run) }
    } by {
      waits_rightly(all, calls, places, run)
    }

    spec before = calls
    tightenings = straps_due(strappings, hookings, at + 1)
    prove every call in tightenings {
      call is :strap(run, _) and loaded_before(run, leaders) == at + 1 and runs.has(run)
    }

    calls.extend(tightenings)
    proof tightens_in_turn(before, tightenings, calls)
  }

  calls
}

// Each strap that needs a hook call, with how many pieces go in before that.
fn hooks_needed(runs: [Run], pieces: [Piece]) -> List<(Size, Run)> {
  claim every it: (Size, Run) {
    result.has(it) == (runs.has(it.1) and hooked_before(it.1, pieces) == it.0)
  }

  claim if runs.all_distinct(it => it) { result.all_distinct(it => it) }
  claim every later in 0..result.size {
    every earlier in 0..later { is_hooked_first(result[earlier].1, result[later].1) }
  }

  runs
    .filter_map(run => (try hooked_before(run, pieces), run))
    .sorted_by(((_, run)) => (run.strap.slot, run.strap.rail.height))
}

fn hooks_due(hookings: [(Size, Run)], loaded: Size) -> List<Call> {
  claim every call in result { call is :hook(_) }
  claim every id: Int { result.count(call => call.names(id)) == 0 }
  claim result.filter_map(call => call.batch()).is_empty()
  claim every run: Run { result.count(call => call.tightens(run)) == 0 }
  claim every run: Run { result.has(:hook(run)) == hookings.has((loaded, run)) }
  claim if hookings.all_distinct(it => it) { result.all_distinct(it => it) }
  claim if every later in 0..hookings.size {
    every earlier in 0..later { is_hooked_first(hookings[earlier].1, hookings[later].1) }
  } {
    has_hooks_in_order(result)
  }

  hookings.filter(((due, _)) => due == loaded).map(((_, run)) => Call.hook(run))
}

fn straps_due(strappings: [(Size, Run)], hookings: [(Size, Run)], loaded: Int) -> List<Call> {
  claim every id: Int { result.count(call => call.names(id)) == 0 }
  claim result.filter_map(call => call.batch()).is_empty()
  claim every call in result {
    call is :strap(run, is_hooked) and is_hooked == any it in hookings { it.1 == run }
  }

  claim every run: Run {
    result.count(call => call.tightens(run)) == strappings.count(it => it == (loaded, run))
  }

  strappings
    .filter(((due, _)) => due == loaded)
    .map(((_, run)) => Call.strap(run, is_hooked: hookings.any(it => it.1 == run)))
}

// How many pieces go in before a strap is hooked in. Returns none if its slots are still clear when
// its own call comes.
fn hooked_before(run: Run, pieces: [Piece]) -> Size? {
  claim if result is some(at) {
    at < loaded_before(run, pieces) and words.covers_slots(run, pieces[at].block)
  }

  claim every at in 0..(result else loaded_before(run, pieces)) {
    not words.covers_slots(run, pieces[at].block)
  }

  pieces[..loaded_before(run, pieces)].find_where(piece => {
    piece.block.up.surrounds(run.strap.rail.height) and piece.block.along.to > run.anchor
  })
}
